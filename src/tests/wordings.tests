// The holidays and rules that several subjects' worked cases use.

pub const memorial_day = "[A]\nMemorial Day: last Monday of May\n"
pub const columbus_day = "Columbus Day: second Monday of October"
pub const winter_recess = "Winter recess: December 21 through January 7"

pub const ten_court_days = "a,A,2027-10-01,10 court days after service,2027-10-18"
pub const moved_forward = "moved forward past weekends and holidays"
pub const moved_back = "moved back past weekends and holidays"
