// The holidays and rules that the tests of several subjects use.

pub const memorial_day = "[A]\nMemorial Day: last Monday of May\n"
pub const columbus_day = "Columbus Day: second Monday of October"
pub const winter_recess = "Winter recess: December 21 through January 7"

pub const ten_court_days = "a,A,2027-10-01,10 court days after service,2027-10-18"
pub const moved_forward = "moved forward past weekends and holidays"
pub const moved_back = "moved back past weekends and holidays"

pub const sample_rules = "# Two courts: a sample\n[North]\nNew Year: January 1\r\n"
  + "Good Friday: 2 days before Easter\n\n# x: May 1\n[South]\nx: last Monday of May\n"
  + "y: July 4, Sunday to Monday\n"
