# A sample, and not legal advice.
[N.D. Cal.]
New Year's Day: January 1
Martin Luther King Jr. Day: third Monday of January
Washington's Birthday: third Monday of February
Memorial Day: last Monday of May
Juneteenth: June 19, from 2021
Independence Day: July 4
Labor Day: first Monday of September
Columbus Day: second Monday of October
Veterans Day: November 11
Thanksgiving: fourth Thursday of November
Christmas: December 25
