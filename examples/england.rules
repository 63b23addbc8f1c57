# A sample, and not legal advice.
[High Court]
New Year's Day: January 1, Saturday to Monday, Sunday to Monday
Good Friday: 2 days before Easter
Easter Monday: 1 day after Easter
Early May bank holiday: first Monday of May
Spring holiday: last Monday of May, except 2012 and 2022
Summer bank holiday: last Monday of August
Christmas: December 25, Saturday to Monday, Sunday to Tuesday
Boxing Day: December 26, Saturday to Monday, Sunday to Tuesday
Diamond Jubilee: 2012-06-04 through 2012-06-05
State funeral: 2022-09-19
Jubilee: 2022-06-02 through 2022-06-03
