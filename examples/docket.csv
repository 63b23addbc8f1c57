id,court,event_date,rule,deadline
27-cv-101,N.D. Cal.,2027-06-07,fourteen court days after service,2027-06-25
27-cv-102,N.D. Cal.,2027-12-01,"thirty calendar days, moved forward past weekends and holidays",2028-01-03
KB-27-7,High Court,2027-03-31,three court days before the hearing,2027-03-26
KB-27-8,High Court,2027-12-23,two court days after filing,
