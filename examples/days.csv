from,through,kg
2027-05-18,2027-05-21,800
2027-07-16,2027-07-19,1000
2027-09-14,2027-09-17,800
