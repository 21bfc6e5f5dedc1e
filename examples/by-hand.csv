date,bed,kg
2027-03-20,north-ledge,800
2027-06-01,mill-cove,900
2027-08-01,seal-rock,1200
