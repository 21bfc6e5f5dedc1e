date,bed,kg
2027-05-21,seal-rock,1558.335
2027-05-21,north-ledge,1491.619
