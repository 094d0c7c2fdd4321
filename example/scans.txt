C101 BEANS 24 2028-09-01
C102 BEANS 24 2028-09-01
C103 COLA 8
C104 MILK 18 2027-01-15
C105 PEAS 10 2027-12-31
C101 BEANS 24 2028-09-01
