date,subscriber,event,issues,amount
2027-01-02,Ann Lee,pay,6,20.00
2027-01-04,Bo Diaz,pay,7,21.00
2027-01-05,Cy Okafor,pay,9,30.00
2027-02-20,Cy Okafor,pause,,
2027-04-01,Ann Lee,pay,12,45.00
2027-04-20,Ann Lee,cancel,,
2027-05-01,Cy Okafor,resume,,
2027-06-15,Di Novak,pay,12,45.00
2027-07-20,Di Novak,pause,,
2027-10-01,Di Novak,resume,,
