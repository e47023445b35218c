date,issue,kind
2027-01-10,January,single
2027-02-10,February,single
2027-03-10,March,single
2027-04-10,April,single
2027-05-10,May,single
2027-06-10,June,single
2027-07-10,July/August,double
2027-09-10,September,single
2027-10-10,October,single
2027-11-10,November,single
2027-12-10,December,single
