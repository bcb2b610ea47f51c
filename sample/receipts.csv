driver,receipt,kind,time,place,latitude,longitude
Dana Ruiz,R1,toll,2027-01-04T07:40:00-06:00,Dixon IL,41.810,-89.440
Dana Ruiz,R2,fuel,2027-01-04T09:25:00-06:00,Walcott IA,41.621,-90.776
Dana Ruiz,R3,weigh,2027-01-04T14:10:00-06:00,Avoca IA,41.497,-95.340
Dana Ruiz,R4,fuel,2027-01-04T16:30:00-06:00,Gretna NE,41.090,-96.250
Dana Ruiz,R5,fuel,2027-01-04T22:15:00-06:00,Kearney NE,40.670,-99.084
Dana Ruiz,R6,toll,2027-01-11T03:00:00-06:00,Topeka KS,39.030,-95.620
