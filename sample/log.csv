driver,entry,status,start,end,place,latitude,longitude
Dana Ruiz,E1,on_duty,2027-01-04T06:00:00-06:00,2027-01-04T06:30:00-06:00,Joliet IL,41.525,-88.082
Dana Ruiz,E2,driving,2027-01-04T06:30:00-06:00,2027-01-04T09:15:00-06:00,Joliet IL,41.525,-88.082
Dana Ruiz,E3,on_duty,2027-01-04T09:15:00-06:00,2027-01-04T09:45:00-06:00,Walcott IA,41.618,-90.781
Dana Ruiz,E4,driving,2027-01-04T09:45:00-06:00,2027-01-04T15:00:00-06:00,Walcott IA,41.618,-90.781
Dana Ruiz,E5,off_duty,2027-01-04T15:00:00-06:00,2027-01-04T21:00:00-06:00,Omaha NE,41.257,-95.935
Dana Ruiz,E6,sleeper,2027-01-04T21:00:00-06:00,2027-01-05T05:00:00-06:00,Omaha NE,41.257,-95.935
Dana Ruiz,E7,driving,2027-01-05T05:00:00-06:00,2027-01-05T10:00:00-06:00,Omaha NE,41.257,-95.935
Dana Ruiz,E8,off_duty,2027-01-05T10:00:00-06:00,2027-01-10T23:00:00-06:00,North Platte NE,41.124,-100.765
