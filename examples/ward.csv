time,urgent,routine
23:00,6%,25%
23:15,6%,25%
23:30,5%,22%
23:45,5%,20%
00:00,5%,18%
00:15,5%,16%
00:30,4%,15%
00:45,4%,14%
01:00,4%,12%
01:15,3%,12%
01:30,3%,10%
01:45,3%,10%
02:00,3%,8%
02:15,2%,8%
02:30,2%,8%
02:45,2%,8%
03:00,2%,8%
03:15,2%,8%
03:30,2%,8%
03:45,2%,8%
04:00,2%,10%
04:15,2%,10%
04:30,3%,12%
04:45,3%,14%
05:00,3%,16%
05:15,3%,18%
05:30,4%,20%
05:45,4%,22%
06:00,5%,25%
06:15,5%,28%
06:30,6%,30%
06:45,6%,30%
