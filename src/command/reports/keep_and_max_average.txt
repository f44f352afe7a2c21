Chance of 1h of unbroken sleep between 23:15 and 01:15

Routine calls                   No handover  Fairest handover  First physician  Second physician  Average hold  Calls left at end
as they come                    39789/50000             00:45      35721/50000                 1         0 min                  0
in rounds at 23:30,23:45,00:15   8613/10000             23:45                1            81/100    315/17 min               7/10

Plans searched: 22
Best found for two physicians: in rounds at 23:30,23:45,00:15
Best found for one physician: in rounds at 23:30,23:45,00:15

Fairest: hand over at 23:45, with routine calls in rounds at 23:30,23:45,00:15.
The worse-off physician's chance is 81/100.

Chance of 1h by handover time, with routine calls in rounds at 23:30,23:45,00:15

Handover  First physician  Second physician
23:45                   1            81/100  <- fairest
00:15              27/100                 1
00:45            513/1000                 1

Chance of each longest rest, in whole quarter hours, with the handover at 23:45

Longest rest  First physician  or longer  Second physician  or longer
30m                         0          1              1/10          1
45m                         0          1             9/100       9/10
1h                          0          1            81/250     81/100
1h15                        1          1           243/500    243/500
