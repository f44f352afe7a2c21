Chance of 45m of unbroken sleep between 01:00 and 02:30

Routine calls       No handover  Fairest handover  First physician  Second physician  Average hold  Calls left at end
as they come               9/10             01:45                1                 1         0 min                  0
in rounds at 01:30         9/10             01:45                1                 1         0 min                  0

Plans searched: 23
Best found for two physicians: in rounds at 01:30
Best found for one physician: in rounds at 01:30

Fairest: hand over at 01:45, with routine calls as they come.
The worse-off physician's chance is 1.

Chance of 45m by handover time, with routine calls as they come

Handover  First physician  Second physician
01:15                   1              9/10
01:30                   1              9/10
01:45                   1                 1  <- fairest
02:00                   1                 1
02:15                   1                 1

Chance of each longest rest, in whole quarter hours, with the handover at 01:45

Longest rest  First physician  or longer  Second physician  or longer
45m                       1/2          1                 0          1
1h15                     1/20        1/2               1/5          1
1h30                     9/20       9/20               4/5        4/5
