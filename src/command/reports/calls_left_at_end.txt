Chance of 1h of unbroken sleep between 01:00 and 03:00, with quiet hours from 02:15 to 03:00

Routine calls             No handover  Fairest handover  First physician  Second physician  Average hold  Calls left at end
as they come                1881/2500             02:00              4/5                 1        15 min              13/20
in rounds every 45m               2/5             02:00              2/5                 1   1065/29 min                3/4
in rounds at 01:15,03:00      181/200             02:00            19/20                 1   1065/29 min              19/20

Fairest: hand over at 02:00, with routine calls in rounds at 01:15,03:00.
The worse-off physician's chance is 19/20.

Chance of 1h by handover time, with routine calls in rounds at 01:15,03:00

Handover  First physician  Second physician
01:45               19/20                 1
02:00               19/20                 1  <- fairest

Chance of each longest rest, in whole quarter hours, with the handover at 02:00

Longest rest  First physician  or longer  Second physician  or longer
45m                      1/20          1                 0          1
1h                       9/20      19/20                 0          1
1h15                     1/20        1/2                 0          1
1h45                        0       9/20              1/10          1
2h                       9/20       9/20              9/10       9/10
