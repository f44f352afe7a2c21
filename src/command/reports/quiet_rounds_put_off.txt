Chance of 45m of unbroken sleep between 01:00 and 03:00, with quiet hours from 01:30 to 02:15

Routine calls             No handover  Fairest handover  First physician  Second physician  Average hold  Calls left at end
as they come                    37/40             01:45                1                 1        12 min                  0
in rounds every 15m             47/80             01:45                1                 1        21 min                  0
in rounds every 30m            67/160             01:45                1                 1        27 min                1/2
in rounds at 01:30,02:15       67/160             01:45                1                 1        27 min                1/2

Fairest: hand over at 01:45, with routine calls as they come.
The worse-off physician's chance is 1.

Chance of 45m by handover time, with routine calls as they come

Handover  First physician  Second physician
01:45                   1                 1  <- fairest
02:15                9/10                 1

Chance of each longest rest, in whole quarter hours, with the handover at 01:45

Longest rest  First physician  or longer  Second physician  or longer
45m                         0          1               7/8          1
1h                          1          1               1/8        1/8
