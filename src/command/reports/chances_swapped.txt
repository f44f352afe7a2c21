Chance of 1h of unbroken sleep between 01:00 and 02:30

Routine calls        No handover  Fairest handover  First physician  Second physician  Average hold  Calls left at end
as they come               7.50%             01:45           22.50%            50.00%       0.0 min                0.0
in rounds every 45m       18.00%             01:45           50.00%            40.00%      25.6 min                1.0
in rounds every 15m       14.00%             01:45           40.00%            50.00%      15.0 min                0.5

Fairest: hand over at 01:45, with routine calls in rounds every 15m.
The worse-off physician's chance is 40.00%.

Chance of 1h by handover time, with routine calls in rounds every 15m

Handover  First physician  Second physician
01:15             100.00%            14.00%
01:30             100.00%            20.00%
01:45              40.00%            50.00%  <- fairest
02:00              20.00%           100.00%
02:15              15.00%           100.00%

Chance of each longest rest, in whole quarter hours, with the handover at 01:45

Longest rest  First physician  or longer  Second physician  or longer
30m                    10.00%    100.00%             0.00%    100.00%
45m                    50.00%     90.00%            50.00%    100.00%
1h                     20.00%     40.00%            25.00%     50.00%
1h15                    0.00%     20.00%             5.00%     25.00%
1h30                   20.00%     20.00%            20.00%     20.00%
