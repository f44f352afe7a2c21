Chance of 1h of unbroken sleep between 01:00 and 02:30

Routine calls             No handover  Fairest handover  First physician  Second physician  Average hold  Calls left at end
as they come                    7.50%             01:45           22.50%            50.00%       0.0 min                0.0
in rounds at 02:00,01:30       24.00%             01:45           40.00%           100.00%      19.4 min                0.5
in rounds at 01:30,02:00       24.00%             01:45           40.00%           100.00%      19.4 min                0.5

Plans searched: 1
Best found for two physicians: in rounds at 01:30,02:00
Best found for one physician: in rounds at 01:30,02:00

Fairest: hand over at 01:45, with routine calls in rounds at 02:00,01:30.
The worse-off physician's chance is 40.00%.

Chance of 1h by handover time, with routine calls in rounds at 02:00,01:30

Handover  First physician  Second physician
01:15             100.00%            24.00%
01:30             100.00%            40.00%
01:45              40.00%           100.00%  <- fairest
02:00              40.00%           100.00%
02:15              25.00%           100.00%

Chance of each longest rest, in whole quarter hours, with the handover at 01:45

Longest rest  First physician  or longer  Second physician  or longer
30m                    10.00%    100.00%             0.00%    100.00%
45m                    50.00%     90.00%             0.00%    100.00%
1h                     20.00%     40.00%            75.00%    100.00%
1h15                    0.00%     20.00%             5.00%     25.00%
1h30                   20.00%     20.00%            20.00%     20.00%
