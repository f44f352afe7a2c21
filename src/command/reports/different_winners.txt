Chance of 1h15 of unbroken sleep between 23:15 and 01:15

Routine calls             No handover  Fairest handover  First physician  Second physician  Average hold  Calls left at end
as they come                   66.91%             00:15           90.00%            90.00%       0.0 min                0.0
in rounds at 23:30,00:30       67.23%             00:15          100.00%            90.00%      30.0 min                0.7
in rounds at 23:45,00:30       67.23%             00:15           80.00%            90.00%      23.8 min                0.7

Plans searched: 13
Best found for two physicians: in rounds at 23:30,00:30
Best found for one physician: in rounds at 23:45,00:30

Fairest: hand over at 00:15, with routine calls in rounds at 23:30,00:30.
The worse-off physician's chance is 90.00%.

Chance of 1h15 by handover time, with routine calls in rounds at 23:30,00:30

Handover  First physician  Second physician
23:30             100.00%            69.30%
23:45             100.00%            90.00%
00:00             100.00%            90.00%
00:15             100.00%            90.00%  <- fairest
00:30              90.00%           100.00%
00:45              67.23%           100.00%
01:00              67.23%           100.00%

Chance of each longest rest, in whole quarter hours, with the handover at 00:15

Longest rest  First physician  or longer  Second physician  or longer
1h                      0.00%    100.00%            10.00%    100.00%
1h15                    5.00%    100.00%            41.40%     90.00%
1h30                   50.00%     95.00%             0.00%     48.60%
2h                     45.00%     45.00%            48.60%     48.60%
