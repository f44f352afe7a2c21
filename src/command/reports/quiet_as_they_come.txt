Chance of 1h of unbroken sleep between 23:15 and 01:15, with quiet hours from 23:30 to 00:45

Routine calls  No handover  Fairest handover  First physician  Second physician  Average hold  Calls left at end
as they come        91.94%             00:15          100.00%           100.00%      22.1 min                0.0

Fairest: hand over at 00:15, with routine calls as they come.
The worse-off physician's chance is 100.00%.

Chance of 1h by handover time, with routine calls as they come

Handover  First physician  Second physician
23:30             100.00%           100.00%
23:45             100.00%           100.00%
00:00             100.00%           100.00%
00:15             100.00%           100.00%  <- fairest
00:30              94.50%           100.00%
00:45              94.50%           100.00%
01:00              91.94%           100.00%

Chance of each longest rest, in whole quarter hours, with the handover at 00:15

Longest rest  First physician  or longer  Second physician  or longer
1h                      0.00%    100.00%            10.00%    100.00%
1h15                    5.00%    100.00%             0.00%     90.00%
1h30                    5.00%     95.00%            51.12%     90.00%
1h45                   45.00%     90.00%            19.44%     38.88%
2h                     45.00%     45.00%            19.44%     19.44%
