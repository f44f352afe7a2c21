Chance of 1h of unbroken sleep between 23:15 and 01:15, with quiet hours from 00:00 to 00:45

Routine calls             No handover  Fairest handover  First physician  Second physician  Average hold  Calls left at end
as they come                   90.94%             00:15          100.00%           100.00%       4.4 min                0.0
in rounds at 23:45,00:45       75.06%             00:15          100.00%           100.00%      21.2 min                0.5
in rounds at 00:45             99.00%             00:15          100.00%           100.00%      52.9 min                0.5

Plans searched: 13
Best found for two physicians: in rounds at 23:45,00:45
Best found for one physician: in rounds at 00:45

Fairest: hand over at 00:15, with routine calls as they come.
The worse-off physician's chance is 100.00%.

Chance of 1h by handover time, with routine calls as they come

Handover  First physician  Second physician
00:00             100.00%           100.00%
00:15             100.00%           100.00%  <- fairest

Chance of each longest rest, in whole quarter hours, with the handover at 00:15

Longest rest  First physician  or longer  Second physician  or longer
1h                      0.00%    100.00%            10.00%    100.00%
1h15                    7.00%    100.00%             0.00%     90.00%
1h30                   39.00%     93.00%            25.20%     90.00%
1h45                   27.00%     54.00%            32.40%     64.80%
2h                     27.00%     27.00%            32.40%     32.40%
