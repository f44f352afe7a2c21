Chance of 1h15 of unbroken sleep between 23:00 and 01:00

Routine calls       No handover  Fairest handover  First physician  Second physician  Average hold  Calls left at end
as they come              0.00%             23:45          100.00%             0.00%       0.0 min                0.0
in rounds every 2h       75.00%             00:00          100.00%            75.00%      81.4 min                3.5

Fairest: hand over at 00:00, with routine calls in rounds every 2h.
The worse-off physician's chance is 75.00%.

Chance of 1h15 by handover time, with routine calls in rounds every 2h

Handover  First physician  Second physician
23:15             100.00%            75.00%
23:30             100.00%            75.00%
23:45             100.00%            75.00%
00:00             100.00%            75.00%  <- fairest
00:15              75.00%           100.00%
00:30              75.00%           100.00%
00:45              75.00%           100.00%

Chance of each longest rest, in whole quarter hours, with the handover at 00:00

Longest rest  First physician  or longer  Second physician  or longer
1h                      0.00%    100.00%            25.00%    100.00%
1h45                   50.00%    100.00%             0.00%     75.00%
2h                     50.00%     50.00%            75.00%     75.00%
