Chance of 1h30 of unbroken sleep between 23:10 and 00:25

Routine calls  No handover  Fairest handover  First physician  Second physician  Average hold  Calls left at end
as they come         0.00%             23:40            0.00%             0.00%       0.0 min                0.0

Fairest: hand over at 23:40, with routine calls as they come.
The worse-off physician's chance is 0.00%.

Chance of 1h30 by handover time, with routine calls as they come

Handover  First physician  Second physician
23:25               0.00%             0.00%
23:40               0.00%             0.00%  <- fairest
23:55               0.00%             0.00%
00:10               0.00%             0.00%

Chance of each longest rest, in whole quarter hours, with the handover at 23:40

Longest rest  First physician  or longer  Second physician  or longer
30m                     0.00%    100.00%            20.00%    100.00%
45m                     5.00%    100.00%             0.00%     80.00%
1h                     50.00%     95.00%             8.00%     80.00%
1h15                   45.00%     45.00%            72.00%     72.00%
