Chance of 1h of unbroken sleep between 01:00 and 03:00

Routine calls       No handover  Fairest handover  First physician  Second physician  Average hold  Calls left at end
as they come             40.00%             01:45           80.00%            50.00%       0.0 min                0.0
in rounds every 1h       50.00%             01:45          100.00%            50.00%      30.0 min                0.0

Fairest: hand over at 01:45, with routine calls in rounds every 1h.
The worse-off physician's chance is 50.00%.

Chance of 1h by handover time, with routine calls in rounds every 1h

Handover  First physician  Second physician
01:45             100.00%            50.00%  <- fairest

Chance of each longest rest, in whole quarter hours, with the handover at 01:45

Longest rest  First physician  or longer  Second physician  or longer
45m                     0.00%    100.00%            50.00%    100.00%
1h                      0.00%    100.00%            10.00%     50.00%
2h                    100.00%    100.00%            40.00%     40.00%
