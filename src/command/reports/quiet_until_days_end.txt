Chance of 12h of unbroken sleep between 08:00 and 08:00, with quiet hours from 05:00 to 08:00

Routine calls       No handover  Fairest handover  First physician  Second physician  Average hold  Calls left at end
as they come            100.00%             20:00          100.00%           100.00%      60.0 min                0.8
in rounds every 2h       95.00%             20:00          100.00%           100.00%     108.0 min                0.8

Fairest: hand over at 20:00, with routine calls as they come.
The worse-off physician's chance is 100.00%.

Chance of 12h by handover time, with routine calls as they come

Handover  First physician  Second physician
20:00             100.00%           100.00%  <- fairest

Chance of each longest rest, in whole quarter hours, with the handover at 20:00

Longest rest  First physician  or longer  Second physician  or longer
15h                     0.00%    100.00%            10.00%    100.00%
21h45                  50.00%    100.00%             0.00%     90.00%
24h                    50.00%     50.00%            90.00%     90.00%
