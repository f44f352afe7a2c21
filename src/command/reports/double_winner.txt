Chance of 45m of unbroken sleep between 01:00 and 03:00

Routine calls             No handover  Fairest handover  First physician  Second physician  Average hold  Calls left at end
as they come                  100.00%             02:00          100.00%           100.00%       0.0 min                0.0
in rounds every 1h30          100.00%             02:00          100.00%           100.00%      60.0 min                1.0
in rounds at 01:15,02:45      100.00%             02:00          100.00%           100.00%      15.0 min                0.0

Plans searched: 61
Best found for two physicians: in rounds at 01:15,02:45
Best found for one physician: in rounds at 01:15,02:45

Fairest: hand over at 02:00, with routine calls as they come.
The worse-off physician's chance is 100.00%.

Chance of 45m by handover time, with routine calls as they come

Handover  First physician  Second physician
02:00             100.00%           100.00%  <- fairest

Chance of each longest rest, in whole quarter hours, with the handover at 02:00

Longest rest  First physician  or longer  Second physician  or longer
1h30                    0.00%    100.00%           100.00%    100.00%
1h45                  100.00%    100.00%             0.00%      0.00%
