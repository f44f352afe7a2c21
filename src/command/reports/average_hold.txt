Chance of 30m of unbroken sleep between 02:00 and 03:00

Routine calls             No handover  Fairest handover  First physician  Second physician  Average hold  Calls left at end
as they come                   80.63%             02:30          100.00%           100.00%       0.0 min                0.0
in rounds every 30m            92.50%             02:30          100.00%           100.00%      30.0 min                0.3
in rounds at 02:15,02:45       75.00%             02:30           92.50%           100.00%      15.0 min                0.0

Fairest: hand over at 02:30, with routine calls as they come.
The worse-off physician's chance is 100.00%.

Chance of 30m by handover time, with routine calls as they come

Handover  First physician  Second physician
02:15             100.00%            97.50%
02:30             100.00%           100.00%  <- fairest
02:45              80.63%           100.00%

Chance of each longest rest, in whole quarter hours, with the handover at 02:30

Longest rest  First physician  or longer  Second physician  or longer
30m                    10.00%    100.00%            25.00%    100.00%
45m                    67.50%     90.00%             0.00%     75.00%
1h                     22.50%     22.50%            75.00%     75.00%
