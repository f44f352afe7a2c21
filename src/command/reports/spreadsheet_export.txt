Chance of 30m of unbroken sleep between 00:45 and 02:00

Routine calls        No handover  Fairest handover  First physician  Second physician  Average hold  Calls left at end
as they come              82.75%             01:15          100.00%           100.00%       0.0 min                0.0
in rounds every 45m       99.20%             01:15          100.00%           100.00%      24.2 min                1.2

Fairest: hand over at 01:15, with routine calls as they come.
The worse-off physician's chance is 100.00%.

Chance of 30m by handover time, with routine calls as they come

Handover  First physician  Second physician
01:00             100.00%            70.00%
01:15             100.00%           100.00%  <- fairest
01:30              46.88%           100.00%
01:45              82.75%           100.00%

Chance of each longest rest, in whole quarter hours, with the handover at 01:15

Longest rest  First physician  or longer  Second physician  or longer
30m                   100.00%    100.00%           100.00%    100.00%
