Chance of 1h of unbroken sleep between 01:00 and 03:00

Routine calls       No handover  Fairest handover  First physician  Second physician  Average hold  Calls left at end
as they come             99.99%             02:00           99.99%           100.00%       0.0 min                0.0
in rounds every 1h      100.00%             02:00          100.00%           100.00%      15.0 min                0.0

Fairest: hand over at 02:00, with routine calls in rounds every 1h.
The worse-off physician's chance is 100.00%.

Chance of 1h by handover time, with routine calls in rounds every 1h

Handover  First physician  Second physician
02:00             100.00%           100.00%  <- fairest

Chance of each longest rest, in whole quarter hours, with the handover at 02:00

Longest rest  First physician  or longer  Second physician  or longer
1h                      0.00%    100.00%             0.01%    100.00%
2h                    100.00%    100.00%            99.99%     99.99%
