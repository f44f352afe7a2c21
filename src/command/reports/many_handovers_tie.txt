Chance of 1h of unbroken sleep between 19:00 and 23:00

Routine calls                   No handover  Fairest handover  First physician  Second physician  Average hold  Calls left at end
as they come                         95.59%             21:00          100.00%           100.00%       0.0 min                0.0
in rounds at 20:00,21:00,22:00       97.23%             21:00          100.00%           100.00%      37.5 min                0.6
in rounds at 20:00,21:15             99.78%             21:00          100.00%           100.00%      49.7 min                1.1

Plans searched: 358
Best found for two physicians: in rounds at 20:00,21:00,22:00
Best found for one physician: in rounds at 20:00,21:15

Fairest: hand over at 21:00, with routine calls as they come.
The worse-off physician's chance is 100.00%.

Chance of 1h by handover time, with routine calls as they come

Handover  First physician  Second physician
19:15             100.00%            95.91%
19:30             100.00%            96.62%
19:45             100.00%            97.91%
20:00             100.00%           100.00%
20:15             100.00%           100.00%
20:30             100.00%           100.00%
20:45             100.00%           100.00%
21:00             100.00%           100.00%  <- fairest
21:15             100.00%           100.00%
21:30             100.00%           100.00%
21:45             100.00%           100.00%
22:00              99.46%           100.00%
22:15              97.59%           100.00%
22:30              96.45%           100.00%
22:45              95.83%           100.00%

Chance of each longest rest, in whole quarter hours, with the handover at 21:00

Longest rest  First physician  or longer  Second physician  or longer
1h45                    4.00%    100.00%             0.00%    100.00%
2h                     17.66%     96.00%            18.40%    100.00%
2h15                   14.41%     78.34%            15.01%     81.60%
2h30                   11.76%     63.92%            12.25%     66.59%
2h45                    9.60%     52.16%            10.00%     54.33%
3h                      7.83%     42.56%             8.16%     44.34%
3h15                    6.39%     34.73%             6.66%     36.18%
3h30                    5.21%     28.34%             5.43%     29.52%
3h45                    3.47%     23.13%             4.43%     24.09%
4h                     19.66%     19.66%            19.66%     19.66%
