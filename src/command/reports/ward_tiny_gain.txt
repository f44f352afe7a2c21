Chance of 3h of unbroken sleep between 23:00 and 07:00

Routine calls       No handover  Fairest handover  First physician  Second physician  Average hold  Calls left at end
as they come             48.17%             02:00          >99.99%           100.00%       0.0 min                0.0
in rounds every 3h       71.08%             02:00          >99.99%           100.00%      87.8 min                1.9

Fairest: hand over at 02:00, with routine calls in rounds every 3h.
The worse-off physician's chance is >99.99%.
Nearly as fair, with a shorter hold: hand over at 02:00, with routine calls as they come.

Chance of 3h by handover time, with routine calls in rounds every 3h

Handover  First physician  Second physician
23:15             100.00%            73.57%
23:30             100.00%            76.23%
23:45             100.00%            78.57%
00:00             100.00%            81.03%
00:15             100.00%            83.64%
00:30             100.00%            86.39%
00:45             100.00%            88.69%
01:00             100.00%            91.08%
01:15             100.00%            93.60%
01:30             >99.99%            95.55%
01:45             >99.99%            97.73%
02:00             >99.99%           100.00%  <- fairest
02:15             >99.99%           100.00%
02:30             >99.99%           100.00%
02:45             >99.99%           100.00%
03:00             >99.99%           100.00%
03:15             >99.99%           100.00%
03:30              99.98%           100.00%
03:45              99.17%           100.00%
04:00              98.39%           100.00%
04:15              97.63%           100.00%
04:30              96.89%           100.00%
04:45              95.81%           100.00%
05:00              94.77%           100.00%
05:15              71.65%           100.00%
05:30              71.35%           100.00%
05:45              71.23%           100.00%
06:00              71.18%           100.00%
06:15              71.14%           100.00%
06:30              71.11%           100.00%
06:45              71.09%           100.00%

Chance of each longest rest, in whole quarter hours, with the handover at 02:00

Longest rest  First physician  or longer  Second physician  or longer
1h45                   <0.01%    100.00%             0.00%    100.00%
2h                     <0.01%    >99.99%             0.00%    100.00%
2h15                   <0.01%    >99.99%             0.00%    100.00%
2h30                   <0.01%    >99.99%             0.00%    100.00%
2h45                   <0.01%    >99.99%             0.00%    100.00%
3h                     <0.01%    >99.99%            68.13%    100.00%
3h15                   <0.01%    >99.99%             1.39%     31.87%
3h30                   <0.01%    >99.99%             1.51%     30.49%
3h45                   <0.01%    >99.99%             1.59%     28.98%
4h                     <0.01%    >99.99%             1.90%     27.39%
4h15                    0.09%    >99.99%             3.05%     25.49%
4h30                    3.00%     99.90%            12.91%     22.43%
4h45                    2.94%     96.90%             0.19%      9.53%
5h                      2.86%     93.97%             0.19%      9.34%
5h15                    3.65%     91.11%             0.18%      9.15%
5h30                    3.53%     87.46%             0.27%      8.97%
5h45                    3.40%     83.92%             0.26%      8.70%
6h                      4.03%     80.52%             5.86%      8.44%
6h15                    3.83%     76.50%             0.08%      2.57%
6h30                    3.64%     72.67%             0.10%      2.50%
6h45                    3.49%     69.02%             0.10%      2.40%
7h                      3.71%     65.53%             0.12%      2.30%
7h15                    3.71%     61.82%             0.11%      2.19%
7h30                    0.00%     58.11%             0.12%      2.08%
7h45                    0.00%     58.11%             0.12%      1.95%
8h                     58.11%     58.11%             1.84%      1.84%
