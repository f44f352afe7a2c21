Chance of 4h of unbroken sleep between 23:00 and 07:00

Routine calls       No handover  Fairest handover  First physician  Second physician  Average hold  Calls left at end
as they come             24.37%             02:45           97.61%            90.16%       0.0 min                0.0
in rounds at 03:00       55.77%             02:45           97.94%            98.00%     122.9 min                2.7
in rounds at 23:15       86.36%             02:45           97.94%            98.00%     210.8 min                4.7

Plans searched: 31
Best found for two physicians: in rounds at 03:00
Best found for one physician: in rounds at 23:15

Fairest: hand over at 02:45, with routine calls in rounds at 03:00.
The worse-off physician's chance is 97.94%.

Chance of 4h by handover time, with routine calls in rounds at 03:00

Handover  First physician  Second physician
02:30              99.94%            96.04%
02:45              97.94%            98.00%  <- fairest
03:00              95.98%           100.00%

Chance of each longest rest, in whole quarter hours, with the handover at 02:45

Longest rest  First physician  or longer  Second physician  or longer
15m                    <0.01%    100.00%             0.00%    100.00%
30m                    <0.01%    >99.99%             0.00%    100.00%
45m                    <0.01%    >99.99%             0.00%    100.00%
1h                     <0.01%    >99.99%             0.00%    100.00%
1h15                   <0.01%    >99.99%             0.00%    100.00%
1h30                   <0.01%    >99.99%             0.00%    100.00%
1h45                   <0.01%    >99.99%             0.00%    100.00%
2h                     <0.01%    >99.99%             0.00%    100.00%
2h15                   <0.01%    >99.99%             0.00%    100.00%
2h30                   <0.01%    >99.99%             0.00%    100.00%
2h45                   <0.01%    >99.99%             0.00%    100.00%
3h                     <0.01%    >99.99%             0.00%    100.00%
3h15                   <0.01%    >99.99%             0.00%    100.00%
3h30                    0.04%    >99.99%             0.00%    100.00%
3h45                    2.02%     99.96%             2.00%    100.00%
4h                      1.99%     97.94%            90.37%     98.00%
4h15                    2.88%     95.95%             0.15%      7.63%
4h30                    2.79%     93.07%             0.15%      7.47%
4h45                    2.74%     90.27%             0.15%      7.33%
5h                      2.66%     87.54%             0.14%      7.18%
5h15                    3.40%     84.87%             0.14%      7.04%
5h30                    3.29%     81.47%             0.21%      6.89%
5h45                    3.17%     78.18%             0.20%      6.69%
6h                      3.75%     75.01%             0.19%      6.49%
6h15                    3.57%     71.26%             0.19%      6.29%
6h30                    3.39%     67.70%             0.24%      6.10%
6h45                    3.25%     64.30%             0.23%      5.86%
7h                      3.46%     61.05%             0.28%      5.63%
7h15                    3.46%     57.59%             0.27%      5.34%
7h30                    0.00%     54.14%             0.30%      5.08%
7h45                    0.00%     54.14%             0.29%      4.77%
8h                     54.14%     54.14%             4.49%      4.49%
