Chance of 4h of unbroken sleep between 23:00 and 07:00, with quiet hours from 00:30 to 04:30

Routine calls       No handover  Fairest handover  First physician  Second physician  Average hold  Calls left at end
as they come             54.74%             02:45           97.94%            98.00%      43.7 min                0.0
in rounds every 1h       61.22%             02:45           97.94%            98.00%      83.6 min                1.1

Fairest: hand over at 02:45, with routine calls in rounds every 1h.
The worse-off physician's chance is 97.94%.
Nearly as fair, with a shorter hold: hand over at 02:45, with routine calls as they come.

Chance of 4h by handover time, with routine calls in rounds every 1h

Handover  First physician  Second physician
02:30              99.94%            96.04%
02:45              97.94%            98.00%  <- fairest
03:00              95.98%           100.00%

Chance of each longest rest, in whole quarter hours, with the handover at 02:45

Longest rest  First physician  or longer  Second physician  or longer
0m                     <0.01%    100.00%             0.00%    100.00%
15m                    <0.01%    >99.99%             0.00%    100.00%
30m                    <0.01%    >99.99%             0.00%    100.00%
45m                    <0.01%    >99.99%             0.00%    100.00%
1h                     <0.01%    >99.99%             0.00%    100.00%
1h15                   <0.01%    >99.99%             0.00%    100.00%
1h30                   <0.01%    >99.99%             0.00%    100.00%
1h45                   <0.01%    >99.99%             0.00%    100.00%
2h                     <0.01%    >99.99%             0.00%    100.00%
2h15                   <0.01%    >99.99%             0.00%    100.00%
2h30                   <0.01%    >99.99%             0.00%    100.00%
2h45                   <0.01%    >99.99%             0.00%    100.00%
3h                     <0.01%    >99.99%             0.00%    100.00%
3h15                   <0.01%    >99.99%             0.00%    100.00%
3h30                    0.04%    >99.99%             0.00%    100.00%
3h45                    2.02%     99.96%             2.00%    100.00%
4h                      1.99%     97.94%             1.96%     98.00%
4h15                    2.88%     95.95%             1.92%     96.04%
4h30                    2.80%     93.07%             1.88%     94.12%
4h45                    2.74%     90.27%             1.84%     92.24%
5h                      2.69%     87.53%             1.81%     90.39%
5h15                    3.40%     84.85%             1.77%     88.58%
5h30                    3.49%     81.45%            75.76%     86.81%
5h45                    3.20%     77.96%             0.33%     11.06%
6h                      5.82%     74.76%             2.85%     10.72%
6h15                    3.62%     68.94%             0.24%      7.87%
6h30                   42.75%     65.32%             0.31%      7.64%
6h45                    1.14%     22.57%             0.29%      7.33%
7h                      1.21%     21.43%             4.16%      7.04%
7h15                    1.21%     20.22%             0.14%      2.87%
7h30                    0.00%     19.00%             0.16%      2.73%
7h45                    0.00%     19.00%             0.15%      2.57%
8h                     19.00%     19.00%             2.41%      2.41%
