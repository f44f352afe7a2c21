Chance of 5h of unbroken sleep between 23:00 and 07:00

Routine calls                   No handover  Fairest handover  First physician  Second physician  Average hold  Calls left at end
as they come                         10.55%             02:45           60.92%            59.58%       0.0 min                0.0
in rounds at 01:00,04:00             24.55%             02:30           88.82%            88.58%      83.1 min                2.4
in rounds at 01:00,04:00,05:45       14.53%             02:30           88.82%            88.58%      68.0 min                1.4
in rounds at 00:15,01:30,04:00       27.31%             02:30           87.75%            88.58%      68.6 min                2.4

Plans searched: 844
Best found for two physicians: in rounds at 01:00,04:00,05:45
Best found for one physician: in rounds at 00:15,01:30,04:00

Fairest: hand over at 02:30, with routine calls in rounds at 01:00,04:00,05:45.
The worse-off physician's chance is 88.58%.

Chance of 5h by handover time, with routine calls in rounds at 01:00,04:00,05:45

Handover  First physician  Second physician
02:15              90.63%            86.81%
02:30              88.82%            88.58%  <- fairest
02:45              87.04%            90.39%

Chance of each longest rest, in whole quarter hours, with the handover at 02:30

Longest rest  First physician  or longer  Second physician  or longer
0m                     <0.01%    100.00%             0.00%    100.00%
15m                    <0.01%    >99.99%             0.00%    100.00%
30m                    <0.01%    >99.99%             0.00%    100.00%
45m                    <0.01%    >99.99%             0.00%    100.00%
1h                     <0.01%    >99.99%             0.00%    100.00%
1h15                   <0.01%    >99.99%             0.00%    100.00%
1h30                   <0.01%    >99.99%             0.00%    100.00%
1h45                   <0.01%    >99.99%             0.00%    100.00%
2h                     <0.01%    >99.99%             0.00%    100.00%
2h15                   <0.01%    >99.99%             0.00%    100.00%
2h30                   <0.01%    >99.99%             0.00%    100.00%
2h45                   <0.01%    >99.99%             0.00%    100.00%
3h                     <0.01%    >99.99%             0.00%    100.00%
3h15                   <0.01%    >99.99%             0.00%    100.00%
3h30                   <0.01%    >99.99%             1.88%    100.00%
3h45                    0.07%    >99.99%             2.08%     98.12%
4h                      2.04%     99.93%             1.92%     96.04%
4h15                    2.96%     97.89%             1.88%     94.12%
4h30                    3.01%     94.93%             1.84%     92.24%
4h45                    3.09%     91.92%             1.81%     90.39%
5h                      5.24%     88.82%            60.64%     88.58%
5h15                    7.17%     83.58%             0.56%     27.95%
5h30                   62.31%     76.41%             0.82%     27.39%
5h45                    0.57%     14.10%             0.80%     26.57%
6h                      0.68%     13.53%             0.77%     25.77%
6h15                    0.64%     12.85%             0.75%     25.00%
6h30                    0.61%     12.21%             0.97%     24.25%
6h45                    0.59%     11.60%            15.73%     23.28%
7h                      0.62%     11.01%             0.38%      7.55%
7h15                    0.62%     10.39%             0.36%      7.17%
7h30                    0.00%      9.76%             0.41%      6.81%
7h45                    0.00%      9.76%             0.38%      6.40%
8h                      9.76%      9.76%             6.02%      6.02%
