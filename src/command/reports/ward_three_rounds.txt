Chance of 5h of unbroken sleep between 23:00 and 07:00

Routine calls                   No handover  Fairest handover  First physician  Second physician  Average hold  Calls left at end
as they come                         10.55%             02:45           60.92%            59.58%       0.0 min                0.0
in rounds at 00:30,01:30,04:00       27.50%             02:30           88.08%            88.58%      70.0 min                2.4
in rounds at 00:30,01:00,04:00       25.60%             02:30           89.22%            88.58%      75.5 min                2.4

Plans searched: 844
Best found for two physicians: in rounds at 00:30,01:00,04:00
Best found for one physician: in rounds at 00:30,01:30,04:00

Fairest: hand over at 02:30, with routine calls in rounds at 00:30,01:00,04:00.
The worse-off physician's chance is 88.58%.

Chance of 5h by handover time, with routine calls in rounds at 00:30,01:00,04:00

Handover  First physician  Second physician
02:15              91.04%            86.81%
02:30              89.22%            88.58%  <- fairest
02:45              87.43%            90.39%

Chance of each longest rest, in whole quarter hours, with the handover at 02:30

Longest rest  First physician  or longer  Second physician  or longer
0m                     <0.01%    100.00%             0.00%    100.00%
15m                    <0.01%    >99.99%             0.00%    100.00%
30m                    <0.01%    >99.99%             0.00%    100.00%
45m                    <0.01%    >99.99%             0.00%    100.00%
1h                     <0.01%    >99.99%             0.00%    100.00%
1h15                   <0.01%    >99.99%             0.00%    100.00%
1h30                   <0.01%    >99.99%             0.00%    100.00%
1h45                   <0.01%    >99.99%             0.00%    100.00%
2h                     <0.01%    >99.99%             0.00%    100.00%
2h15                   <0.01%    >99.99%             0.00%    100.00%
2h30                   <0.01%    >99.99%             0.00%    100.00%
2h45                   <0.01%    >99.99%             0.00%    100.00%
3h                     <0.01%    >99.99%             0.00%    100.00%
3h15                   <0.01%    >99.99%             0.00%    100.00%
3h30                   <0.01%    >99.99%             1.64%    100.00%
3h45                    0.06%    >99.99%             2.32%     98.36%
4h                      2.03%     99.93%             1.92%     96.04%
4h15                    2.94%     97.90%             1.88%     94.12%
4h30                    2.92%     94.96%             1.84%     92.24%
4h45                    2.82%     92.04%             1.81%     90.39%
5h                      3.72%     89.22%            60.64%     88.58%
5h15                    3.65%     85.50%             0.56%     27.95%
5h30                   25.38%     81.85%             0.82%     27.39%
5h45                    3.69%     56.47%             0.80%     26.57%
6h                     39.93%     52.78%             0.77%     25.77%
6h15                    0.64%     12.85%             0.75%     25.00%
6h30                    0.61%     12.21%             0.97%     24.25%
6h45                    0.59%     11.60%             0.93%     23.28%
7h                      0.62%     11.01%             1.12%     22.35%
7h15                    0.62%     10.39%             1.06%     21.23%
7h30                    0.00%      9.76%             1.21%     20.17%
7h45                    0.00%      9.76%             1.14%     18.96%
8h                      9.76%      9.76%            17.82%     17.82%
