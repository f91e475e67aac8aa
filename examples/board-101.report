Volts with exact parts
  Test point     Low    High   -20 C     0 C    25 C    50 C    70 C
  mid0        1.1786  1.2436  1.2149  1.2132  1.2110  1.2089  1.2071
  bias0       0.9818  1.4515  1.3794  1.3039  1.2089  1.1131  1.0360
  mid1        1.9596  2.0672  2.0164  2.0151  2.0134  2.0116  2.0102
  bias1       0.9213  1.3389  1.3098  1.2289  1.1271  1.0246  0.9422
  mid2        1.9262  2.1642  2.0472  2.0463  2.0451  2.0438  2.0429
  bias2       0.9508  1.3748  1.3368  1.2581  1.1589  1.0591  0.9787
  mid3        2.3708  2.5737  2.4759  2.4742  2.4721  2.4700  2.4683
  bias3       0.9186  1.3426  1.3098  1.2290  1.1272  1.0246  0.9422
  mid4          1.49  1.6741  1.5855  1.5839  1.5819  1.5798  1.5782
  bias4       0.9212  1.3385  1.3096  1.2288  1.1270  1.0245  0.9420
  mid5        3.2705  3.4364  3.3550  3.3543  3.3534  3.3526  3.3518
  bias5       0.9865  1.4461  1.3797  1.3042  1.2092  1.1134  1.0364
  mid6        3.2255   3.511  3.3706  3.3696  3.3682  3.3668  3.3657
  bias6       0.9081  1.3583  1.3102  1.2294  1.1277  1.0252  0.9427
  mid7        2.3578  2.5553  2.4622  2.4596  2.4563  2.4531  2.4504
  bias7       0.9204   1.341  1.3101  1.2293  1.1276  1.0251  0.9427
  mid8        3.5596  3.9569  3.7601  3.7593  3.7582  3.7571  3.7562
  bias8       0.9176  1.3456  1.3104  1.2295  1.1278  1.0253  0.9429
  mid9        0.9216  0.9647  0.9451  0.9443  0.9431  0.9420  0.9411
  bias9       0.9231  1.4118  1.3365  1.2577  1.1585  1.0586  0.9782
  mid10       3.7867   4.268  4.0292  4.0283  4.0272  4.0261  4.0252
  bias10      0.9258  1.4099  1.3372  1.2585  1.1594  1.0595  0.9791
  mid11       3.1776  3.5371  3.3597  3.3586  3.3572  3.3558  3.3547
  bias11      0.9364  1.4304  1.3497  1.2719  1.1740  1.0754  0.9959
  mid12       3.8787  4.2384  4.0605  4.0596  4.0585  4.0573  4.0564
  bias12      0.9273   1.408  1.3372  1.2585  1.1594  1.0595  0.9791
  mid13       1.5059  1.6635  1.5871  1.5860  1.5846  1.5831  1.5820
  bias13      0.9013  1.3661  1.3096  1.2287  1.1269  1.0244  0.9419

Yield with the listed grades
  Temperature  Built  Passed  Failed  Unsolved     Yield
  -20 C        20000   19990      10         0   99.950%
  0 C          20000   20000       0         0  100.000%
  25 C         20000   20000       0         0  100.000%
  50 C         20000   20000       0         0  100.000%
  70 C         20000   19992       8         0   99.960%
  all          20000   19982      18         0   99.910%
This meets the target of 99%.

Parts behind failures
  Part   Grade  Cures     Share
  V1    ldo-1%     18  100.000%
  R2_9      1%     16   88.888%
  R1_9    0.1%      8   44.444%
  R1_0      1%      2   11.111%
  R2_0    0.5%      2   11.111%
  RA      0.1%      1    5.555%
  RB      0.1%      1    5.555%
  D2_9  binned      1    5.555%
A part cures a failed copy if making it exact makes the copy pass.

Cheaper mix
  Part       Listed  Price  Suggested  Price
  RA           0.1%   0.11         1%  0.006
  RB           0.1%   0.11         5%  0.002
  R2_0         0.5%   0.03         1%  0.006
  R3_0         0.5%   0.03         5%  0.002
  D1_0       binned   0.05    generic   0.01
  D2_0       binned   0.05    generic   0.01
  R4_0         0.5%   0.03         5%  0.002
  R5_0         0.5%   0.03         5%  0.002
  R1_1         0.1%   0.11         1%  0.006
  R2_1         0.1%   0.11         1%  0.006
  R3_1         0.5%   0.03         5%  0.002
  R4_1           1%  0.006         5%  0.002
  R5_1         0.1%   0.11         5%  0.002
  R1_2         0.1%   0.11         5%  0.002
  R2_2         0.1%   0.11         1%  0.006
  R3_2           1%  0.006         5%  0.002
  R4_2         0.5%   0.03         5%  0.002
  R5_2         0.5%   0.03         5%  0.002
  R1_3         0.5%   0.03         1%  0.006
  R2_3         0.1%   0.11         5%  0.002
  R3_3         0.1%   0.11         5%  0.002
  R4_3         0.5%   0.03         5%  0.002
  R5_3         0.1%   0.11         5%  0.002
  R1_4         0.1%   0.11         5%  0.002
  R2_4         0.5%   0.03         1%  0.006
  R3_4           1%  0.006         5%  0.002
  R4_4           1%  0.006         5%  0.002
  R5_4         0.1%   0.11         5%  0.002
  R1_5         0.5%   0.03         1%  0.006
  R2_5         0.1%   0.11         1%  0.006
  R3_5         0.1%   0.11         5%  0.002
  D1_5       binned   0.05    generic   0.01
  D2_5       binned   0.05    generic   0.01
  R4_5         0.1%   0.11         5%  0.002
  R5_5         0.5%   0.03         5%  0.002
  R1_6           1%  0.006         5%  0.002
  R2_6         0.5%   0.03         5%  0.002
  R3_6         0.5%   0.03         5%  0.002
  D1_6       binned   0.05    generic   0.01
  R4_6         0.5%   0.03         5%  0.002
  R5_6         0.5%   0.03         5%  0.002
  R1_7         0.1%   0.11         1%  0.006
  R2_7           1%  0.006         5%  0.002
  R3_7         0.5%   0.03         5%  0.002
  R4_7         0.5%   0.03         5%  0.002
  R5_7           1%  0.006         5%  0.002
  R1_8         0.5%   0.03         5%  0.002
  R2_8         0.1%   0.11         5%  0.002
  R3_8         0.5%   0.03         5%  0.002
  R4_8         0.5%   0.03         5%  0.002
  R5_8         0.5%   0.03         5%  0.002
  R1_9         0.1%   0.11         1%  0.006
  R2_9           1%  0.006       0.5%   0.03
  R3_9         0.5%   0.03         5%  0.002
  D1_9       binned   0.05    generic   0.01
  D2_9       binned   0.05    generic   0.01
  R4_9         0.1%   0.11         5%  0.002
  R5_9         0.1%   0.11         1%  0.006
  R1_10        0.1%   0.11         5%  0.002
  R2_10          1%  0.006         5%  0.002
  R3_10        0.5%   0.03         5%  0.002
  D1_10      binned   0.05    generic   0.01
  D2_10      binned   0.05    generic   0.01
  R4_10        0.1%   0.11         5%  0.002
  R5_10        0.1%   0.11         5%  0.002
  R1_11        0.1%   0.11         5%  0.002
  R2_11          1%  0.006         5%  0.002
  R3_11        0.5%   0.03         5%  0.002
  D1_11      binned   0.05    generic   0.01
  D2_11      binned   0.05    generic   0.01
  R4_11          1%  0.006         5%  0.002
  R5_11        0.5%   0.03         5%  0.002
  R1_12          1%  0.006         5%  0.002
  R2_12        0.1%   0.11         5%  0.002
  R3_12          1%  0.006         5%  0.002
  D1_12      binned   0.05    generic   0.01
  D2_12      binned   0.05    generic   0.01
  R4_12        0.5%   0.03         5%  0.002
  R5_12        0.1%   0.11         5%  0.002
  R2_13        0.5%   0.03         1%  0.006
  R3_13          1%  0.006         5%  0.002
  D1_13      binned   0.05    generic   0.01
  R4_13        0.5%   0.03         5%  0.002
  R5_13        0.5%   0.03         5%  0.002
  all parts          5.506             1.322
This saves 4.184 on each copy.

Yield with the cheaper mix, on fresh copies
  Temperature  Built  Passed  Failed  Unsolved    Yield
  -20 C        20000   19919      81         0  99.595%
  0 C          20000   19995       5         0  99.975%
  25 C         20000   19999       1         0  99.995%
  50 C         20000   19994       6         0  99.970%
  70 C         20000   19945      55         0  99.725%
  all          20000   19864     136         0  99.320%
This meets the target of 99%.
