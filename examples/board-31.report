Volts with exact parts
  Test point     Low    High   -20 C     0 C    25 C    50 C    70 C
  mid0        2.8267  3.0531  2.9443  2.9422  2.9397  2.9372  2.9351
  bias0       0.9644  1.3922  1.3496  1.2718  1.1739  1.0752  0.9958
  mid1        1.5133  1.6439  1.5836  1.5814  1.5785  1.5756  1.5732
  bias1       0.9661  1.3887  1.3491  1.2714  1.1734  1.0747  0.9953
  mid2         2.852  3.0338  2.9443  2.9436  2.9428  2.9420  2.9414
  bias2       0.9437  1.4193  1.3493  1.2715  1.1736  1.0748  0.9954
  mid3        1.2074  1.2675  1.2387  1.2381  1.2374  1.2367  1.2361
  bias3       0.9568   1.401  1.3491  1.2713  1.1733  1.0746  0.9951

Yield with the listed grades
  Temperature  Built  Passed  Failed  Unsolved     Yield
  -20 C        20000   19997       3         0   99.985%
  0 C          20000   20000       0         0  100.000%
  25 C         20000   20000       0         0  100.000%
  50 C         20000   20000       0         0  100.000%
  70 C         20000   19999       1         0   99.995%
  all          20000   19996       4         0   99.980%
This meets the target of 99%.

Parts behind failures
  Part   Grade  Cures     Share
  V1    ldo-1%      4  100.000%
  R1_3    0.5%      4  100.000%
  R2_3      1%      4  100.000%
A part cures a failed copy if making it exact makes the copy pass.

Cheaper mix
  Part       Listed  Price  Suggested  Price
  RA           0.1%   0.11         5%  0.002
  RB           0.1%   0.11         5%  0.002
  R1_0         0.1%   0.11         5%  0.002
  R2_0         0.5%   0.03         1%  0.006
  R3_0         0.1%   0.11         5%  0.002
  D1_0       binned   0.05    generic   0.01
  R4_0         0.5%   0.03         5%  0.002
  R5_0         0.1%   0.11         5%  0.002
  R2_1         0.5%   0.03         1%  0.006
  R3_1         0.1%   0.11         1%  0.006
  D1_1       binned   0.05    generic   0.01
  R4_1         0.1%   0.11         5%  0.002
  R5_1         0.5%   0.03         5%  0.002
  R1_2         0.5%   0.03         1%  0.006
  R2_2         0.5%   0.03         1%  0.006
  R3_2         0.1%   0.11         5%  0.002
  D1_2       binned   0.05    generic   0.01
  D2_2       binned   0.05    generic   0.01
  R4_2         0.5%   0.03         5%  0.002
  R5_2         0.1%   0.11         5%  0.002
  R1_3         0.5%   0.03         1%  0.006
  R2_3           1%  0.006       0.5%   0.03
  R3_3         0.5%   0.03         5%  0.002
  D1_3       binned   0.05    generic   0.01
  R4_3         0.5%   0.03         5%  0.002
  R5_3         0.5%   0.03         5%  0.002
  all parts          1.982              0.55
This saves 1.432 on each copy.

Yield with the cheaper mix, on fresh copies
  Temperature  Built  Passed  Failed  Unsolved     Yield
  -20 C        20000   19988      12         0   99.940%
  0 C          20000   20000       0         0  100.000%
  25 C         20000   20000       0         0  100.000%
  50 C         20000   20000       0         0  100.000%
  70 C         20000   19895     105         0   99.475%
  all          20000   19883     117         0   99.415%
This meets the target of 99%.
