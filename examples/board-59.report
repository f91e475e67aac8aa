Volts with exact parts
  Test point     Low    High   -20 C     0 C    25 C    50 C    70 C
  mid0        1.9589  2.0945  2.0297  2.0283  2.0266  2.0249  2.0235
  bias0       0.9474  1.4144  1.3493  1.2715  1.1736  1.0749  0.9954
  mid1        2.3775  2.5662  2.4754  2.4738  2.4717  2.4697  2.4680
  bias1       0.9882  1.4434  1.3795  1.3041  1.2091  1.1133  1.0362
  mid2        2.8751  3.0247  2.9519  2.9510  2.9498  2.9487  2.9478
  bias2       0.9768  1.4585  1.3795  1.3041  1.2091  1.1133  1.0362
  mid3        0.8892  0.9973  0.9461  0.9448  0.9431  0.9413  0.9400
  bias3       0.9219  1.3368  1.3093  1.2285  1.1267  1.0242  0.9417
  mid4        2.2877  2.5912  2.4470  2.4434  2.4390  2.4345  2.4309
  bias4       0.9693  1.3851  1.3494  1.2716  1.1737  1.0750  0.9956
  mid5         2.405  2.5348  2.4738  2.4720  2.4698  2.4676  2.4658
  bias5       0.8938   1.378  1.3101  1.2293  1.1276  1.0251  0.9427
  mid6        1.1967  1.2898  1.2459  1.2447  1.2432  1.2417  1.2404
  bias6       0.8915  1.3795  1.3095  1.2286  1.1268  1.0243  0.9418
  mid7        1.5341  1.6763  1.6076  1.6065  1.6051  1.6037  1.6026
  bias7       0.9394   1.425  1.3492  1.2714  1.1734  1.0747  0.9953

Yield with the listed grades
  Temperature  Built  Passed  Failed  Unsolved     Yield
  -20 C        20000   20000       0         0  100.000%
  0 C          20000   20000       0         0  100.000%
  25 C         20000   20000       0         0  100.000%
  50 C         20000   20000       0         0  100.000%
  70 C         20000   20000       0         0  100.000%
  all          20000   20000       0         0  100.000%
This meets the target of 99%.

Parts behind failures
  No copy failed.

Cheaper mix
  Part       Listed  Price  Suggested  Price
  RA           0.1%   0.11         5%  0.002
  RB           0.1%   0.11         5%  0.002
  R1_0         0.5%   0.03         1%  0.006
  R2_0         0.1%   0.11         1%  0.006
  R3_0         0.1%   0.11         5%  0.002
  D1_0       binned   0.05    generic   0.01
  D2_0       binned   0.05    generic   0.01
  R4_0           1%  0.006         5%  0.002
  R5_0         0.5%   0.03         5%  0.002
  R1_1         0.5%   0.03         1%  0.006
  R2_1         0.5%   0.03         1%  0.006
  R3_1         0.5%   0.03         5%  0.002
  D1_1       binned   0.05    generic   0.01
  D2_1       binned   0.05    generic   0.01
  R4_1         0.1%   0.11         5%  0.002
  R5_1         0.1%   0.11         5%  0.002
  R2_2         0.5%   0.03         1%  0.006
  R3_2         0.5%   0.03         5%  0.002
  D1_2       binned   0.05    generic   0.01
  D2_2       binned   0.05    generic   0.01
  R4_2         0.5%   0.03         5%  0.002
  R5_2         0.1%   0.11         5%  0.002
  R1_3         0.5%   0.03         5%  0.002
  R2_3         0.1%   0.11         1%  0.006
  R3_3         0.5%   0.03         5%  0.002
  R4_3         0.5%   0.03         5%  0.002
  R5_3           1%  0.006         5%  0.002
  R1_4         0.1%   0.11         5%  0.002
  R2_4         0.1%   0.11         5%  0.002
  R3_4         0.5%   0.03         5%  0.002
  R4_4           1%  0.006         5%  0.002
  R5_4           1%  0.006         5%  0.002
  R2_5         0.5%   0.03         1%  0.006
  R3_5         0.1%   0.11         5%  0.002
  D1_5       binned   0.05    generic   0.01
  D2_5       binned   0.05    generic   0.01
  R4_5           1%  0.006         5%  0.002
  R5_5         0.5%   0.03         5%  0.002
  R2_6         0.5%   0.03         1%  0.006
  R3_6         0.1%   0.11         5%  0.002
  D1_6       binned   0.05    generic   0.01
  D2_6       binned   0.05    generic   0.01
  R4_6           1%  0.006         5%  0.002
  R5_6           1%  0.006         5%  0.002
  R1_7         0.1%   0.11         1%  0.006
  R2_7         0.5%   0.03         1%  0.006
  R3_7         0.5%   0.03         5%  0.002
  D1_7       binned   0.05    generic   0.01
  D2_7       binned   0.05    generic   0.01
  R4_7         0.5%   0.03         5%  0.002
  R5_7         0.5%   0.03         5%  0.002
  all parts           3.11             0.706
This saves 2.404 on each copy.

Yield with the cheaper mix, on fresh copies
  Temperature  Built  Passed  Failed  Unsolved     Yield
  -20 C        20000   19943      57         0   99.715%
  0 C          20000   19998       2         0   99.990%
  25 C         20000   20000       0         0  100.000%
  50 C         20000   19998       2         0   99.990%
  70 C         20000   19950      50         0   99.750%
  all          20000   19893     107         0   99.465%
This meets the target of 99%.
