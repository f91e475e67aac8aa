Volts with exact parts
  Test point    Low   High   -20 C    25 C    70 C
  mid         2.452  2.522  2.4878  2.4859  2.4840
  bias         0.92   1.39  1.3368  1.1588  0.9785
  led           1.6   2.05  1.8544  1.8340  1.8120

Yield with the listed grades
  Temperature    Built   Passed  Failed  Unsolved    Yield
  -20 C        2000000  1964800   35200         0  98.240%
  25 C         2000000  1990438    9562         0  99.521%
  70 C         2000000  1956129   43871         0  97.806%
  all          2000000  1922400   77600         0  96.120%
This misses the target of 99%.

Parts behind failures
  Part   Grade  Cures     Share
  V1    ldo-1%  77600  100.000%
  R2        1%  77585   99.980%
  R1      0.1%  10013   12.903%
  R4      0.5%    402    0.518%
  D2    binned    370    0.476%
  D1    binned    353    0.454%
  R3      0.1%     10    0.012%
A part cures a failed copy if making it exact makes the copy pass.

Cheaper mix
  Part       Listed  Price  Suggested  Price
  R2             1%  0.006       0.5%   0.03
  R3           0.1%   0.11         5%  0.002
  D2         binned   0.05    generic   0.01
  R4           0.5%   0.03         5%  0.002
  R5             1%  0.006         5%  0.002
  all parts          0.632             0.476
This saves 0.156 on each copy.

Yield with the cheaper mix, on fresh copies
  Temperature    Built   Passed  Failed  Unsolved     Yield
  -20 C        2000000  1997585    2415         0   99.879%
  25 C         2000000  2000000       0         0  100.000%
  70 C         2000000  1993293    6707         0   99.664%
  all          2000000  1990878    9122         0   99.543%
This meets the target of 99%.
