Volts with exact parts
  Test point   Low  High   -40 C     0 C    25 C    60 C    85 C
  mid         2.46  2.54  2.5000  2.5000  2.5000  2.5000  2.5000
  sense       1.02  1.16  1.0595  1.0771  1.0883  1.1042  1.1157
  a            1.5   2.3  1.8793  1.8648  1.8550  1.8404  1.8295

Yield with the listed grades
  Temperature  Built  Passed  Failed  Unsolved     Yield
  -40 C        30000   30000       0         0  100.000%
  0 C          30000   30000       0         0  100.000%
  25 C         30000   30000       0         0  100.000%
  60 C         30000   30000       0         0  100.000%
  85 C         30000   30000       0         0  100.000%
  all          30000   30000       0         0  100.000%
This meets the target of 99%.

Parts behind failures
  No copy failed.

Cheaper mix
  Part       Listed  Price  Suggested  Price
  VB         ldo-1%   0.25     ldo-3%   0.08
  DA         binned   0.05    generic   0.01
  DB         binned   0.05    generic   0.01
  RL             1%  0.006         5%  0.002
  R1           0.1%   0.11       0.5%   0.03
  R2           0.1%   0.11       0.5%   0.03
  R3           0.1%   0.11         1%  0.006
  R4           0.1%   0.11         2%  0.004
  RX             1%  0.006         5%  0.002
  L1         binned   0.05    generic   0.01
  L2         binned   0.05    generic   0.01
  all parts          1.152             0.444
This saves 0.708 on each copy.

Yield with the cheaper mix, on fresh copies
  Temperature  Built  Passed  Failed  Unsolved     Yield
  -40 C        30000   29917      83         0   99.723%
  0 C          30000   30000       0         0  100.000%
  25 C         30000   30000       0         0  100.000%
  60 C         30000   29997       3         0   99.990%
  85 C         30000   29932      68         0   99.773%
  all          30000   29850     150         0   99.500%
This meets the target of 99%.
