Volts with exact parts
  Test point   Low  High     0 C    70 C
  out         2.46  2.54  2.5000  2.5000
  led          1.6  2.05  1.8455  1.8120

Yield with the listed grades
  Temperature  Built  Passed  Failed  Unsolved    Yield
  0 C          20000   12795    7205         0  63.975%
  70 C         20000   12791    7209         0  63.955%
  all          20000   11298    8702         0  56.490%
This misses the target of 99%.

Parts behind failures
  Part  Grade  Cures     Share
  R1       5%   8702  100.000%
  R2       1%   1117   12.836%
A part cures a failed copy if making it exact makes the copy pass.

Cheaper mix
  Part       Listed  Price  Suggested  Price
  R1             5%  0.002         1%  0.006
  R3           0.1%   0.11         5%  0.002
  all parts          0.118             0.014
This saves 0.104 on each copy.

Yield with the cheaper mix, on fresh copies
  Temperature  Built  Passed  Failed  Unsolved     Yield
  0 C          20000   20000       0         0  100.000%
  70 C         20000   20000       0         0  100.000%
  all          20000   20000       0         0  100.000%
This meets the target of 99%.
