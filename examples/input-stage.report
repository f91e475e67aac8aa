Volts with exact parts
  Condition  Test point     Low   High   -20 C    70 C
  bottom            adc  -0.035  0.035  0.0000  0.0013
  bottom           rail     3.2    3.4  3.3000  3.3000
  middle            adc   1.563  1.633  1.5980  1.5993
  middle           rail     3.2    3.4  3.3000  3.3000
  top               adc   3.161  3.231  3.1959  3.1970
  top              rail     3.2    3.4  3.3000  3.3000

Yield with the listed grades
  Condition  Temperature  Built  Passed  Failed  Unsolved     Yield
  bottom           -20 C  20000   20000       0         0  100.000%
  bottom            70 C  20000   20000       0         0  100.000%
  bottom             all  20000   20000       0         0  100.000%
  middle           -20 C  20000   20000       0         0  100.000%
  middle            70 C  20000   20000       0         0  100.000%
  middle             all  20000   20000       0         0  100.000%
  top              -20 C  20000   20000       0         0  100.000%
  top               70 C  20000   20000       0         0  100.000%
  top                all  20000   20000       0         0  100.000%
  all              -20 C  20000   20000       0         0  100.000%
  all               70 C  20000   20000       0         0  100.000%
  all                all  20000   20000       0         0  100.000%
This meets the target of 99%.

Parts behind failures
  No copy failed.

Cheaper mix
  Part       Listed  Price  Suggested  Price
  R3           0.1%   0.11         1%  0.006
  R4             1%  0.006         5%  0.002
  all parts          0.482             0.374
This saves 0.108 on each copy.

Yield with the cheaper mix, on fresh copies
  Condition  Temperature  Built  Passed  Failed  Unsolved     Yield
  bottom           -20 C  20000   19943      57         0   99.715%
  bottom            70 C  20000   19928      72         0   99.640%
  bottom             all  20000   19871     129         0   99.355%
  middle           -20 C  20000   20000       0         0  100.000%
  middle            70 C  20000   19999       1         0   99.995%
  middle             all  20000   19999       1         0   99.995%
  top              -20 C  20000   19998       2         0   99.990%
  top               70 C  20000   19999       1         0   99.995%
  top                all  20000   19997       3         0   99.985%
  all              -20 C  20000   19941      59         0   99.705%
  all               70 C  20000   19928      72         0   99.640%
  all                all  20000   19869     131         0   99.345%
This meets the target of 99%.
