# The bias network of a sensor board: a mid-rail reference, a two-diode bias and a power LED.
temperatures -20 25 70
target 99%

grade 5%      family=chip   tolerance=5%   drift=200ppm price=0.002
grade 1%      family=chip   tolerance=1%   drift=100ppm price=0.006
grade 0.5%    family=chip   tolerance=0.5% drift=50ppm  price=0.03
grade 0.1%    family=chip   tolerance=0.1% drift=25ppm  price=0.11
grade generic family=signal tolerance=60%  price=0.01
grade binned  family=signal tolerance=15%  price=0.05
grade red     family=led    tolerance=80%  price=0.02
grade ldo-3%  family=ldo    tolerance=3%   drift=100ppm price=0.08
grade ldo-1%  family=ldo    tolerance=1%   drift=50ppm  price=0.25

voltage  V1 rail gnd 5 grade=ldo-1%

resistor R1 rail mid 10k grade=0.1%
resistor R2 mid  gnd 10k grade=1%

resistor R3 rail bias 3.9k grade=0.1%
diode    D1 bias tap  2.5n emission=1.75 grade=binned
diode    D2 tap  gnd  2.5n emission=1.75 grade=binned
resistor R4 mid  bias 470k grade=0.5%

resistor R5 rail led 1k grade=1%
diode    D3 led  gnd 1e-18 emission=2 gap=1.9 grade=red

point mid  2.452 2.522
point bias 0.92  1.39
point led  1.6   2.05
