# A 2.5 V reference and a power LED, on a 5 V supply.
temperatures 0 70
target 99%
grade 5%   family=chip tolerance=5%   drift=200ppm price=0.002
grade 1%   family=chip tolerance=1%   drift=100ppm price=0.006
grade 0.1% family=chip tolerance=0.1% drift=25ppm  price=0.11
voltage  V1 in  gnd 5
resistor R1 in  out 10k grade=5%
resistor R2 out gnd 10k grade=1%
resistor R3 in  led 1k  grade=0.1%
diode    D1 led gnd 1e-18 emission=2 gap=1.9
point out 2.46 2.54
point led 1.6  2.05
