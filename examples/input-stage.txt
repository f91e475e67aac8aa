# A -10 to 10 V input, scaled for a 3.3 V converter.
temperatures -20 70
target 99%
grade 5%     family=chip tolerance=5%   drift=200ppm price=0.002
grade 1%     family=chip tolerance=1%   drift=100ppm price=0.006
grade 0.1%   family=chip tolerance=0.1% drift=25ppm  price=0.11
grade ldo-1% family=ldo  tolerance=1%   drift=50ppm  price=0.25
voltage  VIN in   gnd  0
voltage  V2  rail gnd  3.3  grade=ldo-1%
resistor R1  in   adc  100k grade=0.1%
resistor R2  adc  gnd  47k  grade=1%
resistor R3  rail adc  33k  grade=0.1%
resistor R4  adc  gnd  1M   grade=1%
diode    D1  adc  rail 2.5n emission=1.75
condition bottom VIN=-10
condition middle
condition top    VIN=10
point adc -0.035 0.035 when=bottom
point adc  1.563 1.633 when=middle
point adc  3.161 3.231 when=top
point rail 3.2   3.4
