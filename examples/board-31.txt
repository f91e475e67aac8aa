# A sensor board of 31 parts: one supply and one reference divider, shared by 4 channels.
temperatures -20 0 25 50 70
target 99%

grade 5% family=chip tolerance=5% drift=200ppm price=0.002
grade 1% family=chip tolerance=1% drift=100ppm price=0.006
grade 0.5% family=chip tolerance=0.5% drift=50ppm price=0.03
grade 0.1% family=chip tolerance=0.1% drift=25ppm price=0.11
grade generic family=signal tolerance=60% price=0.01
grade binned family=signal tolerance=15% price=0.05
grade ldo-3% family=ldo tolerance=3% drift=100ppm price=0.08
grade ldo-1% family=ldo tolerance=1% drift=50ppm price=0.25

voltage V1 rail gnd 5 grade=ldo-1%
resistor RA rail ref 1k grade=0.1%
resistor RB ref gnd 1k grade=0.1%

resistor R1_0 rail mid0 10k grade=0.1%
resistor R2_0 mid0 gnd 15k grade=0.5%
resistor R3_0 rail bias0 3.3k grade=0.1%
diode D1_0 bias0 tap0 2.5n emission=1.75 grade=binned
diode D2_0 tap0 gnd 2.5n emission=1.75 grade=binned
resistor R4_0 mid0 bias0 220k grade=0.5%
resistor R5_0 ref mid0 220k grade=0.1%

resistor R1_1 rail mid1 22k grade=1%
resistor R2_1 mid1 gnd 10k grade=0.5%
resistor R3_1 rail bias1 3.3k grade=0.1%
diode D1_1 bias1 tap1 2.5n emission=1.75 grade=binned
diode D2_1 tap1 gnd 2.5n emission=1.75 grade=binned
resistor R4_1 mid1 bias1 220k grade=0.1%
resistor R5_1 ref mid1 220k grade=0.5%

resistor R1_2 rail mid2 6.8k grade=0.5%
resistor R2_2 mid2 gnd 10k grade=0.5%
resistor R3_2 rail bias2 3.3k grade=0.1%
diode D1_2 bias2 tap2 2.5n emission=1.75 grade=binned
diode D2_2 tap2 gnd 2.5n emission=1.75 grade=binned
resistor R4_2 mid2 bias2 470k grade=0.5%
resistor R5_2 ref mid2 100k grade=0.1%

resistor R1_3 rail mid3 15k grade=0.5%
resistor R2_3 mid3 gnd 4.7k grade=1%
resistor R3_3 rail bias3 3.3k grade=0.5%
diode D1_3 bias3 tap3 2.5n emission=1.75 grade=binned
diode D2_3 tap3 gnd 2.5n emission=1.75 grade=binned
resistor R4_3 mid3 bias3 470k grade=0.5%
resistor R5_3 ref mid3 100k grade=0.5%

point mid0 2.8267 3.0531
point bias0 0.9644 1.3922
point mid1 1.5133 1.6439
point bias1 0.9661 1.3887
point mid2 2.8520 3.0338
point bias2 0.9437 1.4193
point mid3 1.2074 1.2675
point bias3 0.9568 1.4010
