# A sensor board of 59 parts: one supply and one reference divider, shared by 8 channels.
temperatures -20 0 25 50 70
target 99%

grade 5% family=chip tolerance=5% drift=200ppm price=0.002
grade 1% family=chip tolerance=1% drift=100ppm price=0.006
grade 0.5% family=chip tolerance=0.5% drift=50ppm price=0.03
grade 0.1% family=chip tolerance=0.1% drift=25ppm price=0.11
grade generic family=signal tolerance=60% price=0.01
grade binned family=signal tolerance=15% price=0.05
grade ldo-3% family=ldo tolerance=3% drift=100ppm price=0.08
grade ldo-1% family=ldo tolerance=1% drift=50ppm price=0.25

voltage V1 rail gnd 5 grade=ldo-1%
resistor RA rail ref 1k grade=0.1%
resistor RB ref gnd 1k grade=0.1%

resistor R1_0 rail mid0 10k grade=0.5%
resistor R2_0 mid0 gnd 6.8k grade=0.1%
resistor R3_0 rail bias0 3.3k grade=0.1%
diode D1_0 bias0 tap0 2.5n emission=1.75 grade=binned
diode D2_0 tap0 gnd 2.5n emission=1.75 grade=binned
resistor R4_0 mid0 bias0 220k grade=1%
resistor R5_0 ref mid0 100k grade=0.5%

resistor R1_1 rail mid1 15k grade=0.5%
resistor R2_1 mid1 gnd 15k grade=0.5%
resistor R3_1 rail bias1 2.2k grade=0.5%
diode D1_1 bias1 tap1 2.5n emission=1.75 grade=binned
diode D2_1 tap1 gnd 2.5n emission=1.75 grade=binned
resistor R4_1 mid1 bias1 330k grade=0.1%
resistor R5_1 ref mid1 220k grade=0.1%

resistor R1_2 rail mid2 10k grade=1%
resistor R2_2 mid2 gnd 15k grade=0.5%
resistor R3_2 rail bias2 2.2k grade=0.5%
diode D1_2 bias2 tap2 2.5n emission=1.75 grade=binned
diode D2_2 tap2 gnd 2.5n emission=1.75 grade=binned
resistor R4_2 mid2 bias2 470k grade=0.5%
resistor R5_2 ref mid2 100k grade=0.1%

resistor R1_3 rail mid3 22k grade=0.5%
resistor R2_3 mid3 gnd 4.7k grade=0.1%
resistor R3_3 rail bias3 5.6k grade=0.5%
diode D1_3 bias3 tap3 2.5n emission=1.75 grade=binned
diode D2_3 tap3 gnd 2.5n emission=1.75 grade=binned
resistor R4_3 mid3 bias3 220k grade=0.5%
resistor R5_3 ref mid3 100k grade=1%

resistor R1_4 rail mid4 22k grade=0.1%
resistor R2_4 mid4 gnd 22k grade=0.1%
resistor R3_4 rail bias4 3.3k grade=0.5%
diode D1_4 bias4 tap4 2.5n emission=1.75 grade=binned
diode D2_4 tap4 gnd 2.5n emission=1.75 grade=binned
resistor R4_4 mid4 bias4 220k grade=1%
resistor R5_4 ref mid4 220k grade=1%

resistor R1_5 rail mid5 10k grade=1%
resistor R2_5 mid5 gnd 10k grade=0.5%
resistor R3_5 rail bias5 5.6k grade=0.1%
diode D1_5 bias5 tap5 2.5n emission=1.75 grade=binned
diode D2_5 tap5 gnd 2.5n emission=1.75 grade=binned
resistor R4_5 mid5 bias5 220k grade=1%
resistor R5_5 ref mid5 220k grade=0.5%

resistor R1_6 rail mid6 22k grade=1%
resistor R2_6 mid6 gnd 6.8k grade=0.5%
resistor R3_6 rail bias6 5.6k grade=0.1%
diode D1_6 bias6 tap6 2.5n emission=1.75 grade=binned
diode D2_6 tap6 gnd 2.5n emission=1.75 grade=binned
resistor R4_6 mid6 bias6 330k grade=1%
resistor R5_6 ref mid6 100k grade=1%

resistor R1_7 rail mid7 10k grade=0.1%
resistor R2_7 mid7 gnd 4.7k grade=0.5%
resistor R3_7 rail bias7 3.3k grade=0.5%
diode D1_7 bias7 tap7 2.5n emission=1.75 grade=binned
diode D2_7 tap7 gnd 2.5n emission=1.75 grade=binned
resistor R4_7 mid7 bias7 220k grade=0.5%
resistor R5_7 ref mid7 220k grade=0.5%

point mid0 1.9589 2.0945
point bias0 0.9474 1.4144
point mid1 2.3775 2.5662
point bias1 0.9882 1.4434
point mid2 2.8751 3.0247
point bias2 0.9768 1.4585
point mid3 0.8892 0.9973
point bias3 0.9219 1.3368
point mid4 2.2877 2.5912
point bias4 0.9693 1.3851
point mid5 2.4050 2.5348
point bias5 0.8938 1.3780
point mid6 1.1967 1.2898
point bias6 0.8915 1.3795
point mid7 1.5341 1.6763
point bias7 0.9394 1.4250
