# A sensor board of 101 parts: one supply and one reference divider, shared by 14 channels.
temperatures -20 0 25 50 70
target 99%

grade 5% family=chip tolerance=5% drift=200ppm price=0.002
grade 1% family=chip tolerance=1% drift=100ppm price=0.006
grade 0.5% family=chip tolerance=0.5% drift=50ppm price=0.03
grade 0.1% family=chip tolerance=0.1% drift=25ppm price=0.11
grade generic family=signal tolerance=60% price=0.01
grade binned family=signal tolerance=15% price=0.05
grade ldo-3% family=ldo tolerance=3% drift=100ppm price=0.08
grade ldo-1% family=ldo tolerance=1% drift=50ppm price=0.25

voltage V1 rail gnd 5 grade=ldo-1%
resistor RA rail ref 1k grade=0.1%
resistor RB ref gnd 1k grade=0.1%

resistor R1_0 rail mid0 22k grade=1%
resistor R2_0 mid0 gnd 6.8k grade=0.5%
resistor R3_0 rail bias0 2.2k grade=0.5%
diode D1_0 bias0 tap0 2.5n emission=1.75 grade=binned
diode D2_0 tap0 gnd 2.5n emission=1.75 grade=binned
resistor R4_0 mid0 bias0 220k grade=0.5%
resistor R5_0 ref mid0 220k grade=0.5%

resistor R1_1 rail mid1 15k grade=0.1%
resistor R2_1 mid1 gnd 10k grade=0.1%
resistor R3_1 rail bias1 5.6k grade=0.5%
diode D1_1 bias1 tap1 2.5n emission=1.75 grade=binned
diode D2_1 tap1 gnd 2.5n emission=1.75 grade=binned
resistor R4_1 mid1 bias1 330k grade=1%
resistor R5_1 ref mid1 100k grade=0.1%

resistor R1_2 rail mid2 6.8k grade=0.1%
resistor R2_2 mid2 gnd 4.7k grade=0.1%
resistor R3_2 rail bias2 3.9k grade=1%
diode D1_2 bias2 tap2 2.5n emission=1.75 grade=binned
diode D2_2 tap2 gnd 2.5n emission=1.75 grade=binned
resistor R4_2 mid2 bias2 220k grade=0.5%
resistor R5_2 ref mid2 100k grade=0.5%

resistor R1_3 rail mid3 22k grade=0.5%
resistor R2_3 mid3 gnd 22k grade=0.1%
resistor R3_3 rail bias3 5.6k grade=0.1%
diode D1_3 bias3 tap3 2.5n emission=1.75 grade=binned
diode D2_3 tap3 gnd 2.5n emission=1.75 grade=binned
resistor R4_3 mid3 bias3 470k grade=0.5%
resistor R5_3 ref mid3 100k grade=0.1%

resistor R1_4 rail mid4 22k grade=0.1%
resistor R2_4 mid4 gnd 10k grade=0.5%
resistor R3_4 rail bias4 5.6k grade=1%
diode D1_4 bias4 tap4 2.5n emission=1.75 grade=binned
diode D2_4 tap4 gnd 2.5n emission=1.75 grade=binned
resistor R4_4 mid4 bias4 330k grade=1%
resistor R5_4 ref mid4 220k grade=0.1%

resistor R1_5 rail mid5 4.7k grade=0.5%
resistor R2_5 mid5 gnd 10k grade=0.1%
resistor R3_5 rail bias5 2.2k grade=0.1%
diode D1_5 bias5 tap5 2.5n emission=1.75 grade=binned
diode D2_5 tap5 gnd 2.5n emission=1.75 grade=binned
resistor R4_5 mid5 bias5 330k grade=0.1%
resistor R5_5 ref mid5 100k grade=0.5%

resistor R1_6 rail mid6 6.8k grade=1%
resistor R2_6 mid6 gnd 15k grade=0.5%
resistor R3_6 rail bias6 5.6k grade=0.5%
diode D1_6 bias6 tap6 2.5n emission=1.75 grade=binned
diode D2_6 tap6 gnd 2.5n emission=1.75 grade=binned
resistor R4_6 mid6 bias6 330k grade=0.5%
resistor R5_6 ref mid6 100k grade=0.5%

resistor R1_7 rail mid7 15k grade=0.1%
resistor R2_7 mid7 gnd 15k grade=1%
resistor R3_7 rail bias7 5.6k grade=0.5%
diode D1_7 bias7 tap7 2.5n emission=1.75 grade=binned
diode D2_7 tap7 gnd 2.5n emission=1.75 grade=binned
resistor R4_7 mid7 bias7 220k grade=0.5%
resistor R5_7 ref mid7 220k grade=1%

resistor R1_8 rail mid8 4.7k grade=0.5%
resistor R2_8 mid8 gnd 15k grade=0.1%
resistor R3_8 rail bias8 5.6k grade=0.5%
diode D1_8 bias8 tap8 2.5n emission=1.75 grade=binned
diode D2_8 tap8 gnd 2.5n emission=1.75 grade=binned
resistor R4_8 mid8 bias8 330k grade=0.5%
resistor R5_8 ref mid8 220k grade=0.5%

resistor R1_9 rail mid9 22k grade=0.1%
resistor R2_9 mid9 gnd 4.7k grade=1%
resistor R3_9 rail bias9 3.9k grade=0.5%
diode D1_9 bias9 tap9 2.5n emission=1.75 grade=binned
diode D2_9 tap9 gnd 2.5n emission=1.75 grade=binned
resistor R4_9 mid9 bias9 330k grade=0.1%
resistor R5_9 ref mid9 100k grade=0.1%

resistor R1_10 rail mid10 4.7k grade=0.1%
resistor R2_10 mid10 gnd 22k grade=1%
resistor R3_10 rail bias10 3.9k grade=0.5%
diode D1_10 bias10 tap10 2.5n emission=1.75 grade=binned
diode D2_10 tap10 gnd 2.5n emission=1.75 grade=binned
resistor R4_10 mid10 bias10 330k grade=0.1%
resistor R5_10 ref mid10 100k grade=0.1%

resistor R1_11 rail mid11 4.7k grade=0.1%
resistor R2_11 mid11 gnd 10k grade=1%
resistor R3_11 rail bias11 3.3k grade=0.5%
diode D1_11 bias11 tap11 2.5n emission=1.75 grade=binned
diode D2_11 tap11 gnd 2.5n emission=1.75 grade=binned
resistor R4_11 mid11 bias11 220k grade=1%
resistor R5_11 ref mid11 220k grade=0.5%

resistor R1_12 rail mid12 4.7k grade=1%
resistor R2_12 mid12 gnd 22k grade=0.1%
resistor R3_12 rail bias12 3.9k grade=1%
diode D1_12 bias12 tap12 2.5n emission=1.75 grade=binned
diode D2_12 tap12 gnd 2.5n emission=1.75 grade=binned
resistor R4_12 mid12 bias12 330k grade=0.5%
resistor R5_12 ref mid12 220k grade=0.1%

resistor R1_13 rail mid13 22k grade=1%
resistor R2_13 mid13 gnd 10k grade=0.5%
resistor R3_13 rail bias13 5.6k grade=1%
diode D1_13 bias13 tap13 2.5n emission=1.75 grade=binned
diode D2_13 tap13 gnd 2.5n emission=1.75 grade=binned
resistor R4_13 mid13 bias13 470k grade=0.5%
resistor R5_13 ref mid13 220k grade=0.5%

point mid0 1.1786 1.2436
point bias0 0.9818 1.4515
point mid1 1.9596 2.0672
point bias1 0.9213 1.3389
point mid2 1.9262 2.1642
point bias2 0.9508 1.3748
point mid3 2.3708 2.5737
point bias3 0.9186 1.3426
point mid4 1.4900 1.6741
point bias4 0.9212 1.3385
point mid5 3.2705 3.4364
point bias5 0.9865 1.4461
point mid6 3.2255 3.5110
point bias6 0.9081 1.3583
point mid7 2.3578 2.5553
point bias7 0.9204 1.3410
point mid8 3.5596 3.9569
point bias8 0.9176 1.3456
point mid9 0.9216 0.9647
point bias9 0.9231 1.4118
point mid10 3.7867 4.2680
point bias10 0.9258 1.4099
point mid11 3.1776 3.5371
point bias11 0.9364 1.4304
point mid12 3.8787 4.2384
point bias12 0.9273 1.4080
point mid13 1.5059 1.6635
point bias13 0.9013 1.3661
