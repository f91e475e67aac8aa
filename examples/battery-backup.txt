temperatures -40 0 25 60 85
target 99%
grade 5% family=chip tolerance=5% drift=200ppm price=0.002
grade 2% family=chip tolerance=2% drift=100ppm price=0.004
grade 1% family=chip tolerance=1% drift=100ppm price=0.006
grade 0.5% family=chip tolerance=0.5% drift=50ppm price=0.03
grade 0.1% family=chip tolerance=0.1% drift=25ppm price=0.11
grade generic family=signal tolerance=60% price=0.01
grade binned family=signal tolerance=15% price=0.05
grade ldo-3% family=ldo tolerance=3% drift=100ppm price=0.08
grade ldo-1% family=ldo tolerance=1% drift=50ppm price=0.25
voltage V1 rail gnd 5 grade=ldo-1%
voltage VB bat gnd 4.8 grade=ldo-1%
diode DA rail sys 2.5n emission=1.75 grade=binned
diode DB bat sys 2.5n emission=1.75 grade=binned
resistor RL sys gnd 1k grade=1%
resistor R1 rail mid 10k grade=0.1%
resistor R2 mid gnd 10k grade=0.1%
resistor R3 sys sense 30k grade=0.1%
resistor R4 sense gnd 10k grade=0.1%
resistor RX rail a 330 grade=1%
diode L1 a gnd 1e-18 emission=2 gap=1.9 grade=binned
diode L2 a gnd 1e-18 emission=2 gap=1.9 grade=binned
point mid 2.46 2.54
point sense 1.02 1.16
point a 1.5 2.3
