# A meter's DC volts, against a calibrator.
guard-band 1
source calibrator  uncertainty=1.5e-6  relative=4e-6  sensitivity=1  dof=inf
source resolution  uncertainty=0.29e-6                sensitivity=1  dof=inf
source repeat      uncertainty=1.2e-6                 sensitivity=1  dof=9

point zero  nominal=0    reading=0.000001    tolerance=5e-6   relative=35e-6
point 1V    nominal=1    reading=1.000012    tolerance=5e-6   relative=35e-6
point 10V   nominal=10   reading=10.00021    tolerance=50e-6  relative=35e-6
point -10V  nominal=-10  reading=-10.00018   tolerance=50e-6  relative=35e-6
at 10V resolution uncertainty=2.9e-6
at 10V repeat uncertainty=40e-6 dof=4
at -10V resolution uncertainty=2.9e-6
at -10V calibrator uncertainty=3e-6

coverage 4 2.87
coverage 10 2.28
coverage 50 2.05
coverage inf 2
