# A 50 mm gauge block's deviation from its nominal length, in nm.
# The sources are those of example H.1 in the Guide to the Expression of Uncertainty in Measurement.
reading 838
tolerance -1000 1000
guard-band 1

source standard     uncertainty=25       sensitivity=1     dof=18
source comparator   uncertainty=9.7      sensitivity=1     dof=25.6
source expansion    uncertainty=0.58e-6  sensitivity=5e6   dof=50
source temperature  uncertainty=0.029    sensitivity=-575  dof=2

# Student's t, for 99% coverage.
coverage 2   9.92
coverage 5   4.03
coverage 10  3.17
coverage 16  2.92
coverage 30  2.75
coverage inf 2.58
