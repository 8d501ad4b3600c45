# A thermometer in a bath at 20 degrees Celsius.
reading 20.31
tolerance 19.5 20.5
guard-band 1

source reference  uncertainty=0.03  sensitivity=1  dof=inf
source repeat     uncertainty=0.04  sensitivity=1  dof=4

# The lab's table of coverage factors, by degrees of freedom.
coverage 4    2.87
coverage 9    2.32
coverage inf  2
