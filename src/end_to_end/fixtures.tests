// The files, and parts of files, that several topics share.

pub const two_sources = """
  tolerance -2 3
  guard-band 1
  source a uncertainty=0.3 sensitivity=1 dof=4
  source b uncertainty=0.2 sensitivity=-2 dof=inf

  """

pub const lab_table = "coverage 10 2.23\ncoverage 30 2.04\ncoverage inf 1.96\n"

// Returns a file whose combined standard uncertainty is 1, with `lines` from its fifth line on.
pub fn one_source(reading: Str, lines: Str, multiple: Str = "1", dof: Str = "12") -> Text {
  source = "source ref uncertainty=1 sensitivity=1 dof={dof}"
  "reading {reading}\ntolerance -5 5\nguard-band {multiple}\n{source}\n{lines}"
}

// This is the least correlation that three sources can all share.
pub const on_the_edge = """
  reading 5
  tolerance -5 5
  guard-band 1
  factor 2
  source a uncertainty=0.2 sensitivity=1 dof=inf
  source b uncertainty=0.2 sensitivity=1 dof=inf
  source c uncertainty=0.2 sensitivity=1 dof=inf
  correlation a b -0.5
  correlation a c -0.5
  correlation b c -0.5

  """

pub const meter = """
  # A meter's DC volts, against a calibrator.
  guard-band 1
  source calibrator  uncertainty=1.5e-6  relative=4e-6  sensitivity=1  dof=inf
  source resolution  uncertainty=0.29e-6                sensitivity=1  dof=inf
  source repeat      uncertainty=1.2e-6                 sensitivity=1  dof=9

  point zero  nominal=0    reading=0.000001    tolerance=5e-6   relative=35e-6
  point 1V    nominal=1    reading=1.000012    tolerance=5e-6   relative=35e-6
  point 10V   nominal=10   reading=10.00021    tolerance=50e-6  relative=35e-6
  point -10V  nominal=-10  reading=-10.00018   tolerance=50e-6  relative=35e-6
  at 10V resolution uncertainty=2.9e-6
  at 10V repeat uncertainty=40e-6 dof=4
  at -10V resolution uncertainty=2.9e-6
  at -10V calibrator uncertainty=3e-6

  coverage 4 2.87
  coverage 10 2.28
  coverage 50 2.05
  coverage inf 2

  """

pub const good_and_noisy = """
  guard-band 1
  factor 2.1
  coverage 4 2.87
  coverage 20 2.13
  coverage inf 2
  at noisy repeat uncertainty=3 dof=2
  source standard uncertainty=0.3 sensitivity=1 dof=inf
  source repeat uncertainty=0.4 sensitivity=1 dof=9
  point good nominal=100 reading=100.5 tolerance=2
  point noisy nominal=300 reading=300 tolerance=20

  """

pub const divided_meter = """
  guard-band 1
  factor 2
  source calibrator uncertainty=3e-6 relative=8e-6 divisor=2.13 sensitivity=1 dof=inf
  source resolution uncertainty=0.5e-6 divisor=1.732 sensitivity=1 dof=inf
  source repeat uncertainty=1.2e-6 sensitivity=1 dof=9
  point 1V nominal=1 reading=1.000012 tolerance=5e-6 relative=35e-6
  point 10V nominal=10 reading=10.00021 tolerance=50e-6 relative=35e-6
  point -10V nominal=-10 reading=-10.00035 tolerance=50e-6 relative=35e-6
  at 10V calibrator divisor=2
  at 10V resolution uncertainty=5e-6
  at 10V repeat uncertainty=90e-6 divisor=2.236 dof=4
  at -10V resolution uncertainty=5e-6

  """

pub const certificate = """
  reading 100.9
  tolerance 98 102
  guard-band 1
  source certificate uncertainty=0.8 divisor=2.13 sensitivity=1 dof=20
  source drift divisor=2 uncertainty=0.50 sensitivity=-0.4 dof=inf
  source repeat uncertainty=0.120 sensitivity=1 dof=9
  coverage 4 2.87
  coverage 10 2.28
  coverage 50 2.05
  coverage inf 2

  """

pub const probe_and_bath = """
  reading 20.31
  tolerance 19.5 20.5
  guard-band 1
  factor 2
  source probe uncertainty=0.1 divisor=1.732 sensitivity=1 dof=inf
  source bath uncertainty=0.12 divisor=2 sensitivity=1 dof=30
  correlation probe bath 0.5

  """
