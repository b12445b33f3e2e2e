# A short maneuver, with a loss of signal and a switch to a finer dictionary.
dictionary coarse
  channel shoulder scale=0.01 offset=-180 unit=deg
  channel elbow scale=0.01 offset=-180 unit=deg
  channel brake 0=released 1=engaged

dictionary fine
  channel shoulder scale=0.001 unit=deg
  channel grip 0=open 1=closing 2=captured

2027-01-07T10:00:00Z refresh coarse shoulder=19200 elbow=13500 brake=1
2027-01-07T10:00:02Z change brake=0
2027-01-07T10:00:04Z change shoulder=19250 elbow=13475
2027-01-07T10:00:07Z loss
2027-01-07T10:00:12Z change shoulder=19410
2027-01-07T10:00:18Z refresh coarse shoulder=19410 elbow=13300 brake=0
2027-01-07T10:00:22Z switch fine
2027-01-07T10:00:24Z change shoulder=14125
2027-01-07T10:00:30Z change grip=2
