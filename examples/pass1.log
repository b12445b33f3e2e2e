# Pass 1 of 2, to be joined as README.md shows.
dictionary coarse
  channel shoulder scale=0.01 offset=-180 unit=deg
  channel brake 0=released 1=engaged

2027-01-07T10:00:00Z refresh coarse shoulder=19200 brake=0
2027-01-07T10:00:10Z change shoulder=19250
