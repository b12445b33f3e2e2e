# Pass 2 of 2, to be joined as README.md shows.
dictionary coarse
  channel shoulder scale=0.01 offset=-180 unit=deg
  channel brake 0=released 1=engaged

2027-01-07T11:30:00Z refresh coarse shoulder=19300 brake=0
2027-01-07T11:30:10Z change shoulder=19350
