Opener -> Second, 8 counts

Player  Section  From    To      Stride  Notes
Ann     tuba     (0, 2)  (4, 2)   0.500
Bob     flute    (2, 0)  (2, 4)   0.657  bent via (0.875, 1.625)

                          Nearest free spot  Matched  After 0 exchanges  After 1 bend
Longest stride                        0.500    0.500              0.500         0.657
  tuba (limit 0.650)                  0.500    0.500              0.500         0.500
  flute (limit 0.800)                 0.500    0.500              0.500         0.657
Players over their limit                  0        0                  0             0
Near collisions                           1        1                  1             0

Nobody passes closer than 0.750.
