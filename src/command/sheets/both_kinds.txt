Opener -> Second, 8 counts

Player  Section  From     To       Stride  Notes
Ann     flute    (0, 2)   (4, 2)    0.657  bent via (1.625, 0.875)
Bob     tuba     (2, 0)   (2, 4)    0.500
Cy      flute    (10, 0)  (10, 4)   0.625  pinned, via (11.5, 2)

                          Nearest free spot  Matched  After 0 exchanges  After 1 bend
Longest stride                        0.625    0.625              0.625         0.657
  flute (limit 0.900)                 0.625    0.625              0.625         0.657
  tuba (limit 0.650)                  0.500    0.500              0.500         0.500
Players over their limit                  0        0                  0             0
Near collisions                           1        1                  1             0

Nobody passes closer than 0.750.


Second -> Closer, 8 counts

Player  Section  From     To       Stride  Notes
Ann     flute    (4, 2)   (4, 6)    0.500
Bob     tuba     (2, 4)   (2, 8)    0.500
Cy      flute    (10, 4)  (10, 8)   0.500

                          Nearest free spot  Matched  After 0 exchanges  After 0 bends
Longest stride                        0.500    0.500              0.500          0.500
  flute (limit 0.900)                 0.500    0.500              0.500          0.500
  tuba (limit 0.650)                  0.500    0.500              0.500          0.500
Players over their limit                  0        0                  0              0
Near collisions                           0        0                  0              0

Nobody passes closer than 0.750.
