Opener -> Second, 8 counts

Player  Section  From    To      Stride  Notes
Ann     flute    (0, 0)  (6, 0)   0.750
Bob     tuba     (0, 4)  (5, 4)   0.625

                          Nearest free spot  Matched  After 0 exchanges
Longest stride                        0.750    0.750              0.750
  flute (limit 0.900)                 0.750    0.750              0.750
  tuba (limit 0.650)                  0.625    0.625              0.625
Players over their limit                  0        0                  0
Near collisions                           0        0                  0

Nobody passes closer than 0.750.


Second -> Third, 8 counts

Player  Section  From    To       Stride  Notes
Ann     flute    (6, 0)  (10, 0)   0.500
Bob     tuba     (5, 4)  (8, 4)    0.375

                          Nearest free spot  Matched  After 0 exchanges
Longest stride                        0.500    0.500              0.500
  flute (limit 0.500)                 0.500    0.500              0.500
  tuba (limit 0.500)                  0.375    0.375              0.375
Players over their limit                  0        0                  0
Near collisions                           0        0                  0

Nobody passes closer than 0.750.


Third -> Closer, 8 counts

Player  Section  From     To       Stride  Notes
Ann     flute    (10, 0)  (16, 0)   0.750
Bob     tuba     (8, 4)   (13, 4)   0.625

                          Nearest free spot  Matched  After 0 exchanges
Longest stride                        0.750    0.750              0.750
  flute (limit 0.900)                 0.750    0.750              0.750
  tuba (limit 0.650)                  0.625    0.625              0.625
Players over their limit                  0        0                  0
Near collisions                           0        0                  0

Nobody passes closer than 0.750.
