Opener -> Second, 8 counts

Player  Section  From    To       Stride  Notes
Ann     flute    (0, 0)  (4, -3)   0.625
Bob     flute    (0, 2)  (4, 5)    0.625

                          Nearest free spot  Matched  After 0 exchanges
Longest stride                        0.625    0.625              0.625
  flute (limit 0.900)                 0.625    0.625              0.625
Players over their limit                  0        0                  0
Near collisions                           0        0                  0

Nobody passes closer than 0.750.


Second -> Closer, 8 counts

Player  Section  From     To      Stride  Notes
Ann     flute    (4, -3)  (6, 5)   1.031  pinned, OVER THE LIMIT of 0.900
Bob     flute    (4, 5)   (8, 0)   0.801

                          Nearest free spot  Matched  After 0 exchanges
Longest stride                        1.031    1.031              1.031
  flute (limit 0.900)                 1.031    1.031              1.031
Players over their limit                  1        1                  1
Near collisions                           0        0                  0

Nobody passes closer than 0.750.
