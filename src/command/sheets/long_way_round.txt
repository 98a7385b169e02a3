Opener -> Second, 8 counts

Player  Section  From    To      Stride  Notes
Ann     flute    (2, 7)  (6, 6)   0.516  exchanged
Bob     flute    (7, 6)  (5, 2)   0.560  exchanged
Cy      flute    (1, 2)  (3, 4)   0.354  exchanged
Dee     flute    (1, 1)  (4, 2)   0.396

                          Nearest free spot  Matched  After 2 exchanges
Longest stride                        0.516    0.500              0.560
  flute (limit 1.000)                 0.516    0.500              0.560
Players over their limit                  0        0                  0
Near collisions                           1        1                  0

Nobody passes closer than 1.000.
