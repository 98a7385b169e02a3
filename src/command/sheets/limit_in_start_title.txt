Opener limit 0.5 -> Second, 8 counts

Player    Section  From    To      Stride  Notes
Flute #1  flute    (0, 0)  (6, 0)   0.750  pinned
Bob Lee   tuba     (0, 4)  (5, 4)   0.625

                          Nearest free spot  Matched  After 0 exchanges
Longest stride                        0.750    0.750              0.750
  flute (limit 0.900)                 0.750    0.750              0.750
  tuba (limit 0.650)                  0.625    0.625              0.625
Players over their limit                  0        0                  0
Near collisions                           0        0                  0

Nobody passes closer than 0.750.
