Opener -> Second, 8 counts

Player  Section  From    To        Stride  Notes
Ann     flute    (0, 4)  (6.8, 4)   0.850  OVER THE LIMIT of 0.800
Bob     tuba     (2, 0)  (8, 0)     0.750  OVER THE LIMIT of 0.650
Cy      flute    (0, 8)  (6.4, 8)   0.800

                          Nearest free spot  Matched  After 0 exchanges
Longest stride                        0.850    0.850              0.850
  flute (limit 0.800)                 0.850    0.850              0.850
  tuba (limit 0.650)                  0.750    0.750              0.750
Players over their limit                  2        2                  2
Near collisions                           0        0                  0

Nobody passes closer than 0.750.
