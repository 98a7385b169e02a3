Opener -> The Limit, 8 counts

Player  Section  From    To      Stride  Notes
Ann     flute    (0, 0)  (6, 0)   0.750  OVER THE LIMIT of 0.500

                          Nearest free spot  Matched  After 0 exchanges
Longest stride                        0.750    0.750              0.750
  flute (limit 0.500)                 0.750    0.750              0.750
Players over their limit                  1        1                  1
Near collisions                           0        0                  0

Nobody passes closer than 0.750.


The Limit -> Limit 55 Ahead, 8 counts

Player  Section  From    To       Stride  Notes
Ann     flute    (6, 0)  (11, 0)   0.625  OVER THE LIMIT of 0.600

                          Nearest free spot  Matched  After 0 exchanges
Longest stride                        0.625    0.625              0.625
  flute (limit 0.600)                 0.625    0.625              0.625
Players over their limit                  1        1                  1
Near collisions                           0        0                  0

Nobody passes closer than 0.750.
