Opener -> Second, 8 counts

Player  Section  From    To      Stride  Notes
Ann     flute    (1, 2)  (3, 0)   0.354  exchanged
Bob     flute    (4, 3)  (0, 4)   0.516  exchanged
Cy      tuba     (4, 2)  (0, 2)   0.500

                          Nearest free spot  Matched  After 1 exchange
Longest stride                        0.500    0.500             0.516
  flute (limit 0.600)                 0.396    0.396             0.516
  tuba (limit 0.600)                  0.500    0.500             0.500
Players over their limit                  0        0                 0
Near collisions                           1        1                 0

Nobody passes closer than 0.750.
