Opener -> Second, 8 counts

Player  Section  From    To      Stride  Notes
Ann     flute    (4, 1)  (3, 5)   0.516  exchanged
Bob     flute    (0, 1)  (0, 3)   0.708  pinned, via (2, 1)
Cy      flute    (1, 5)  (0, 0)   0.638  exchanged

                          Nearest free spot  Matched  After 1 exchange
Longest stride                        0.708    0.708             0.708
  flute (limit 0.900)                 0.708    0.708             0.708
Players over their limit                  0        0                 0
Near collisions                           1        1                 0

Nobody passes closer than 0.750.
