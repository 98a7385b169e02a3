Opener -> Shift, 4 counts

Player  Section  From    To      Stride  Notes
Ann     trumpet  (4, 0)  (6, 1)   0.560
Bob     trumpet  (2, 0)  (4, 1)   0.560
Cy      trumpet  (0, 0)  (2, 1)   0.560

                          Nearest free spot  Matched  After 0 exchanges
Longest stride                        1.521    0.560              0.560
  trumpet (limit 0.900)               1.521    0.560              0.560
Players over their limit                  1        0                  0
Near collisions                           2        0                  0

Nobody passes closer than 0.750.
