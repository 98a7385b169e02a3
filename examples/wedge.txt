Line -> Wedge, 8 counts

Player  Section  From     To      Stride  Notes
Ann     trumpet  (6, 0)   (7, 5)   0.638  exchanged
Bob     trumpet  (4, 0)   (9, 3)   0.729  exchanged
Cy      trumpet  (2, 0)   (5, 5)   0.729
Dee     trumpet  (0, 0)   (3, 3)   0.531
Eve     tuba     (4, 2)   (6, 3)   0.280  pinned
Finn    tuba     (4, -2)  (6, 1)   0.451

                          Nearest free spot  Matched  After 1 exchange
Longest stride                        1.186    0.729             0.729
  trumpet (limit 0.900)               1.186    0.729             0.729
  tuba (limit 0.650)                  0.451    0.451             0.451
Players over their limit                  1        0                 0
Near collisions                           4        1                 0

Nobody passes closer than 0.750.
