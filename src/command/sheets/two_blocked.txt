Opener -> Second, 8 counts

Player  Section  From       To         Stride  Notes
Ann     flute    (2, 0)     (2, 0)      0.000  pinned
Bob     tuba     (0, 0)     (4, 0)      0.574  bent via (2, -1.125)
Cy      flute    (2.5, 10)  (2.5, 10)   0.000  pinned
Dee     drum     (0, 10)    (5, 10)     0.625

                          Nearest free spot  Matched  After 0 exchanges  After 1 bend
Longest stride                        0.625    0.625              0.625         0.625
  flute (limit 0.900)                 0.000    0.000              0.000         0.000
  tuba (limit 0.650)                  0.500    0.500              0.500         0.574
  drum (limit 0.625)                  0.625    0.625              0.625         0.625
Players over their limit                  0        0                  0             0
Near collisions                           2        2                  2             1

Still passing closer than 0.750:
  Cy and Dee, 0.000 apart at count 4
