Opener -> Second, 8 counts

Player  Section  From     To           Stride  Notes
Ann     flute    (0, 0)   (3, 0)        0.625  pinned, via (1.5, -2), OVER THE LIMIT of 0.500
Bob     flute    (0, 4)   (3, 4)        0.375
Cy      tuba     (0, 10)  (4.001, 10)   0.501  OVER THE LIMIT of 0.500

                          Nearest free spot  Matched  After 0 exchanges
Longest stride                        0.625    0.625              0.625
  flute (limit 0.500)                 0.625    0.625              0.625
  tuba (limit 0.500)                  0.501    0.501              0.501
Players over their limit                  2        2                  2
Near collisions                           0        0                  0

Nobody passes closer than 0.750.
