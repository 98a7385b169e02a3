Opener -> Second, 8 counts

Player  Section  From        To           Stride  Notes
Ann     flute    (0, 0)      (1, 1)        0.177  exchanged
Bob     flute    (0.7, 0)    (1.7, 1)      0.177
Cy      flute    (0, 3)      (-1, -2)      0.638  exchanged
Dee     tuba     (10, 0)     (10, 3)       0.375
Eve     tuba     (10.75, 0)  (10.749, 3)   0.376

                          Nearest free spot  Matched  After 1 exchange
Longest stride                        0.638    0.376             0.638
  flute (limit 0.900)                 0.638    0.280             0.638
  tuba (limit 0.650)                  0.376    0.376             0.376
Players over their limit                  0        0                 0
Near collisions                           2        3                 2

Still passing closer than 0.750:
  Ann and Bob, 0.700 apart at count 0, standing too close in Opener and Second
  Dee and Eve, 0.749 apart at count 8, standing too close in Second
