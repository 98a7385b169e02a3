Opener -> Second, 12 counts

Player  Section  From      To        Stride  Notes
Ann     flute    (0, 0)    (4, 0)     0.334
Bob     tuba     (0.7, 0)  (0.7, 0)   0.000

                          Nearest free spot  Matched  After 0 exchanges  After 0 bends
Longest stride                        0.334    0.334              0.334          0.334
  flute (limit 0.900)                 0.334    0.334              0.334          0.334
  tuba (limit 0.650)                  0.000    0.000              0.000          0.000
Players over their limit                  0        0                  0              0
Near collisions                           1        1                  1              1

Still passing closer than 0.750:
  Ann and Bob, 0.000 apart at count 2.1, standing too close in Opener
