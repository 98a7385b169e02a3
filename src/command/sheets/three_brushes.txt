Opener -> Second, 8 counts

Player  Section  From    To      Stride  Notes
Ann     flute    (1, 2)  (1, 0)   0.250
Bob     flute    (1, 1)  (3, 1)   0.250
Cy      tuba     (0, 1)  (3, 0)   0.396

                          Nearest free spot  Matched  After 0 exchanges
Longest stride                        0.396    0.396              0.396
  flute (limit 0.900)                 0.250    0.250              0.250
  tuba (limit 0.650)                  0.396    0.396              0.396
Players over their limit                  0        0                  0
Near collisions                           3        3                  3

Still passing closer than 0.750:
  Ann and Bob, 0.707 apart at count 2
  Ann and Cy, 0.632 apart at count 3.2
  Bob and Cy, 0.707 apart at count 4
