Opener -> Second, 8 counts

Player  Section  From    To      Stride  Notes
Ann     flute    (0, 2)  (4, 2)   0.500
Bob     tuba     (2, 0)  (2, 4)   0.500

                          Nearest free spot  Matched  After 0 exchanges  After 0 bends
Longest stride                        0.500    0.500              0.500          0.500
  flute (limit 0.600)                 0.500    0.500              0.500          0.500
  tuba (limit 0.600)                  0.500    0.500              0.500          0.500
Players over their limit                  0        0                  0              0
Near collisions                           1        1                  1              1

Still passing closer than 0.750:
  Ann and Bob, 0.000 apart at count 4
