Opener -> Second, 8 counts

Player  Section  From    To      Stride  Notes
Ann     flute    (1, 2)  (0, 4)   0.280
Bob     flute    (4, 3)  (3, 0)   0.396
Cy      tuba     (4, 2)  (0, 2)   0.500

                          Nearest free spot  Matched  After 0 exchanges
Longest stride                        0.500    0.500              0.500
  flute (limit 0.500)                 0.396    0.396              0.396
  tuba (limit 0.500)                  0.500    0.500              0.500
Players over their limit                  0        0                  0
Near collisions                           1        1                  1

Still passing closer than 0.750:
  Bob and Cy, 0.707 apart at count 1.3
