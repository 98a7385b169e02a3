Facing -> Crossed, 4 counts

Player  Section  From        To          Stride  Notes
Ann     flute    (0, 0)      (4, 0)       1.000  pinned, OVER THE LIMIT of 0.500
Bob     flute    (4, -0.25)  (2, -0.25)   0.500

                          Nearest free spot  Matched  After 0 exchanges
Longest stride                        1.000    1.000              1.000
  flute (limit 0.500)                 1.000    1.000              1.000
Players over their limit                  1        1                  1
Near collisions                           1        1                  1

Still passing closer than 1.000:
  Ann and Bob, 0.250 apart at count 2.7


Crossed -> Halt, 1 count

Player  Section  From        To          Stride  Notes
Ann     flute    (4, 0)      (4, 0)       0.000
Bob     flute    (2, -0.25)  (2, -0.25)   0.000

                          Nearest free spot  Matched  After 0 exchanges
Longest stride                        0.000    0.000              0.000
  flute (limit 0.500)                 0.000    0.000              0.000
Players over their limit                  0        0                  0
Near collisions                           0        0                  0

Nobody passes closer than 1.000.
