Opener -> Second, 8 counts

Player  Section  From       To         Stride  Notes
Ann     flute    (0, 0)     (0, 0.5)    0.791  pinned, via (3, 1)
Bob     tuba     (1.5, 1)   (1.5, 1)    0.000  pinned
Cy      drum     (1.5, -2)  (1.5, -2)   0.000
Dee     drum     (0, -2.5)  (0, -2.5)   0.500  pinned, via (2, -2.5)

                          Nearest free spot  Matched  After 0 exchanges  After 0 bends
Longest stride                        0.791    0.791              0.791          0.791
  flute (limit 0.900)                 0.791    0.791              0.791          0.791
  tuba (limit 0.650)                  0.000    0.000              0.000          0.000
  drum (limit 0.625)                  0.500    0.500              0.500          0.500
Players over their limit                  0        0                  0              0
Near collisions                           2        2                  2              2

Still passing closer than 0.750:
  Ann and Bob, 0.246 apart at count 5.9
  Cy and Dee, 0.500 apart at count 3
