Opener -> Second, 7 counts

Player  Section  From    To      Stride  Notes
Ann     flute    (0, 0)  (4, 0)   0.572  pinned
Bob     tuba     (4, 0)  (0, 0)   0.715  pinned, via (2, -1.5), OVER THE LIMIT of 0.650

                          Nearest free spot  Matched  After 0 exchanges
Longest stride                        0.715    0.715              0.715
  flute (limit 0.900)                 0.572    0.572              0.572
  tuba (limit 0.650)                  0.715    0.715              0.715
Players over their limit                  1        1                  1
Near collisions                           0        0                  0

Nobody passes closer than 0.750.


Second -> Closer, 8 counts

Player  Section  From    To      Stride  Notes
Ann     flute    (4, 0)  (0, 0)   0.500
Bob     tuba     (0, 0)  (0, 2)   0.250

                          Nearest free spot  Matched  After 0 exchanges
Longest stride                        0.500    0.500              0.500
  flute (limit 0.900)                 0.500    0.500              0.500
  tuba (limit 0.650)                  0.250    0.250              0.250
Players over their limit                  0        0                  0
Near collisions                           0        0                  0

Nobody passes closer than 0.750.
