Opener -> Second, 8 counts

Player  Section  From    To      Stride  Notes
Ann     flute    (2, 0)  (1, 0)   0.125  exchanged
Bob     flute    (2, 2)  (0, 0)   0.588  exchanged, bent via (1, 2.125)
Cy      tuba     (3, 1)  (1, 1)   0.313  pinned, bent via (2, 1.75)
Dee     tuba     (0, 2)  (3, 0)   0.451

                          Nearest free spot  Matched  After 1 exchange  After 2 bends
Longest stride                        0.451    0.451             0.451          0.588
  flute (limit 0.900)                 0.354    0.280             0.354          0.588
  tuba (limit 0.650)                  0.451    0.451             0.451          0.451
Players over their limit                  0        0                 0              0
Near collisions                           2        3                 2              0

Nobody passes closer than 0.750.
