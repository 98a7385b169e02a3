# Lengths are in yards. A standard 8-to-5 stride is 0.625.
clearance 0.75
section trumpet 0.9
section tuba 0.65

start Line
trumpet 6 0 Ann
trumpet 4 0 Bob
trumpet 2 0 Cy
trumpet 0 0 Dee
tuba 4 2 Eve
tuba 4 -2 Finn

march 8 to Wedge
trumpet 3 3
trumpet 5 5
trumpet 7 5
trumpet 9 3
tuba 6 3 Eve
tuba 6 1
