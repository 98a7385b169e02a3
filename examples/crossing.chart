clearance 0.75
section flute 0.9
section tuba 0.65
start Opener
flute 0 2 Ann
tuba 2 0 Bob
march 8 to Second
flute 4 2
tuba 2 4
