a 1 200
a 2 408
a 3 56
a 4 24
a 5 56
a 6 200
a 7 248
a 8 24
f 1
f 3
f 5
f 7
a 9 88
a 10 120
a 11 24
a 12 120
a 13 88
