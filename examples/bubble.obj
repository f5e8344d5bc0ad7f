v 0 0 0
v 6 0 0
v 0 6 0
v 0 0 6
v 1 1 1
v 1.02 1 1
v 1 1.02 1
v 1 1 1.02
f 1 3 2
f 1 2 4
f 2 3 4
f 1 4 3
f 5 7 6
f 5 6 8
f 6 7 8
f 5 8 7
