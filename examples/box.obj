v 0 0 0
v 2 0 0
v 2 3 0
v 0 3 0
v 0 0 4
v 2 0 4
v 2 3 4
v 0 3 4
f 1 4 3 2
f 5 8 7 6
f 1 2 6 5
f 2 3 7 6
f 3 4 8 7
f 4 1 5 8
