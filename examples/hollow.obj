# A cube.
v 0 0 0
v 6 0 0
v 0 6 0
v 6 6 0
v 0 0 6
v 6 0 6
v 0 6 6
v 6 6 6
f 1 5 7
f 1 7 3
f 2 4 8
f 2 8 6
f 1 2 6
f 1 6 5
f 3 7 8
f 3 8 4
f 1 3 4
f 1 4 2
f 5 6 8
f 5 8 7

# A tetrahedron inside it, which faces the wrong way for a cavity.
v 1 1 1
v 3 1 1
v 1 3 1
v 1 1 3
f 9 11 10
f 9 10 12
f 10 11 12
f 11 9 12
