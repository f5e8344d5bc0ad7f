solid x
facet normal 0 0 0
outer loop
vertex 1.5 0 0
vertex 1.4999999 0 0
vertex 0 0 0.4
endloop
endfacet
facet normal 0 0 0
outer loop
vertex 0 0 0
vertex 0 2.5 0
vertex 1.5 0 0
endloop
endfacet
facet normal 0 0 0
outer loop
vertex 0 0 0
vertex 1.5 0 0
vertex 0 0 0.4
endloop
endfacet
facet normal 0 0 0
outer loop
vertex 1.4999999 0 0
vertex 1.530808e-16 2.5 0
vertex 0 0 0.4
endloop
endfacet
facet normal 0 0 0
outer loop
vertex 0 0 0
vertex 0 2.5 0
vertex 0 0 0.4
endloop
endfacet
endsolid x
