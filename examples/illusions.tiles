# Three illusions. README.md describes this format.
tile-size 4 4
grid 16 6

color . 000000
color # ffffff
color - 808080
color b 2038e0
color y d8d800
color r e03060

# Bricks with a line of mortar, at each of eight offsets.
tile w0
----
####
####
####
tile w1
----
###.
###.
###.
tile w2
----
##..
##..
##..
tile w3
----
#...
#...
#...
tile w4
----
....
....
....
tile w5
----
...#
...#
...#
tile w6
----
..##
..##
..##
tile w7
----
.###
.###
.###

# Ramps of black, blue, white and yellow, which seem to drift the way that they run.
tile e0
.b#y
.b#y
.b#y
----
tile e1
b#y.
b#y.
b#y.
----
tile e2
#y.b
#y.b
#y.b
----
tile e3
y.b#
y.b#
y.b#
----
tile o0
.y#b
.y#b
.y#b
----
tile o1
y#b.
y#b.
y#b.
----
tile o2
#b.y
#b.y
#b.y
----
tile o3
b.y#
b.y#
b.y#
----

# Diagonal stripes, which seem to rise inside a narrow window.
tile s0
rrrr
rrr#
rr##
r###
tile s1
rrr#
rr##
r###
####
tile s2
rr##
r###
####
###r
tile s3
r###
####
###r
##rr
tile s4
####
###r
##rr
#rrr
tile s5
###r
##rr
#rrr
rrrr
tile s6
##rr
#rrr
rrrr
rrr#
tile s7
#rrr
rrrr
rrr#
rr##
tile --
----
----
----
----

# The café wall. The rows stay level, but seem to tilt as they slide.
frame 10
w0 w4 w0 w4 w0 w4 w0 w4 w0 w4 w0 w4 w0 w4 w0 w4
w0 w4 w0 w4 w0 w4 w0 w4 w0 w4 w0 w4 w0 w4 w0 w4
w0 w4 w0 w4 w0 w4 w0 w4 w0 w4 w0 w4 w0 w4 w0 w4
w0 w4 w0 w4 w0 w4 w0 w4 w0 w4 w0 w4 w0 w4 w0 w4
w0 w4 w0 w4 w0 w4 w0 w4 w0 w4 w0 w4 w0 w4 w0 w4
w0 w4 w0 w4 w0 w4 w0 w4 w0 w4 w0 w4 w0 w4 w0 w4
frame 2
w0 w4 w0 w4 w0 w4 w0 w4 w0 w4 w0 w4 w0 w4 w0 w4
w1 w5 w1 w5 w1 w5 w1 w5 w1 w5 w1 w5 w1 w5 w1 w5
w0 w4 w0 w4 w0 w4 w0 w4 w0 w4 w0 w4 w0 w4 w0 w4
w1 w5 w1 w5 w1 w5 w1 w5 w1 w5 w1 w5 w1 w5 w1 w5
w0 w4 w0 w4 w0 w4 w0 w4 w0 w4 w0 w4 w0 w4 w0 w4
w1 w5 w1 w5 w1 w5 w1 w5 w1 w5 w1 w5 w1 w5 w1 w5
frame 30
w0 w4 w0 w4 w0 w4 w0 w4 w0 w4 w0 w4 w0 w4 w0 w4
w2 w6 w2 w6 w2 w6 w2 w6 w2 w6 w2 w6 w2 w6 w2 w6
w0 w4 w0 w4 w0 w4 w0 w4 w0 w4 w0 w4 w0 w4 w0 w4
w2 w6 w2 w6 w2 w6 w2 w6 w2 w6 w2 w6 w2 w6 w2 w6
w0 w4 w0 w4 w0 w4 w0 w4 w0 w4 w0 w4 w0 w4 w0 w4
w2 w6 w2 w6 w2 w6 w2 w6 w2 w6 w2 w6 w2 w6 w2 w6
frame 2
w0 w4 w0 w4 w0 w4 w0 w4 w0 w4 w0 w4 w0 w4 w0 w4
w3 w7 w3 w7 w3 w7 w3 w7 w3 w7 w3 w7 w3 w7 w3 w7
w0 w4 w0 w4 w0 w4 w0 w4 w0 w4 w0 w4 w0 w4 w0 w4
w3 w7 w3 w7 w3 w7 w3 w7 w3 w7 w3 w7 w3 w7 w3 w7
w0 w4 w0 w4 w0 w4 w0 w4 w0 w4 w0 w4 w0 w4 w0 w4
w3 w7 w3 w7 w3 w7 w3 w7 w3 w7 w3 w7 w3 w7 w3 w7
frame 10
w0 w4 w0 w4 w0 w4 w0 w4 w0 w4 w0 w4 w0 w4 w0 w4
w4 w0 w4 w0 w4 w0 w4 w0 w4 w0 w4 w0 w4 w0 w4 w0
w0 w4 w0 w4 w0 w4 w0 w4 w0 w4 w0 w4 w0 w4 w0 w4
w4 w0 w4 w0 w4 w0 w4 w0 w4 w0 w4 w0 w4 w0 w4 w0
w0 w4 w0 w4 w0 w4 w0 w4 w0 w4 w0 w4 w0 w4 w0 w4
w4 w0 w4 w0 w4 w0 w4 w0 w4 w0 w4 w0 w4 w0 w4 w0
frame 2
w0 w4 w0 w4 w0 w4 w0 w4 w0 w4 w0 w4 w0 w4 w0 w4
w5 w1 w5 w1 w5 w1 w5 w1 w5 w1 w5 w1 w5 w1 w5 w1
w0 w4 w0 w4 w0 w4 w0 w4 w0 w4 w0 w4 w0 w4 w0 w4
w5 w1 w5 w1 w5 w1 w5 w1 w5 w1 w5 w1 w5 w1 w5 w1
w0 w4 w0 w4 w0 w4 w0 w4 w0 w4 w0 w4 w0 w4 w0 w4
w5 w1 w5 w1 w5 w1 w5 w1 w5 w1 w5 w1 w5 w1 w5 w1
frame 30
w0 w4 w0 w4 w0 w4 w0 w4 w0 w4 w0 w4 w0 w4 w0 w4
w6 w2 w6 w2 w6 w2 w6 w2 w6 w2 w6 w2 w6 w2 w6 w2
w0 w4 w0 w4 w0 w4 w0 w4 w0 w4 w0 w4 w0 w4 w0 w4
w6 w2 w6 w2 w6 w2 w6 w2 w6 w2 w6 w2 w6 w2 w6 w2
w0 w4 w0 w4 w0 w4 w0 w4 w0 w4 w0 w4 w0 w4 w0 w4
w6 w2 w6 w2 w6 w2 w6 w2 w6 w2 w6 w2 w6 w2 w6 w2
frame 2
w0 w4 w0 w4 w0 w4 w0 w4 w0 w4 w0 w4 w0 w4 w0 w4
w7 w3 w7 w3 w7 w3 w7 w3 w7 w3 w7 w3 w7 w3 w7 w3
w0 w4 w0 w4 w0 w4 w0 w4 w0 w4 w0 w4 w0 w4 w0 w4
w7 w3 w7 w3 w7 w3 w7 w3 w7 w3 w7 w3 w7 w3 w7 w3
w0 w4 w0 w4 w0 w4 w0 w4 w0 w4 w0 w4 w0 w4 w0 w4
w7 w3 w7 w3 w7 w3 w7 w3 w7 w3 w7 w3 w7 w3 w7 w3

# Peripheral drift. The first frame stands still, and the link fetches what follows.
frame 40
e0 e0 e0 e0 e0 e0 e0 e0 e0 e0 e0 e0 e0 e0 e0 e0
o0 o0 o0 o0 o0 o0 o0 o0 o0 o0 o0 o0 o0 o0 o0 o0
e0 e0 e0 e0 e0 e0 e0 e0 e0 e0 e0 e0 e0 e0 e0 e0
o0 o0 o0 o0 o0 o0 o0 o0 o0 o0 o0 o0 o0 o0 o0 o0
e0 e0 e0 e0 e0 e0 e0 e0 e0 e0 e0 e0 e0 e0 e0 e0
o0 o0 o0 o0 o0 o0 o0 o0 o0 o0 o0 o0 o0 o0 o0 o0
frame
e1 e1 e1 e1 e1 e1 e1 e1 e1 e1 e1 e1 e1 e1 e1 e1
o1 o1 o1 o1 o1 o1 o1 o1 o1 o1 o1 o1 o1 o1 o1 o1
e1 e1 e1 e1 e1 e1 e1 e1 e1 e1 e1 e1 e1 e1 e1 e1
o1 o1 o1 o1 o1 o1 o1 o1 o1 o1 o1 o1 o1 o1 o1 o1
e1 e1 e1 e1 e1 e1 e1 e1 e1 e1 e1 e1 e1 e1 e1 e1
o1 o1 o1 o1 o1 o1 o1 o1 o1 o1 o1 o1 o1 o1 o1 o1
frame
e2 e2 e2 e2 e2 e2 e2 e2 e2 e2 e2 e2 e2 e2 e2 e2
o2 o2 o2 o2 o2 o2 o2 o2 o2 o2 o2 o2 o2 o2 o2 o2
e2 e2 e2 e2 e2 e2 e2 e2 e2 e2 e2 e2 e2 e2 e2 e2
o2 o2 o2 o2 o2 o2 o2 o2 o2 o2 o2 o2 o2 o2 o2 o2
e2 e2 e2 e2 e2 e2 e2 e2 e2 e2 e2 e2 e2 e2 e2 e2
o2 o2 o2 o2 o2 o2 o2 o2 o2 o2 o2 o2 o2 o2 o2 o2
frame
e3 e3 e3 e3 e3 e3 e3 e3 e3 e3 e3 e3 e3 e3 e3 e3
o3 o3 o3 o3 o3 o3 o3 o3 o3 o3 o3 o3 o3 o3 o3 o3
e3 e3 e3 e3 e3 e3 e3 e3 e3 e3 e3 e3 e3 e3 e3 e3
o3 o3 o3 o3 o3 o3 o3 o3 o3 o3 o3 o3 o3 o3 o3 o3
e3 e3 e3 e3 e3 e3 e3 e3 e3 e3 e3 e3 e3 e3 e3 e3
o3 o3 o3 o3 o3 o3 o3 o3 o3 o3 o3 o3 o3 o3 o3 o3
frame
e0 e0 e0 e0 e0 e0 e0 e0 e0 e0 e0 e0 e0 e0 e0 e0
o0 o0 o0 o0 o0 o0 o0 o0 o0 o0 o0 o0 o0 o0 o0 o0
e0 e0 e0 e0 e0 e0 e0 e0 e0 e0 e0 e0 e0 e0 e0 e0
o0 o0 o0 o0 o0 o0 o0 o0 o0 o0 o0 o0 o0 o0 o0 o0
e0 e0 e0 e0 e0 e0 e0 e0 e0 e0 e0 e0 e0 e0 e0 e0
o0 o0 o0 o0 o0 o0 o0 o0 o0 o0 o0 o0 o0 o0 o0 o0
frame
e1 e1 e1 e1 e1 e1 e1 e1 e1 e1 e1 e1 e1 e1 e1 e1
o1 o1 o1 o1 o1 o1 o1 o1 o1 o1 o1 o1 o1 o1 o1 o1
e1 e1 e1 e1 e1 e1 e1 e1 e1 e1 e1 e1 e1 e1 e1 e1
o1 o1 o1 o1 o1 o1 o1 o1 o1 o1 o1 o1 o1 o1 o1 o1
e1 e1 e1 e1 e1 e1 e1 e1 e1 e1 e1 e1 e1 e1 e1 e1
o1 o1 o1 o1 o1 o1 o1 o1 o1 o1 o1 o1 o1 o1 o1 o1
frame
e2 e2 e2 e2 e2 e2 e2 e2 e2 e2 e2 e2 e2 e2 e2 e2
o2 o2 o2 o2 o2 o2 o2 o2 o2 o2 o2 o2 o2 o2 o2 o2
e2 e2 e2 e2 e2 e2 e2 e2 e2 e2 e2 e2 e2 e2 e2 e2
o2 o2 o2 o2 o2 o2 o2 o2 o2 o2 o2 o2 o2 o2 o2 o2
e2 e2 e2 e2 e2 e2 e2 e2 e2 e2 e2 e2 e2 e2 e2 e2
o2 o2 o2 o2 o2 o2 o2 o2 o2 o2 o2 o2 o2 o2 o2 o2
frame
e3 e3 e3 e3 e3 e3 e3 e3 e3 e3 e3 e3 e3 e3 e3 e3
o3 o3 o3 o3 o3 o3 o3 o3 o3 o3 o3 o3 o3 o3 o3 o3
e3 e3 e3 e3 e3 e3 e3 e3 e3 e3 e3 e3 e3 e3 e3 e3
o3 o3 o3 o3 o3 o3 o3 o3 o3 o3 o3 o3 o3 o3 o3 o3
e3 e3 e3 e3 e3 e3 e3 e3 e3 e3 e3 e3 e3 e3 e3 e3
o3 o3 o3 o3 o3 o3 o3 o3 o3 o3 o3 o3 o3 o3 o3 o3
frame
e0 e0 e0 e0 e0 e0 e0 e0 e0 e0 e0 e0 e0 e0 e0 e0
o0 o0 o0 o0 o0 o0 o0 o0 o0 o0 o0 o0 o0 o0 o0 o0
e0 e0 e0 e0 e0 e0 e0 e0 e0 e0 e0 e0 e0 e0 e0 e0
o0 o0 o0 o0 o0 o0 o0 o0 o0 o0 o0 o0 o0 o0 o0 o0
e0 e0 e0 e0 e0 e0 e0 e0 e0 e0 e0 e0 e0 e0 e0 e0
o0 o0 o0 o0 o0 o0 o0 o0 o0 o0 o0 o0 o0 o0 o0 o0

# Barber's poles. The stripes move sideways.
frame 2
-- s4 s0 -- -- s4 s0 -- -- s4 s0 -- -- s4 s0 --
-- s0 s4 -- -- s0 s4 -- -- s0 s4 -- -- s0 s4 --
-- s4 s0 -- -- s4 s0 -- -- s4 s0 -- -- s4 s0 --
-- s0 s4 -- -- s0 s4 -- -- s0 s4 -- -- s0 s4 --
-- s4 s0 -- -- s4 s0 -- -- s4 s0 -- -- s4 s0 --
-- s0 s4 -- -- s0 s4 -- -- s0 s4 -- -- s0 s4 --
frame 2
-- s5 s1 -- -- s5 s1 -- -- s5 s1 -- -- s5 s1 --
-- s1 s5 -- -- s1 s5 -- -- s1 s5 -- -- s1 s5 --
-- s5 s1 -- -- s5 s1 -- -- s5 s1 -- -- s5 s1 --
-- s1 s5 -- -- s1 s5 -- -- s1 s5 -- -- s1 s5 --
-- s5 s1 -- -- s5 s1 -- -- s5 s1 -- -- s5 s1 --
-- s1 s5 -- -- s1 s5 -- -- s1 s5 -- -- s1 s5 --
frame 2
-- s6 s2 -- -- s6 s2 -- -- s6 s2 -- -- s6 s2 --
-- s2 s6 -- -- s2 s6 -- -- s2 s6 -- -- s2 s6 --
-- s6 s2 -- -- s6 s2 -- -- s6 s2 -- -- s6 s2 --
-- s2 s6 -- -- s2 s6 -- -- s2 s6 -- -- s2 s6 --
-- s6 s2 -- -- s6 s2 -- -- s6 s2 -- -- s6 s2 --
-- s2 s6 -- -- s2 s6 -- -- s2 s6 -- -- s2 s6 --
frame 2
-- s7 s3 -- -- s7 s3 -- -- s7 s3 -- -- s7 s3 --
-- s3 s7 -- -- s3 s7 -- -- s3 s7 -- -- s3 s7 --
-- s7 s3 -- -- s7 s3 -- -- s7 s3 -- -- s7 s3 --
-- s3 s7 -- -- s3 s7 -- -- s3 s7 -- -- s3 s7 --
-- s7 s3 -- -- s7 s3 -- -- s7 s3 -- -- s7 s3 --
-- s3 s7 -- -- s3 s7 -- -- s3 s7 -- -- s3 s7 --
frame 2
-- s0 s4 -- -- s0 s4 -- -- s0 s4 -- -- s0 s4 --
-- s4 s0 -- -- s4 s0 -- -- s4 s0 -- -- s4 s0 --
-- s0 s4 -- -- s0 s4 -- -- s0 s4 -- -- s0 s4 --
-- s4 s0 -- -- s4 s0 -- -- s4 s0 -- -- s4 s0 --
-- s0 s4 -- -- s0 s4 -- -- s0 s4 -- -- s0 s4 --
-- s4 s0 -- -- s4 s0 -- -- s4 s0 -- -- s4 s0 --
frame 2
-- s1 s5 -- -- s1 s5 -- -- s1 s5 -- -- s1 s5 --
-- s5 s1 -- -- s5 s1 -- -- s5 s1 -- -- s5 s1 --
-- s1 s5 -- -- s1 s5 -- -- s1 s5 -- -- s1 s5 --
-- s5 s1 -- -- s5 s1 -- -- s5 s1 -- -- s5 s1 --
-- s1 s5 -- -- s1 s5 -- -- s1 s5 -- -- s1 s5 --
-- s5 s1 -- -- s5 s1 -- -- s5 s1 -- -- s5 s1 --
frame 2
-- s2 s6 -- -- s2 s6 -- -- s2 s6 -- -- s2 s6 --
-- s6 s2 -- -- s6 s2 -- -- s6 s2 -- -- s6 s2 --
-- s2 s6 -- -- s2 s6 -- -- s2 s6 -- -- s2 s6 --
-- s6 s2 -- -- s6 s2 -- -- s6 s2 -- -- s6 s2 --
-- s2 s6 -- -- s2 s6 -- -- s2 s6 -- -- s2 s6 --
-- s6 s2 -- -- s6 s2 -- -- s6 s2 -- -- s6 s2 --
frame 2
-- s3 s7 -- -- s3 s7 -- -- s3 s7 -- -- s3 s7 --
-- s7 s3 -- -- s7 s3 -- -- s7 s3 -- -- s7 s3 --
-- s3 s7 -- -- s3 s7 -- -- s3 s7 -- -- s3 s7 --
-- s7 s3 -- -- s7 s3 -- -- s7 s3 -- -- s7 s3 --
-- s3 s7 -- -- s3 s7 -- -- s3 s7 -- -- s3 s7 --
-- s7 s3 -- -- s7 s3 -- -- s7 s3 -- -- s7 s3 --
frame 2
-- s4 s0 -- -- s4 s0 -- -- s4 s0 -- -- s4 s0 --
-- s0 s4 -- -- s0 s4 -- -- s0 s4 -- -- s0 s4 --
-- s4 s0 -- -- s4 s0 -- -- s4 s0 -- -- s4 s0 --
-- s0 s4 -- -- s0 s4 -- -- s0 s4 -- -- s0 s4 --
-- s4 s0 -- -- s4 s0 -- -- s4 s0 -- -- s4 s0 --
-- s0 s4 -- -- s0 s4 -- -- s0 s4 -- -- s0 s4 --
frame 2
-- s5 s1 -- -- s5 s1 -- -- s5 s1 -- -- s5 s1 --
-- s1 s5 -- -- s1 s5 -- -- s1 s5 -- -- s1 s5 --
-- s5 s1 -- -- s5 s1 -- -- s5 s1 -- -- s5 s1 --
-- s1 s5 -- -- s1 s5 -- -- s1 s5 -- -- s1 s5 --
-- s5 s1 -- -- s5 s1 -- -- s5 s1 -- -- s5 s1 --
-- s1 s5 -- -- s1 s5 -- -- s1 s5 -- -- s1 s5 --
frame 2
-- s6 s2 -- -- s6 s2 -- -- s6 s2 -- -- s6 s2 --
-- s2 s6 -- -- s2 s6 -- -- s2 s6 -- -- s2 s6 --
-- s6 s2 -- -- s6 s2 -- -- s6 s2 -- -- s6 s2 --
-- s2 s6 -- -- s2 s6 -- -- s2 s6 -- -- s2 s6 --
-- s6 s2 -- -- s6 s2 -- -- s6 s2 -- -- s6 s2 --
-- s2 s6 -- -- s2 s6 -- -- s2 s6 -- -- s2 s6 --
frame 2
-- s7 s3 -- -- s7 s3 -- -- s7 s3 -- -- s7 s3 --
-- s3 s7 -- -- s3 s7 -- -- s3 s7 -- -- s3 s7 --
-- s7 s3 -- -- s7 s3 -- -- s7 s3 -- -- s7 s3 --
-- s3 s7 -- -- s3 s7 -- -- s3 s7 -- -- s3 s7 --
-- s7 s3 -- -- s7 s3 -- -- s7 s3 -- -- s7 s3 --
-- s3 s7 -- -- s3 s7 -- -- s3 s7 -- -- s3 s7 --
frame 2
-- s0 s4 -- -- s0 s4 -- -- s0 s4 -- -- s0 s4 --
-- s4 s0 -- -- s4 s0 -- -- s4 s0 -- -- s4 s0 --
-- s0 s4 -- -- s0 s4 -- -- s0 s4 -- -- s0 s4 --
-- s4 s0 -- -- s4 s0 -- -- s4 s0 -- -- s4 s0 --
-- s0 s4 -- -- s0 s4 -- -- s0 s4 -- -- s0 s4 --
-- s4 s0 -- -- s4 s0 -- -- s4 s0 -- -- s4 s0 --
frame 2
-- s1 s5 -- -- s1 s5 -- -- s1 s5 -- -- s1 s5 --
-- s5 s1 -- -- s5 s1 -- -- s5 s1 -- -- s5 s1 --
-- s1 s5 -- -- s1 s5 -- -- s1 s5 -- -- s1 s5 --
-- s5 s1 -- -- s5 s1 -- -- s5 s1 -- -- s5 s1 --
-- s1 s5 -- -- s1 s5 -- -- s1 s5 -- -- s1 s5 --
-- s5 s1 -- -- s5 s1 -- -- s5 s1 -- -- s5 s1 --
frame 2
-- s2 s6 -- -- s2 s6 -- -- s2 s6 -- -- s2 s6 --
-- s6 s2 -- -- s6 s2 -- -- s6 s2 -- -- s6 s2 --
-- s2 s6 -- -- s2 s6 -- -- s2 s6 -- -- s2 s6 --
-- s6 s2 -- -- s6 s2 -- -- s6 s2 -- -- s6 s2 --
-- s2 s6 -- -- s2 s6 -- -- s2 s6 -- -- s2 s6 --
-- s6 s2 -- -- s6 s2 -- -- s6 s2 -- -- s6 s2 --
frame 20
-- s3 s7 -- -- s3 s7 -- -- s3 s7 -- -- s3 s7 --
-- s7 s3 -- -- s7 s3 -- -- s7 s3 -- -- s7 s3 --
-- s3 s7 -- -- s3 s7 -- -- s3 s7 -- -- s3 s7 --
-- s7 s3 -- -- s7 s3 -- -- s7 s3 -- -- s7 s3 --
-- s3 s7 -- -- s3 s7 -- -- s3 s7 -- -- s3 s7 --
-- s7 s3 -- -- s7 s3 -- -- s7 s3 -- -- s7 s3 --
