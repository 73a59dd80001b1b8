# A step to the right: the foot pushes back along the ground, lifts, swings forward and comes down.
# Each line is "x y", with y upward, in any units. The last point joins the first.
96 1
75 0
50 0
25 0
6 1
0 5
3 12
13 20
28 27
46 31
64 31
80 26
93 17
100 7
