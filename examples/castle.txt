# A walled yard with a gate, a tower at each corner, and a taller one in the middle.
S . . . . . . . .
. 5 3 3 3 3 3 5 .
. 3 . . . . . 3 .
. 3 . . 7 . . 3 .
. 3 . . . . . 3 .
. 5 3 3 . 3 3 5 .
. . . . . . . . .
