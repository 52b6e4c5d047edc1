// Klotski. Its opening, VKKV/VKKV/VHHV/VssV/s..s, takes 116 moves.
V V V V
V V V V
s H H s
s K K s
. K K .
K = 2x2
V = 2x1
H = 1x2
goal: K
