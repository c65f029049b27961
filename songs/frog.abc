X:3
T:Little Frog
% Each verse has a line for the first time and one for the second. Both verses sing the chorus.
M:2/4
L:1/8
Q:1/4=100
K:G
|: G G B B | d2 B2 |1 A A F F | D4 :|2 A A G F | G4 ||
w:Lit-tle frog goes hop, hop, o-ver by the pond,
w:Lit-tle frog goes plop, plop, * * * * * splash, and he is gone.
w:Lit-tle duck goes quack, quack, look-ing for her friend,
w:Lit-tle frog comes right back, * * * * * up a-round the bend.
e2 e2 | d2 B2 | c B A F | G4 |]
w:Hop, hop, with me, hap-py as can be!
