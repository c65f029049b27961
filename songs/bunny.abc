X:2
T:Sleepy Bunny
% This has a pickup, a triplet, a sharp that's tied over a bar line, and a verse that's too long.
M:3/4
L:1/4
Q:1/4=100
K:C
G | c G ^F- | F F E | (3D/E/F/ G>G | C2 |]
w:The bun-ny hops_ up and o-ver the hill to bed.
w:The moon is out,_ so it's time for a sleep-y head. Good-night!
