X:1
T:Row, Row, Row Your Boat
C:Traditional
M:6/8
L:1/8
Q:3/8=80
K:D
D3 D3 | D2 E F3 | F2 E F2 G | A3- A3 |
w:Row, row, row your boat, gent-ly down the stream._
w:Row, row, row your boat, gent-ly to the shore._
ddd AAA | FFF DDD | A2 G F2 E | D3- D2 z |]
w:Mer-ri-ly, mer-ri-ly, mer-ri-ly, mer-ri-ly, life is but a dream._
w:If_ you see_ a li--on there,__ don't for-get to roar!_
