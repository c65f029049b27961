Verse 1
     0 ms   0/1   pitch 67  Lit-
   300 ms   1/8   pitch 67  tle
   600 ms   1/4   pitch 71  frog
   900 ms   3/8   pitch 71  goes
  1200 ms   1/2   pitch 74  hop,
  1800 ms   3/4   pitch 71  hop,
  2400 ms   1/1   pitch 69  o-
  2700 ms   9/8   pitch 69  ver
  3000 ms   5/4   pitch 66  by
  3300 ms  11/8   pitch 66  the
  3600 ms   3/2   pitch 62  pond,
  4800 ms   2/1   pitch 67  Lit-
  5100 ms  17/8   pitch 67  tle
  5400 ms   9/4   pitch 71  frog
  5700 ms  19/8   pitch 71  goes
  6000 ms   5/2   pitch 74  plop,
  6600 ms  11/4   pitch 71  plop,
  7200 ms   3/1   pitch 69  splash,
  7500 ms  25/8   pitch 69  and
  7800 ms  13/4   pitch 67  he
  8100 ms  27/8   pitch 66  is
  8400 ms   7/2   pitch 67  gone.
  9600 ms   4/1   pitch 76  Hop,
 10200 ms  17/4   pitch 76  hop,
 10800 ms   9/2   pitch 74  with
 11400 ms  19/4   pitch 71  me,
 12000 ms   5/1   pitch 72  hap-
 12300 ms  41/8   pitch 71  py
 12600 ms  21/4   pitch 69  as
 12900 ms  43/8   pitch 66  can
 13200 ms  11/2   pitch 67  be!
Verse 2
     0 ms   0/1   pitch 67  Lit-
   300 ms   1/8   pitch 67  tle
   600 ms   1/4   pitch 71  duck
   900 ms   3/8   pitch 71  goes
  1200 ms   1/2   pitch 74  quack,
  1800 ms   3/4   pitch 71  quack,
  2400 ms   1/1   pitch 69  look-
  2700 ms   9/8   pitch 69  ing
  3000 ms   5/4   pitch 66  for
  3300 ms  11/8   pitch 66  her
  3600 ms   3/2   pitch 62  friend,
  4800 ms   2/1   pitch 67  Lit-
  5100 ms  17/8   pitch 67  tle
  5400 ms   9/4   pitch 71  frog
  5700 ms  19/8   pitch 71  comes
  6000 ms   5/2   pitch 74  right
  6600 ms  11/4   pitch 71  back,
  7200 ms   3/1   pitch 69  up
  7500 ms  25/8   pitch 69  a-
  7800 ms  13/4   pitch 67  round
  8100 ms  27/8   pitch 66  the
  8400 ms   7/2   pitch 67  bend.
  9600 ms   4/1   pitch 76  Hop,
 10200 ms  17/4   pitch 76  hop,
 10800 ms   9/2   pitch 74  with
 11400 ms  19/4   pitch 71  me,
 12000 ms   5/1   pitch 72  hap-
 12300 ms  41/8   pitch 71  py
 12600 ms  21/4   pitch 69  as
 12900 ms  43/8   pitch 66  can
 13200 ms  11/2   pitch 67  be!
