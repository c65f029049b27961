Verse 1
     0 ms   0/1   pitch 67  The
   600 ms   1/4   pitch 72  bun-
  1200 ms   1/2   pitch 67  ny
  1800 ms   3/4   pitch 66  hops
  3000 ms   5/4   pitch 65  up
  3600 ms   3/2   pitch 64  and
  4200 ms   7/4   pitch 62  o-
  4400 ms  11/6   pitch 64  ver
  4600 ms  23/12  pitch 65  the
  4800 ms   2/1   pitch 67  hill
  5700 ms  19/8   pitch 67  to
  6000 ms   5/2   pitch 60  bed.
Verse 2
     0 ms   0/1   pitch 67  The
   600 ms   1/4   pitch 72  moon
  1200 ms   1/2   pitch 67  is
  1800 ms   3/4   pitch 66  out,
  3000 ms   5/4   pitch 65  so
  3600 ms   3/2   pitch 64  it's
  4200 ms   7/4   pitch 62  time
  4400 ms  11/6   pitch 64  for
  4600 ms  23/12  pitch 65  a
  4800 ms   2/1   pitch 67  sleep-
  5700 ms  19/8   pitch 67  y
  6000 ms   5/2   pitch 60  head.
  left over: Good-
  left over: night!
