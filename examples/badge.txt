# A zigzag fill and its outline, digitized for a machine with steps of 1/6 mm.
step 1/6mm

color Gold
jump -30 -15
lock 0 0
lock 3 0
lock -3 0
stitch 10 30
stitch 10 -30
stitch 10 30
stitch 1 0
stitch 9 -30
stitch 10 30
stitch 10 -30
lock -3 0
lock 3 0
cut

color Navy blue
jump -60 0
lock 0 0
lock 3 0
lock -3 0
stitch 60 0
stitch 0 30
stitch -60 0
stitch 0 -30
lock 0 3
lock 0 -3
cut
