meter 3/4
voice flute essential
voice viola
voice cello tail 480

# Bar 1: a quarter tone over a pure fifth.
note flute 0 1440 E5+50 velocity 96
note cello 0 1200 C3
note viola 0 1200 G3+2

# Bar 2: the cello's tail is still fading when the viola comes in on the seventh harmonic.
note flute 1440 1440 D5+50
note viola 1440 960 Bb3-31

# Bar 3: a small slide, and a swell.
note flute 3360 480 440Hz slide 240:A4 480:A4+3
note cello 3360 480 A2 swell 0:124 480:127
