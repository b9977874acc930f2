voice flute essential
voice viola
voice cello

# The voice, the start, the length and the pitch. A quarter note is 480 ticks.
note cello 0 960 C3
note viola 0 960 G3+2
note flute 480 480 E5+50
