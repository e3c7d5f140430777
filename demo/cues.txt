# The music has two beats a second.
10 at 1s hold 400ms  # FLIP
75 at 7s hold 1s     # DOTS
100 at 9.5s          # The curtain is shut.
