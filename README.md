# Tiles Planned With Foresight

A UDP server that streams a long animation to light panels that have few tile slots.

## An animation's file
A file begins with `tile-size WIDTH HEIGHT` in pixels (at most 400 in all) and `grid COLUMNS ROWS` in
cells (at most 1,200). Colors, tiles and frames follow, and each name is defined before it's used.

    tile-size 2 2
    grid 3 1
    color . 000000
    color o ffcc00

    tile dark
    ..
    ..
    tile spark
    o.
    .o

    # A frame lasts for one beat, which is one frame at the chosen speed, unless it gives a number.
    frame
    spark dark dark
    frame 30
    dark spark spark

Blank lines and comments go between blocks, and not among a block's rows.
