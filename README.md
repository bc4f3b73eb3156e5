# Tiles Planned With Foresight

A UDP server that streams a long animation to light panels that have few tile slots. It knows every
frame to come, so it replaces the tile that's needed furthest in the future, and loads upcoming tiles
whenever the link is quiet. Before it plays, it tells staff which passages would outrun the link.

## Running it
`stet build` writes the program to tmp/main. Ask whether an animation keeps time, giving the number of
slots, the frames a second, and the link's speed in bits a second:

    $ tmp/main check examples/illusions.tiles --slots 12 --fps 20 --link 19200
    33 frames and 25 tiles, lasting 0:09.300 at 20 fps.
    It needs 6 of the 12 slots, makes 25 loads, and starts after 1,156 ms.
    1 passage would outrun the link:
      frames 19 to 20 at 0:07.000 to 0:07.100: 2 late, by 63 ms in all
    It would keep time at 17 fps.

It exits with 0 if every frame is on time, 1 if not, and 2 for a mistake in the file or the options.
Frames are numbered from 0. The forecast is for a link that loses nothing and is equally fast both
ways, with a round trip of 10 ms unless you pass `--round-trip`. Retries take extra time, so for a
link that loses packets, leave some speed to spare.

Serve it, and in another terminal, watch it on a stand-in for a panel:

    tmp/main serve examples/illusions.tiles --listen 127.0.0.1:7070 --slots 12 --fps 17 --link 19200
    tmp/main panel --server 127.0.0.1:7070 --slots 12

Into a pipe or a file, `panel` writes each frame's number and checksum in place of the picture.
PROTOCOL.md says what a real controller has to do. Panels don't sign in, so use a network that you
trust.

## An animation's file
A file begins with `tile-size WIDTH HEIGHT` in pixels (at most 400 in all) and `grid COLUMNS ROWS` in
cells (at most 1,200). Colors, tiles and frames follow, and each name is defined before it's used.

    tile-size 2 2
    grid 3 1
    color . 000000
    color o ffcc00

    tile dark
    ..
    ..
    tile spark
    o.
    .o

    # A frame lasts for one beat, which is one frame at the chosen speed, unless it gives a number.
    frame
    spark dark dark
    frame 30
    dark spark spark

Blank lines and comments go between blocks, and not among a block's rows.

## What's proved, and what's tested
These are proved:
- A frame is released only when each of its tiles is confirmed in the slot that its layout names, and
  no such slot is overwritten until the panel has reported a later frame (src/ledger.stet).
- During a stream, a panel's slot only ever changes to a newer version, and the panel shows frames in
  order and skips none (src/panel.stet).
- However one stream's messages are lost, delayed, repeated or reordered, each cell of the frame on
  screen shows the tile that the animation has there (src/world.stet).
- No slot's tile is needed later than the one that's replaced (src/planner.stet).
- Every packet reads back as it was written (src/wire.stet).

These are only tested:
- That a stream gets to its end, even on a bad network, and that frames keep to their beats.
- That the tile loaded is the one needed soonest, and that quiet frames are used for it.
- The forecast, which rehearses the real server and panel logic over a model of the link.
- That a stream keeps within its link's speed.
- Joining, and keeping out the packets of other panels and earlier streams, which relies on random ids.
- Reading the file, the sockets and the drawing.
