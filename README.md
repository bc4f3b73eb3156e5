# Tiles Planned With Foresight

This program streams a long animation over UDP to a gallery's light panels. Each frame of an animation is
a grid of small, reusable pictures called tiles. A panel holds only a few dozen tiles at a time, one in
each of its slots, so the server has to keep loading new ones as it plays. It knows every frame to come,
so it replaces the tile that's needed furthest in the future, and it loads upcoming tiles whenever the
link to the panel is quiet. Before it plays, it tells staff which frames the link would make late.

## Playing an animation
Build the program, and serve the example. The options give the number of slots that a panel has, the
speed in frames a second, and the speed of each panel's link in bits a second.

    $ stet build
    $ tmp/main serve examples/illusions.tiles --listen 127.0.0.1:7070 --slots 12 --fps 17 --link 19200
    33 frames and 25 tiles, lasting 0:10.941 at 17 fps.
    It needs 6 of the 12 slots, makes 25 loads, and starts after 1,156 ms.
    Every frame is on time.
    listening on 127.0.0.1:7070

The first three lines are the forecast, which the next section explains. In another terminal, watch the
animation on a stand-in for a panel:

    $ tmp/main panel --server 127.0.0.1:7070 --slots 12

The panel draws for about 11 seconds, and then exits. Into a pipe or a file, it writes each frame's number
and checksum in place of the picture. The server goes on until you stop it with Ctrl-C.

Any panel that joins is played the animation from its first frame, so panels don't play in step. Panels
don't sign in, so use a network that you trust. PROTOCOL.md says what a real panel's controller has to do.

## Checking that it keeps time
If a frame's tiles can't be loaded in time, the frame is late. The panel skips nothing: the frame before
stays on screen, and the rest of the animation plays that much later. A **passage** is a stretch of late
frames, each due within a second of the one before. `serve` lists the passages and then plays anyway, so
ask `check` first. It takes the same options, apart from `--listen`:

    $ tmp/main check examples/illusions.tiles --slots 12 --fps 20 --link 19200
    33 frames and 25 tiles, lasting 0:09.300 at 20 fps.
    It needs 6 of the 12 slots, makes 25 loads, and starts after 1,156 ms.
    1 passage would outrun the link:
      frames 19 to 20 at 0:07.000 to 0:07.100: 2 late, by 63 ms in all
    It would keep time at 17 fps.

Frames are numbered from 0, and a load is the sending of one tile to a slot. `check` exits with 0 if every
frame is on time, 1 if not, and 2 for a mistake in the file or the options. A frame stays on screen while
the next one's tiles are loaded, so an animation is also refused if the tiles of two neighboring frames
don't fit in the slots together.

The forecast comes from rehearsing the whole animation, and it makes these assumptions:
- The link loses nothing and is equally fast both ways. Its round trip is 10 ms, unless you pass
  `--round-trip`.
- Timers are exact. Real ones count milliseconds, so a frame can be a few milliseconds later than
  forecast, and a packet's time more if two packets change places.
- The server's own work takes no time. One core does that work for all the panels, so try a wall of
  hundreds beforehand.

The suggested speed leaves nothing spare for real timers, or for the retries on a link that loses packets.
So leave some speed to spare, and then **run `check` at the speed that you pick**, since a speed below the
suggested one may be late.

## Writing an animation
A file begins with `tile-size WIDTH HEIGHT` in pixels (at most 400 in all) and `grid COLUMNS ROWS` in
cells (at most 1,200). Colors, tiles and frames follow, and each name is defined before it's used. Time is
counted in **beats**, and `--fps` says how many beats there are in a second. A frame lasts for one beat,
unless it gives a number.

    tile-size 2 2
    grid 3 1
    color . 000000
    color o ffcc00

    tile dark
    ..
    ..
    tile spark
    o.
    .o

    # The first frame lasts for one beat, and the second for 30.
    frame
    spark dark dark
    frame 30
    dark spark spark

A tile or a frame, with its rows, is a block. Blank lines and comments go between blocks, and not among a
block's rows. A line that begins with `#` is refused as a row too many if it comes straight after a
block's last row, and would be a valid row of that block. Any other such line is a comment, as is one
after a blank line. So a row too many still goes unnoticed if it begins with `#` and follows a blank line,
or has a mistake of its own.

## Repeating it
An animation can repeat without a break. Each time through is a **lap**, the point where one lap meets the
next is a **seam**, and all that's played from start to finish is the **run**.

The lap is the whole animation, unless a line `loop` between blocks marks where it begins. An optional
later line `end` marks where it stops. Frames before `loop` are the opening, which plays once and counts
as part of lap 1. Frames after `end` are the closing, which plays once and counts as part of the last lap.

Give `check` and `serve` either `--laps N` or `--for TIME`, such as `90s` or `10h`. A time plays the fewest
whole laps with which the run, opening and closing included, lasts that long. A run of several laps can
have at most 10,000,000 beats, and its lap's last frame and first frame have to fit in the slots together.
The forecast covers every lap:

    $ tmp/main check examples/illusions.tiles --slots 12 --fps 20 --link 19200 --for 10h
    33 frames and 25 tiles in 3,871 laps, lasting 600:00.300 at 20 fps.
    It needs 6 of the 12 slots, makes 96,775 loads, and starts after 1,156 ms.
    3,871 passages would outrun the link:
      frames 19 to 20 at 0:07.000 to 0:07.100: 2 late, by 110 ms in all (lap 1, and 3,870 more like it)
    It would keep time at 17 fps.

A passage's line has the file's frame numbers and the run's times. Passages are alike if they begin at the
same frame of the file, end at the same frame and cross as many seams. Those share a line, which describes
the one with the greatest delay, or the earliest of those. Lines come in the order of their earliest
passages.

## Going dark at the end
A run's last frame stays lit when it's over. To leave the panels dark, add `--end-dark` to `check` and
`serve`. The **dark frame**, which is all black and one beat long, then follows the last lap and any
closing. The file needs no black tile, but unless the last frame has one, it has to leave a slot free for
it. If it doesn't, the run is refused, and the message names "the dark frame of --end-dark".

The dark frame counts toward the slots, the loads and the time to start. It doesn't count toward the
forecast's first line, `--for` or the limit on beats. If it's late, its number is one past the file's last
frame, and it's part of the last lap.

The option doesn't make a panel dark by any given time. One that loses the server for 10 seconds stays
lit, and plays the whole run again once it can join. One that's restarted plays it again too, even after
it has gone dark. Stopping the server doesn't darken a panel.

## How long a forecast takes
Every frame of the run is rehearsed, and nothing is estimated, so `check` and `serve` both take time over
a long run. That's up to about 2 seconds for each million frames, 1.5 seconds for each million loads, and
a second for each month of playing. If a passage is late, `check` also rehearses up to ten lower speeds
to suggest one, on several cores where it can. These were measured on four cores, with a grid of 40 by 30:

| Run | Tiles in a frame | Loads | `check` took |
|-|-|-|-|
| 12 hours at 60 fps | 48 | 260,000 | 3 s, or 5 s with a speed to suggest |
| 12 hours at 60 fps | 200 | 260,000 | 5 s |
| 12 hours at 60 fps | 48, of which 4 are new | 10 million | 12 s |
| 1 hour at 60 fps | 128, all new | 28 million | 41 s |
| 10,000,000 frames at 1,000 fps | 200 | 1 million | 50 s, with a speed to suggest |

The slowest kind of run is one that loads many tiles in every frame. With 128 new in each, twelve hours
would take about 8 minutes, and the longest run that's allowed half an hour, before any search for a speed.
The twelve-hour runs took under 70 MB, and one of 10,000,000 frames can take a few hundred MB.

## What's proved, and what's only tested
What's proved holds for every input, and what's tested holds for the inputs that were tried.
`stet prove --thorough` checks the proofs, and `stet test --thorough --scripts` runs the tests.

A **stream** is one playing of the run to one panel. It begins when the panel sends a hello, and the
server answers with a welcome. The server loads tiles, which the panel confirms. It **releases** a frame
by sending its layout, which names the slot that each cell shows. The panel queues the layouts, plays
them once it's sent a start, and reports how far it has got.

These limits apply to all that follows:
- "The panel" is the `panel` command. The proofs hold for a real controller only if it behaves the same
  way, and none has been tested here.
- No proof says that the program can't panic or hang. That a stream gets to its end, even on a bad
  network, is only tested.
- Reading the file and the options, and passing them on to the proved code, are only tested. That includes
  noticing a row too many. The timers, the sockets and the drawing are only tested too.
- Indexes and sums that the compiler can't prove safe are checked each time that they run, as is that a
  frame names only its animation's tiles. A failed check stops the program, so a count can't wrap around.

### A panel shows the right picture
These are proved:
- A frame is released only when each of its tiles is confirmed in the slot that its layout names. No such
  slot is overwritten until the panel has reported a later frame (src/ledger.stet).
- During a stream, a panel's slot only ever changes to newer contents, so a delayed packet can't bring
  back older ones. The panel shows frames in order and skips none. It shows the next one as soon as it's
  due and in its queue. Only the first start sets its clock, and a later start, or a copy of a layout that
  it has, changes nothing (src/panel.stet).
- However one stream's messages are lost, delayed, repeated or reordered, each cell of the frame on
  screen shows the tile that the run has there (src/world.stet).
- A run that's accepted never gets stuck for lack of a free slot. Once the panel has reported every
  released frame, the server can be waiting only for a tile to be confirmed (src/setup.stet,
  src/stream.stet).
- Every packet reads back as it was written (src/wire.stet).

That the panel queues each frame that arrives is only tested. So is getting back in time after the link
has held packets up, and that slow answers cause few repeats. So is playing again once losses stop, which
takes at most one wait before a repeat, a few round trips, and the time to send what's missing.

### Streams are kept apart
These are proved:
- The panel takes a welcome only if it has the random number that the panel drew for its hello. After
  that it takes only messages with the stream's id, which the welcome gives (src/client.stet).
- The server draws a random id for each hello (src/server.stet).
- A report affects only its sender's stream. One with another id is ignored, unless the server offered
  that id to that sender. Then it begins a stream from nothing, and the sender's offers are withdrawn
  (src/hub.stet).

That the welcome offers the id that was drawn, and that the two sides together keep streams apart, are
only tested. All of this relies on two random 64-bit numbers being different.

### The server loads the right tile
These are proved, against the run's own frames (src/planner.stet, src/stream.stet):
- No missing tile is needed sooner than the one that's loaded, and no slot's tile is needed later than
  the one that's replaced. The new tile is needed sooner than the old.
- When a stream is asked for a message and its link is free, it has none only if no frame can be
  released and no such replacement is left to make.

Repeats go ahead of new messages. That they don't crowd those out, and that the server asks at the right
times, are only tested.

### The forecast lists every late frame
The rehearsal runs the real server and panel logic over a model of the link. These are proved
(src/forecast.stet, src/wording.stet, src/main.stet):
- Each frame that's late in the rehearsal, by however little, is in a passage. A passage begins and
  ends with a late frame, and has the right count and total delay. Passages are more than a second
  apart, and have no such gap inside.
- With one lap, `check` prints a line for each passage. With several, it prints one for each group of
  passages that are alike. Each passage is counted in just one group, and the one that's picked to
  stand for it is the earliest with the greatest delay as printed.
- `check` says that every frame is on time, and exits with 0, just when none is late in the rehearsal.

That the rehearsal is true to life is only tested, against the real commands on a simulated slow link.
So are the frames' due times, what makes passages alike, the wording and order of the lines, the
suggested speed, how long a forecast takes, and that `serve` prints it.

### A panel isn't sent more than its link can carry
It's proved that whenever a stream gives out a packet, the link has had time for any number of those just
before it, except that it may send 5 ms' worth at once to catch up (src/link.stet). That counts every
packet to a panel that has joined, repeats and answers to its hellos included. It carries on if the panel
joins again mid-stream from the same address and port (src/stream.stet, src/hub.stet).

That the server then sends just those packets is only tested. The proof leaves out a panel that comes back
on another port, which has two streams for a while, and the answers to an address that has no stream.

### Laps play like one long file
These are proved (src/laps.stet, src/setup.stet, src/world.stet):
- A run has the frames, and finds the same next use of each tile, as one long file with the opening,
  every lap and the closing would. The proofs above are about that file, so they hold across seams,
  and no packet from an earlier lap can change what a later one shows.
- A time gives the fewest whole laps, one at least, with which the run lasts that long.
- A run is refused just when two neighboring frames of the long file don't fit in the slots together,
  or it has several laps and more than 10,000,000 beats.

That the loads and the late frames are exactly the long file's is only tested, on random animations. So is
the frame that a refusal names.

### A run that ends dark leaves the panel black
These are proved (src/animation.stet, src/laps.stet, src/world.stet, src/main.stet):
- A run ends dark just when `--end-dark` is set. It's then the same run, whole, followed by one black
  frame of one beat. A tile is added only if the file has no black one.
- However one stream's messages are lost, delayed, repeated or reordered, once the panel has shown as
  many frames as its welcome gave, every pixel is black. No late packet of that stream lights it again.
- The dark frame's beat counts toward neither a time nor the 10,000,000 beats.
- A refusal for lack of slots picks out a frame by number only if the file has that frame, and the dark
  frame only if the run ends dark (src/setup.stet).

That the forecast's first line doesn't change is only tested. So are the number and lap given for a late
dark frame, the suggested speed, and a refusal's wording.

## Changing the program
NOTES.md has the rules that must always hold, and the finer points that this page leaves out. AGENTS.md
says where things are in the code and the tests.
