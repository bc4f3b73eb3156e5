# Notes

## Rules that must always hold
1. A frame is released only after all its tiles are confirmed in the right slots.
2. A slot is never overwritten while a released frame still needs it. A frame needs its slots until the
   next one has replaced it on screen, since a controller lights its pixels straight from them.
3. A delayed or duplicate packet can never restore a slot's older contents, or change what a later lap
   shows.
4. A panel shows every frame, in order, exactly as it was drawn, however packets are lost, repeated
   or reordered. Once they get through, it soon plays again, without waiting a round trip for each tile.
5. The tile that's replaced is the one needed furthest in the future, and a quiet link is used to
   load the tile needed soonest.
6. Staff are told beforehand of every passage, in any lap, that would outrun the link at their chosen
   speed. Passages that are alike share a line.
7. A panel that has joined is never sent more than its link can carry.
8. A run of laps plays, and is forecast, just as its frames would be if written out in one long file:
   the same pictures on the same beats, the same loads and the same late frames, with no darkness or
   pause added at a seam.
9. With `--end-dark`, the dark frame comes only at the very end, and never between laps. A panel that gets
   there is left completely black, however packets are lost, repeated or reordered.
10. A valid row straight after a block is never taken for a comment.

## Other rules

### Files and refusals
- Tiles that look the same share a slot, whatever they're called. So the dark frame uses the file's
  black tile if it has one, even one that no frame uses.
- A lap with no frame is reported at its `end` line, or at its `loop` line if it has no `end`.
- A run that doesn't fit is refused by naming the frame that needs the most slots, and of several
  such, the one that's played first.

### The forecast
- The speed that `check` suggests keeps time, and the next one up doesn't, with the same `--laps`,
  `--for` and `--end-dark`. So with `--for`, a lower speed is tried with the fewer laps that it takes.
- `--for` goes by the run's length with no frame late. Late frames make it last longer.
- In a passage's line, a lap's number has no commas, just as a frame's has none.

### Panels
- The server saves nothing, and reads the animation only when it starts.
- A panel with more slots than `--slots` is sent only that many tiles at a time, so that the forecast
  holds for it. One with fewer is turned away.
- A panel is its address and port, so panels can share an address. A controller should keep its port when
  it restarts. One that takes a new port, as the `panel` command does, has two streams on its link for up
  to 10 seconds, which can be more than the link carries. The old one sends the loads that it had
  planned, and then a packet about once a second.
- The server plays to 1,024 panels at most. Another gets no answer until there's room. One host can take
  all the places, or keep a panel from joining by sending 4,096 hellos between that panel's hello and its
  first report.

### Sending
- A load doesn't wait for a quieter moment. A tile that takes longer to send than the 8 queued frames
  last holds up their successors, even if a long still frame comes before it's needed. The forecast
  reports that.
- The link's speed counts 48 bytes of UDP and IP headers for each packet.
- A panel that has a stream gets the answer to a hello when its link is next free, and one answer
  serves for all the hellos that came meanwhile.
- An address that hasn't joined gets at most one answer for each hello, no longer than the hello, so the
  two hellos a second that a panel sends fit the slowest link. Pacing those answers would take a record
  for each address, and addresses can be forged.
- A message whose wait is over is repeated only if it's the newest that's unanswered, or if one has been
  answered that was sent after it, both the first time and the last. So answers that are merely slow
  don't fill the link with repeats, and once the newest is answered, all that were lost go again together.
- The wait before a repeat doubles with each try, up to a second, or the first wait if that's longer.
