# Notes

## Open questions
There are none.

The owner has decided these:
- **A released frame needs its slots until the next one has replaced it on screen.** A controller has
  no frame buffer, and lights its pixels straight from the slots. Two neighboring frames therefore have
  to fit in the slots together, and a run in which they don't is refused.
- **`--end-dark` is refused when the last frame fills every slot, and none is black.** The black tile
  then has nowhere to go, since rule 2 keeps the last frame's slots until it's replaced.
- **In a passage that outruns the link, we wait, and skip nothing.** The frame on screen stays there,
  and the rest of the run plays that much later.
- **Panels don't play in step.** Each plays the run's laps from the first frame when it joins, and has
  a link of its own.
- **Rule 7 doesn't cover an address that hasn't joined.** Its answers aren't paced, since that would
  take a record for each address, and they can be forged. It gets at most one answer for each hello,
  no longer than the hello, so the two hellos a second that a panel sends fit the slowest link.
- **A panel is its address and port,** so panels can share an address. A controller should keep its
  port when it restarts. One that takes a new port, as the `panel` command does, has two streams on its
  link for up to 10 seconds, which can be more than the link carries. The old one sends the loads that
  it had planned, and then a packet about once a second.
- **A load doesn't wait for a quieter moment.** We load whenever the link is free. A tile that takes
  longer to send than the 8 queued frames last then holds up their successors, even if a long still
  frame comes before it's needed. The forecast reports that. The dark frame's black tile loads as early
  as any other.
- **A speed below the suggested one may be late.** Staff should check the speed that they pick.
- **The network is trusted.** One host can take all 1,024 places, or keep a panel from joining by
  sending 4,096 hellos between that panel's hello and its first report.

## Rules that must always hold
1. A frame is released only after all its tiles are confirmed in the right slots.
2. A slot is never overwritten while a released frame still needs it.
3. A delayed duplicate packet can never restore a slot's older contents.
4. A panel shows every frame, in order, exactly as it was drawn, however packets are lost, repeated
   or reordered. Once they get through, it soon plays again, without waiting a round trip for each tile.
5. The tile that's replaced is the one needed furthest in the future, and a quiet link is used to
   load the tile needed soonest.
6. Staff are told beforehand of every passage, in any lap, that would outrun the link at their chosen
   speed. Passages that are alike share a line.
7. A panel is never sent more than its link can carry.
8. A run of laps plays, and is forecast, just as its frames would be if written out in one long file:
   the same pictures on the same beats, the same loads and the same late frames, with no darkness or
   pause added at a seam.
9. A delayed packet from an earlier lap never changes what a later lap shows.
10. With `--end-dark`, a panel that gets to the end of its run is left completely black, however
    packets are lost, repeated or reordered.
11. The dark frame comes only at the very end, and never between laps.
12. A valid row straight after a block is never taken for a comment.

## Other rules
- `serve` prints the forecast and then plays, even if some passages would be late.
- Late frames that are due within a second of each other are reported as one passage.
- The speed that `check` suggests keeps time, and the next one up doesn't, with the same `--laps`,
  `--for` and `--end-dark`. So with `--for`, a lower speed is tried with the fewer laps that it takes.
- `--for` goes by the run's length with no frame late. Late frames make it last longer.
- The limit of 10,000,000 beats is only for a run of several laps.
- The slots that a run needs include the dark frame's, together with those of the frame before it.
- A lap with no frame is reported at its `end` line, or at its `loop` line if it has no `end`.
- A run that doesn't fit is refused by naming the frame that needs the most slots, and of several
  such, the one that's played first.
- In a passage's line, a lap's number has no commas, just as a frame's has none.
- Tiles that look the same share a slot, whatever they're called. So the dark frame uses the file's
  black tile if it has one, even one that no frame uses.
- A panel with more slots than `--slots` is sent only that many tiles at a time, so that the forecast
  holds for it. One with fewer is turned away.
- The link's speed counts 48 bytes of UDP and IP headers for each packet. After a late timer or a pause,
  a stream may send 5 ms' worth at once.
- A panel that has a stream gets the answer to a hello when its link is next free, and one answer
  serves for all the hellos that came meanwhile.
- A message whose wait is over is repeated only if it's the newest that's unanswered, or if one has been
  answered that was sent after it, both the first time and the last. So answers that are merely slow
  don't fill the link with repeats, and once the newest is answered, all that were lost go again together.
- The wait before a repeat doubles with each try, up to a second, or the first wait if that's longer.
- The server plays to 1,024 panels at most. Another gets no answer until there's room.
- A panel that joins again starts the whole run afresh. The server saves nothing, and reads the
  animation only when it starts.
