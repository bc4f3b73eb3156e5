# Notes

## Open questions
- **How long does a released frame need its slots?** The spec doesn't say whether a controller has a
  frame buffer. We assume that it has none and lights its pixels straight from the slots, so a frame
  needs them until the next one has replaced it on screen. Two neighboring frames therefore have to
  fit in the slots together, and an animation in which they don't is refused.
- **What should happen in a passage that outruns the link?** We wait, and skip nothing. The frame on
  screen stays there, and the rest of the animation plays that much later.
- **Do the panels have to play in step?** We assume not. Each plays from the first frame when it
  joins, once through, and has a link of its own.

## Rules that must always hold
1. A frame is released only after all its tiles are confirmed in the right slots.
2. A slot is never overwritten while a released frame still needs it.
3. A delayed duplicate packet can never restore a slot's older contents.
4. A panel shows every frame, in order, exactly as it was drawn, however packets are lost, repeated
   or reordered.
5. The tile that's replaced is the one needed furthest in the future, and a quiet link is used to
   load the tile needed soonest.
6. Staff are told beforehand of every passage that would outrun the link at their chosen speed.
7. A panel is never sent more than its link can carry.
