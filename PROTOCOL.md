# The protocol
This is all that a panel's controller has to do.

Each packet is one UDP datagram of at most 1,232 bytes. It begins with the byte `T`, a letter for its
kind and an 8-byte token. Numbers are big-endian, and the sizes below are in bytes. Anything else is
ignored, and so is a packet with the wrong token.

| Kind | From | Token | Then |
|-|-|-|-|
| `H` hello | panel | nonce | number of slots 2, zeros 20 |
| `W` welcome | server | nonce | stream id 8, tile width 2, tile height 2, columns 2, rows 2, beats a second 2, number of frames 4 |
| `X` too few slots | server | nonce | slots needed 2 |
| `L` load | server | stream id | slot 1, version 4, then red, green and blue for each pixel, row by row |
| `F` layout | server | stream id | frame number 4, beats 2, then a slot 1 for each cell, row by row |
| `S` start | server | stream id | |
| `P` ping | server | stream id | |
| `R` report | panel | stream id | frames shown 4, then a receipt: nothing, or a frame number 4, or a slot 1 and its version 4 |

## Joining
The panel draws a random nonce, and sends a hello twice a second until it's answered. It takes the
first welcome and ignores any others, sets every slot's version to 0, goes dark, and sends a report.
The server sends nothing more until a report has brought the stream id back from the same address.
If that address already has a stream, the answer to a hello waits for the packet that's on the link.

A stream id is random and is accepted once, so a packet from an earlier stream means nothing.

The server knows a panel by its address and port, so **keep the same port when the controller
restarts.** Its new stream then replaces the old one. From a new port it's a second panel, and the two
streams share its link for up to 10 seconds.

## Playing
- **Load.** Store the pixels only if the version is higher than the slot's. Either way, report the
  slot and the version that it now has.
- **Layout.** Frames are numbered from 0. Keep a layout if its frame is one of the next 8 to be shown,
  and report its number. Do the same for a frame that's already been kept or shown, but don't keep it
  again.
- **Start.** Only a stream's first start counts: show frame 0. Ignore any later one, which changes neither
  the frame on screen nor when the next is due. The server sends a start once it has filled the slots and
  the queue, and repeats it, so a copy can come when frame 0's slots have other tiles.
- **Ping.** Do nothing. The server sends one after a second with nothing else to say.

A run of several laps looks like one long animation. The welcome counts all its frames, and their
numbers, like the slots' versions, go on rising through the laps. A run that ends dark just has one more
frame, whose tile is loaded like any other.

Show each later frame when the one before has lasted for its beats, or as soon as it arrives after
that. Never skip one. Report each time that a frame goes on screen, and at least every 200 ms.
"Frames shown" includes the one on screen, and tells the server that the earlier ones' slots are free.

The server repeats each load, layout and start until a report shows that it arrived. While nothing
is being answered, it repeats only the newest of them.

## Ending
The stream is over when the last frame has been reported. Before that, either side gives up after 10
seconds without a packet from the other, and the panel joins again with a new nonce.
