# Reviews

## 2027-01-09, of commit 8b76084
One bug was found: an all-day forecast can take minutes. No wrong picture, wrong forecast or panic was.

### Bug: an all-day run with many tiles on screen takes minutes to check, or to start serving
This script writes a one-minute pattern for 60 fps, with 360 tiles on a grid of 40 by 30. Its argument
is how many different tiles each frame has.

    import sys
    on, first = int(sys.argv[1]), 0
    print("tile-size 8 8\ngrid 40 30\ncolor 0 000000\ncolor 1 ffffff")
    for t in range(360): print(f"tile {t}\n{t // 256:08b}\n{t % 256:08b}" + "\n11111111" * 6)
    for n in range(3600):
        first += (n % 15 == 0) + 4 * (3500 <= n < 3530)
        print("frame")
        for y in range(30): print(*((first + (n + 40 * y + x) % on) % 360 for x in range(40)))

Each of these has `--fps 60 --for 12h`, which is about a quarter of the limit on beats:

| Tiles in a frame | Command | What it did |
|-|-|-|
| 48 | `check --slots 64 --link 900000` | took 146 s to report 720 passages that are alike, and suggest 50 fps |
| 48 | `check --slots 64 --link 2000000` | took 38 s to say that every frame is on time |
| 200 | `serve --slots 256 --link 2000000` | printed nothing, and answered no panel, for 296 s |

**The right answer** is the same forecast in seconds. README.md says that a long run "takes a few
seconds before `serve` listens", and 64 slots are the spec's "few dozen". With `--laps 3`, the first
command finds the same passage and speed in one second. Staff wait this long for each speed that they
try, and a server that's restarted during the day leaves the wall frozen meanwhile. README.md's own
example, with 8 tiles in a frame and 24 slots, did take 3 s.

### For the owner to decide
Each was tried, and none is counted as a bug.
1. **An outage can leave a panel lit long after closing, even with `--end-dark`.** After 12 s without
   packets, a panel began the whole run again, as NOTES.md says. So an outage or a restart of the server
   in the ninth hour of `--for 10h` keeps it lit for nine hours more. And if the server is stopped during
   a last frame of 15 s, the panel gives up after 10 s and stays lit, though the dark frame was already
   sent. Should a panel that joins again resume, and should one play out the frames that it has?
2. **PROTOCOL.md doesn't say to ignore a repeated start.** It says "Start. Show frame 0.", and the
   server does repeat it: five came in 0.3 s while no report counted a frame. `panel` and the tests'
   controller act only on the first. A controller that follows the text would go back to frame 0 on a
   delayed copy, whose slots may have other tiles by then. Do today's controllers ignore it?
3. **`--end-dark` can make one of the artist's frames late.** Take tiles of 20 by 20, a grid of 1 by 1,
   one red frame, 30 green ones, and a last green one of 600 beats. With `--slots 2 --fps 30 --link 28800`
   it keeps time. With `--end-dark`, frame 10 is late by 115 ms and 20 fps is suggested, though the last
   frame leaves 20 s to load the black tile. It follows from the decision that a load doesn't wait for a
   quieter moment, but nothing in the forecast points to the option.
4. **`--end-dark` is refused if the last frame fills every slot** (the open question in NOTES.md). For a
   file whose only frame is `a b`, with `--slots 2`, it says "it takes 3 slots to put frame 1 on screen".
   The file has no frame 1, the message doesn't mention the option, and staff can't add a slot to a
   controller.
5. **Two gaps that are already decided are as NOTES.md says.** A panel that came back on a new port was
   sent 24,864 bits in a second, on a link of 19,200. One host took all 1,024 places, and kept a panel out
   until they lapsed.

### What else was tried, and was right
- 6,000 drawn runs with `loop`, `end`, `--laps`, `--for` and `--end-dark`, each against a file written out
  in full. That compared the length, slots, loads, refusals and grouped passages, and tried the suggested
  speed and the next one up.
- The real `serve` and `panel` through a relay. With 10% to 40% loss and copies up to 4 s late, every
  picture was right, and the last was black. At 9,600 and 19,200 bits a second, with round trips of 10 ms
  to 1 s, the late passages were those that were forecast.
- 300 panels at once, with the file replaced meanwhile. All had the same pictures, and none was late.
- Empty, oversized and random datagrams, IPv6, a second local address, a port in use, and panels with too
  few or more slots.
- Files with a byte order mark, CRLF, Latin-1, emoji colors, or tiles named `#`, `frame` and `end`. Also
  a file that's empty, doubled, piped or reached by a link, and the example cut short at every third byte.
- Options at and past their limits.

### What's called proved
Three slips were made together in a scratch copy, and all 136 claims were still proved: a repeated start
resets the panel's clock, every stream's id is 0 or 1, and `--link` is ignored. README.md now says that
those parts are only tested, and that the proofs are about the `panel` command and not a real controller.

## 2027-01-09, a second review, of commit ac0153e
No new bug was found. The code is as the first review saw it, so its bug is still open.

### Another input for the open bug: a run of few frames, with `--laps`
This script writes two slides that last a minute each at 60 fps, with a flash after each. Its argument
is how many different tiles each frame has.

    import sys
    on = int(sys.argv[1])
    print("tile-size 8 8\ngrid 16 8\ncolor 0 000000\ncolor 1 ffffff")
    for t in range(4 * on): print(f"tile {t}\n{t // 256:08b}\n{t % 256:08b}" + "\n11111111" * 6)
    for n, beats in enumerate([3599, 1, 3599, 1]):
        print("frame", beats)
        for y in range(8): print(*(n * on + (16 * y + x) % on for x in range(16)))

With 128, `check --slots 256 --fps 60 --link 460800 --laps 360` took 67 s, for a run of only 1,440
frames. With `--for 12h` in place of `--laps 360`, it printed the same lines in 4 s. With 32, and
`--slots 64 --link 115200`, the two took 24 s and 1 s. All four suggest 1 fps. **The right answer** is
the same forecast in seconds, so try a fix on this input too.

### For the owner to decide
Each was tried, and none is counted as a bug.
1. **A tile with a row too many is accepted without a word, if its last row begins with `#`.** That row
   is read as a comment, and the example uses `#` for white. Double its line 14, the first row of tile
   `w0`: `check` exits with 0, and the panel shows two rows of mortar and two of brick. The same slip
   passes in 8 of the example's 25 tiles, and is refused in the others. Should a line that could be one
   more row of the tile above be refused?
2. **A speed below the suggested one can be late.** Take tiles of 16 by 16, a grid of 8 by 4 whose cells
   alternate between two tiles, and `--slots 4 --link 19200`. The frames are `a b`, then `c b` nine times
   (the eighth for 3 beats), `d b` for 13 beats, and `e d`. At 60 fps, `check` suggests 42. But 24 to 26
   are late, and the real panel was 24 ms late at 25 fps and on time at 40. Of 1,500 drawn files, 17 had
   such a gap, and in the worst, 24 fps was suggested though 52 kept time. In 5, a link that was 10%
   faster made a frame late, and in 2, more slots did. NOTES.md promises only that the next speed up is
   late, but README.md's "leave some speed to spare" doesn't tell staff to check the speed that they pick.
3. **Loads that are lost twice are then sent again one at a time.** A cut needed 24 new tiles, on a link
   of 1,000,000 bits a second with a round trip of 200 ms. With those loads lost once, it was 121 ms late.
   With them lost twice, and nothing lost after that, it was 6.3 s late. On a link that was up for 0.22 s
   of every 0.73 s, it was 66 s late. The pictures were right. With a round trip of 10 ms, one dropout
   cost little more than its own length. Do any panels have links that are both distant and patchy?

### What else was tried, and was right
- The real `serve` and `panel` on about 90 runs that were forecast to keep time, at 10 to 1,000 million
  bits a second, with up to 120 new tiles in a frame. Every checksum was right, and no frame was late.
- 114 drawn runs at exactly the suggested speed, up to 902 fps, through a relay with the stated speed and
  round trip. Every checksum was right, and no frame was more than 8 ms late.
- Outages of 5 to 8 s in either direction or both, a link 50 times slower than `--link`, and a lost last
  report. Also the server or the panel suspended for 3 s, and for 12 s, which restarts the run.
- `panel` on a terminal, with each pixel of two laps and the dark frame compared with the example's file.
- 20 panels at 1,000 fps for 90 s. Memory didn't grow, and the idle server then used no processor time.
- Files of up to 160,000 frames and as many tiles, whose time and memory grew in proportion.
- Files with tabs, bare CRs, UTF-16 or odd spaces, times such as `1.5h` and `1d`, repeated options, and a
  second server on a wildcard address with the same port.
