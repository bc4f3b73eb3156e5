#!/usr/bin/env python3
"""Plays an animation from the built server to several controllers at once, over real sockets.

The controllers are written from PROTOCOL.md alone. Each loses, repeats and delays packets in both
directions, and checks its picture against the animation after every packet. Ten of its frames are
played ten times, so that some packets come several laps late. It's served twice, the second time
with --end-dark.
"""
import heapq, itertools, random, select, socket, struct, time
from support import HOST, PORT, serving, write_animation

SLOTS, CELLS, PANELS = 12, 6, 8
LOOP, END, LAPS = 70, 80, 10
rng = random.Random(1)
in_file = [[rng.randrange(26) for _ in range(CELLS)] for _ in range(150)]
written_out = in_file[:LOOP] + in_file[LOOP:END] * LAPS + in_file[END:]
pictures = [[bytes([tile, 1, 2]) for tile in frame] for frame in written_out]
later, order = [], itertools.count()


def unreliably(action, packet):
    delays = [] if rng.random() < 0.1 else [rng.random() * 0.004]
    if rng.random() < 0.3:
        delays.append(rng.random())
    for delay in delays:
        heapq.heappush(later, (time.monotonic() + delay, next(order), action, packet))


class Controller:
    def __init__(self, frames):
        self.frames = frames
        self.socket = socket.socket(socket.AF_INET, socket.SOCK_DGRAM)
        self.socket.connect((HOST, PORT))
        self.nonce, self.stream = rng.randbytes(8), None
        self.slots, self.queue, self.screen = [(0, b"")] * SLOTS, {}, None
        self.shown, self.due_at, self.speak_at, self.stale_loads = 0, None, 0, 0

    def fileno(self):
        return self.socket.fileno()

    def report(self, receipt=b""):
        unreliably(self.socket.send, b"TR" + self.stream + struct.pack(">I", self.shown) + receipt)
        self.speak_at = time.monotonic() + 0.2

    def check(self, number, layout):
        assert [self.slots[slot][1] for slot in layout] == self.frames[number], f"frame {number} is wrong"

    def receive(self, packet):
        kind, token, body = packet[:2], packet[2:10], packet[10:]
        if kind == b"TW" and token == self.nonce and not self.stream:
            self.stream = body[:8]
            assert struct.unpack(">5HI", body[8:]) == (1, 1, CELLS, 1, 100, len(self.frames))
            self.report()
        elif token != self.stream:
            return
        elif kind == b"TL":
            slot, version = struct.unpack(">BI", body[:5])
            self.stale_loads += version < self.slots[slot][0]
            if version > self.slots[slot][0]:
                self.slots[slot] = (version, body[5:])
            self.report(struct.pack(">BI", slot, self.slots[slot][0]))
        elif kind == b"TF":
            number, beats = struct.unpack(">IH", body[:6])
            assert number < self.shown + 8, "the server overfilled the queue"
            if number >= self.shown:
                self.queue[number] = (beats, body[6:])
            self.report(body[:4])
        elif kind == b"TS" and self.due_at is None:
            self.due_at = time.monotonic()

        if self.screen:
            self.check(self.shown - 1, self.screen)
        for number, (_, layout) in self.queue.items():
            self.check(number, layout)

    def tick(self, now):
        if self.due_at is not None and now >= self.due_at and self.shown in self.queue:
            beats, self.screen = self.queue.pop(self.shown)
            self.shown, self.due_at = self.shown + 1, now + beats / 100
            self.report()
        elif now >= self.speak_at and self.stream:
            self.report()
        elif now >= self.speak_at:
            unreliably(self.socket.send, b"TH" + self.nonce + struct.pack(">H20x", SLOTS))
            self.speak_at = now + 0.5


def play(frames):
    panels = [Controller(frames) for _ in range(PANELS)]
    deadline = time.monotonic() + 120
    while any(panel.shown < len(frames) for panel in panels):
        for panel in select.select(panels, [], [], 0.001)[0]:
            unreliably(panel.receive, panel.socket.recv(2000))
        now = time.monotonic()
        assert now < deadline, "a stream got stuck"
        while later and later[0][0] <= now:
            _, _, action, packet = heapq.heappop(later)
            action(packet)
        for panel in panels:
            panel.tick(now)
    assert all(panel.stale_loads for panel in panels), "no duplicate came late enough to matter"

    # What's still on its way comes after the last frame, and has to leave it as it is.
    while later:
        _, _, action, packet = heapq.heappop(later)
        action(packet)


colors = {chr(97 + tile): f"{tile:02x}0102" for tile in range(26)}
write_animation("laps.tiles", 1, (CELLS, 1), list(colors), [(1, cells) for cells in in_file], colors, (LOOP, END))
options = f"--laps {LAPS} --slots {SLOTS} --fps 100 --link 1000000 --round-trip 4ms"
with serving("laps.tiles", options):
    play(pictures)
with serving("laps.tiles", f"{options} --end-dark"):
    play(pictures + [[bytes(3)] * CELLS])
