// The server's side of one panel's stream: what to send next, and when.
import ./animation
import ./ledger { Ledger }
import ./link { Link, Pacer, Sent }
import ./outbox { Outbox }
import ./planner { Planner }
import ./setup { Setup }
import ./wire { Report, ToPanel }

const ping_interval = 1s

// Allows for a round trip that's twice the usual, two other reports ahead of the answer, and a busy
// controller.
fn time_for_answer(link: Link) -> Duration {
  link.round_trip * 2 + link.time_to_send(wire.max_report_bytes) * 3 + 20ms
}

pub type Stream {
  pub readonly ledger: Ledger,
  pub readonly outbox: Outbox,
  planner: Planner,
  pub readonly pacer: Pacer,
  first_wait: Duration,
  ping_at: MonotonicTime,
  has_sent_start: Bool = false,
}
  claim every entry in @outbox.entries { ledger.stands_behind(@ledger, entry.message) }
  claim @planner.tracks(@ledger, @ledger.slots)
  claim animation.fits(@ledger.run.frames, @ledger.slots.size)

pub fn Stream.new(setup: Setup, now: MonotonicTime) -> Stream {
  claim ledger.is_blank(result.ledger, setup.run) and result.pacer.link == setup.link

  books = Ledger.new(setup.run, setup.slot_count)
  Stream {
    ledger: books,
    outbox: Outbox.new(),
    planner: Planner.new(books),
    pacer: Pacer.new(setup.link, now),
    first_wait: time_for_answer(setup.link),
    ping_at: now + ping_interval,
  }
}

// Begins again from the first frame, on a link that may still be carrying what was sent before.
pub fn Stream.restart(edit self, setup: Setup, now: MonotonicTime) {
  claim ledger.is_blank(@ledger, setup.run) and identical(@pacer, old @pacer)

  self = Stream { ..Stream.new(setup, now), pacer: @pacer }
}

// Takes the link for a datagram that isn't part of the stream. Returns false if it's busy.
pub fn Stream.lend_link(edit self, datagram_bytes: Size, now: MonotonicTime) -> Bool {
  claim result == (old @pacer.free_at <= now) and @pacer.link == old @pacer.link
  claim @pacer.sent
    == if result {
      old @pacer.sent + [Sent { at: now, bytes: datagram_bytes }]
    } else {
      old @pacer.sent
    }

  if not @pacer.is_free(now) { return false }
  @pacer.charge(datagram_bytes, now)
  true
}

pub fn Stream.is_finished(self) -> Bool { @ledger.shown == @ledger.run.frame_count }

pub fn Stream.receive(edit self, report: Report) {
  claim has_same_tiles(old @ledger, @ledger) and identical(@pacer, old @pacer)

  if report.receipt is :load(slot, version) { @ledger.confirm(slot, version) }
  @ledger.note_shown(report.shown)
  @outbox.acknowledge(report)
}

spec fn has_same_tiles(before: Ledger, after: Ledger) -> Bool {
  after.run == before.run
    and after.slots.size == before.slots.size
    and every i, slot in after.slots { slot.tile == before.slots[i].tile }
}

// A slot's record changes only for the best trade, and then the message loads that tile, under a
// newer version that's yet to be confirmed.
spec fn trades_well(before: Ledger, after: Ledger, sent: ToPanel?) -> Bool {
  after.run == before.run
    and after.slots.size == before.slots.size
    and every i, slot in after.slots {
      earlier = before.slots[i]
      if sent is some(:load(load)) and load.slot == i and slot.version > earlier.version {
        slot.tile is some(tile)
          and planner.is_best_trade(before, i, tile)
          and load.pixels == after.run.animation.tiles[tile]
          and load.version == slot.version
          and not slot.is_confirmed
      } else {
        slot.tile == earlier.tile
          and slot.version == earlier.version
          and slot.is_confirmed == earlier.is_confirmed
      }
    }
}

spec fn is_caught_up(books: Ledger) -> Bool { planner.is_stocked(books) and not books.is_ready() }

// A layout goes before a load, since a missing tile can only be for a later frame.
fn Stream.new_message(edit self) -> ToPanel? {
  claim trades_well(old @ledger, @ledger, result)
  claim if result is not some(:load(_) | :layout(_)) { is_caught_up(@ledger) and result != :ping }

  if @ledger.release() is some(layout) { return :layout(layout) }

  if @planner.choose(@ledger) is some(choice) {
    spec planned = @ledger.slots.with_item_at(choice.slot, ledger.Slot { tile: choice.tile })
    load = @ledger.load(choice.slot, choice.tile)
    proof planner.stays_on_track(@planner, old @ledger, planned, @ledger)
    return :load(load)
  }

  // The panel starts with its slots and its queue as full as they can be.
  if @has_sent_start or not @outbox.entries.is_empty() { return none }
  @has_sent_start = true
  :start
}

fn Stream.charge(edit self, message: ToPanel, now: MonotonicTime) {
  proved require @pacer.is_free(now)

  @pacer.charge(message.size(), now)
  @ping_at = @pacer.free_at + ping_interval
}

// Returns a message to send now. Call it until it returns none.
pub fn Stream.next_message(edit self, now: MonotonicTime) -> ToPanel? {
  claim if result is some(message) { ledger.stands_behind(@ledger, message) }
  claim trades_well(old @ledger, @ledger, result)

  // The pacer is charged for each message, repeats and pings included, at its size on the wire.
  claim @pacer.link == old @pacer.link
  claim if result is some(message) {
    every id: u64 {
      @pacer.sent
        == old @pacer.sent + [Sent { at: now, bytes: wire.encode_to_panel(id, message).size }]
    }
  } else {
    identical(@pacer, old @pacer)
  }

  // A free link stays quiet only if there's no frame to release and no load that would help.
  claim if result is none and @pacer.free_at <= now { is_caught_up(@ledger) }

  if not @pacer.is_free(now) { return none }

  if @outbox.find_due(now) is some(position) {
    message = @outbox.entries[position].message
    @charge(message, now)
    @outbox.note_repeat(position, @pacer.free_at)
    return message
  }

  if @new_message() is some(message) {
    @charge(message, now)
    @outbox.add(message, @first_wait, @pacer.free_at)
    return message
  }

  if now < @ping_at { return none }
  @charge(:ping, now)
  :ping
}

// Once `next_message(now)` has returned none, this says when to ask again if no report comes first.
pub fn Stream.wake_at(self, now: MonotonicTime) -> MonotonicTime {
  if not @pacer.is_free(now) { return @pacer.free_at }
  min(@outbox.next_due_at() else @ping_at, @ping_at)
}

// A stream never waits forever for room. If it has nothing new to send to a panel that has shown
// every released frame, all it lacks is the receipt for a tile of the next one.
pub proof fn waits_only_for_a_receipt(stream: Stream) {
  spec books = stream.ledger

  require is_caught_up(books) and books.shown == books.released < books.run.frames.size

  claim any slot in books.slots {
    not slot.is_confirmed
      and slot.tile is some(tile)
      and books.run.frames[books.released].tiles.has(tile)
  }

  prove every tile in books.run.frames[books.released].tiles {
    planner.holds(books.slots, tile)
  } by {
    planner.never_stalls(stream.planner, books, tile)
  }
}
