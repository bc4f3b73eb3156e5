// The server's side of one panel's stream: what to send next, and when.
import ./ledger { Ledger }
import ./link { Link, Pacer }
import ./outbox { Outbox }
import ./planner { Planner }
import ./setup { Setup }
import ./wire { Report, ToPanel }

const ping_interval = 1s

// Allows for a round trip that's twice the usual, two other reports ahead of the answer, and a busy
// controller.
fn time_for_answer(link: Link) -> Duration {
  link.round_trip * 2 + link.time_to_send(wire.max_report_bytes) * 3 + 20ms
}

pub type Stream {
  pub readonly ledger: Ledger,
  pub readonly outbox: Outbox,
  planner: Planner,
  pacer: Pacer,
  first_wait: Duration,
  has_sent_start: Bool = false,
}
  claim every entry in @outbox.entries { ledger.stands_behind(@ledger, entry.message) }

pub fn Stream.new(setup: Setup, now: MonotonicTime) -> Stream {
  Stream {
    ledger: Ledger.new(setup.show, setup.slot_count),
    outbox: Outbox.new(),
    planner: Planner.new(setup.show),
    pacer: Pacer.new(setup.link, now),
    first_wait: time_for_answer(setup.link),
  }
}

pub fn Stream.is_finished(self) -> Bool { @ledger.shown == @ledger.show.frames.size }

pub fn Stream.receive(edit self, report: Report) {
  if report.receipt is :load(slot, version) { @ledger.confirm(slot, version) }
  @ledger.note_shown(report.shown)
  @outbox.acknowledge(report)
}

// A layout goes before a load, since a missing tile can only be for a later frame.
fn Stream.new_message(edit self) -> ToPanel? {
  if @ledger.release() is some(layout) { return :layout(layout) }
  if @planner.choose(@ledger) is some(choice) {
    return :load(@ledger.load(choice.slot, choice.tile))
  }

  // The panel starts with its slots and its queue as full as they can be.
  if @has_sent_start or not @outbox.entries.is_empty() { return none }
  @has_sent_start = true
  :start
}

fn Stream.ping_at(self) -> MonotonicTime { @pacer.free_at + ping_interval }

fn Stream.charge(edit self, message: ToPanel, now: MonotonicTime) {
  proved require @pacer.is_free(now)

  @pacer.charge(wire.encode_to_panel(0, message).size, now)
}

// Returns a message to send now. Call it until it returns none.
pub fn Stream.next_message(edit self, now: MonotonicTime) -> ToPanel? {
  claim if result is some(message) { ledger.stands_behind(@ledger, message) }

  if not @pacer.is_free(now) { return none }

  if (@outbox.take_due(now) else @new_message().map(fresh => (fresh, @first_wait)))
      is some((message, wait)) {
    @charge(message, now)
    @outbox.add(message, wait, @pacer.free_at)
    return message
  }

  if now < @ping_at() { return none }
  @charge(:ping, now)
  :ping
}

// Once `next_message(now)` has returned none, this says when to ask again if no report comes first.
pub fn Stream.wake_at(self, now: MonotonicTime) -> MonotonicTime {
  if not @pacer.is_free(now) { return @pacer.free_at }
  min(@outbox.next_due_at() else @ping_at(), @ping_at())
}
