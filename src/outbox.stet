// The messages that a panel hasn't acknowledged yet, and when to send each again.
//
// An answer may be late only because packets are queued on the link, and then repeats would keep
// that queue full. So a message that has had its wait is repeated in just two cases. One is that a
// newer message has overtaken it, which suggests a loss. The other is that it's the newest, whose
// answer will show whether the rest were lost.
import ./wire { Report, ToPanel }

// The wait doubles with each try, up to this, so that repeats don't swamp a struggling link.
const longest_wait = 1s

pub data Unanswered {
  message: ToPanel,
  wait: Duration,
  last_sent_at: MonotonicTime,
  is_overtaken: Bool = false,
}

fn Unanswered.repeat_at(self) -> MonotonicTime { @last_sent_at + @wait }

pub type Outbox {
  pub readonly entries: List<Unanswered> = [],  // in the order in which they were first sent
}

pub fn Outbox.new() -> Outbox { Outbox {} }

pub fn Outbox.add(edit self, take message: ToPanel, wait: Duration, sent_at: MonotonicTime) {
  @entries.push(Unanswered { message, wait, last_sent_at: sent_at })
}

pub fn Outbox.note_repeat(edit self, position: Size, sent_at: MonotonicTime) {
  edit entry = @entries[position]
  entry.wait = max(entry.wait, min(entry.wait * 2, longest_wait))
  entry.last_sent_at = sent_at
  entry.is_overtaken = false
}

// Finds the entry to repeat next, if no report comes first.
fn Outbox.find_next(self) -> Size? {
  if @entries.is_empty() { return none }
  var next = @entries.size - 1
  for position, entry in @entries {
    if entry.is_overtaken and entry.repeat_at() < @entries[next].repeat_at() { next = position }
  }

  next
}

// Finds an entry that's due to be repeated.
pub fn Outbox.find_due(self, now: MonotonicTime) -> Size? {
  position = try @find_next()
  if now < @entries[position].repeat_at() { none } else { position }
}

pub fn Outbox.next_due_at(self) -> MonotonicTime? { @entries[try @find_next()].repeat_at() }

fn is_answered_by(message: ToPanel, report: Report) -> Bool {
  match message {
    :load(load) => report.receipt == :load(load.slot, load.version)
    :layout(layout) => report.receipt == :layout(layout.number) or report.shown > layout.number
    :start => report.shown > 0
    :ping | :welcome(_) | :too_few_slots(_) => true
  }
}

// A message that's answered overtakes those that were sent before it both the first time and the
// last. An answer doesn't say which try it's for, so it says nothing of messages that are newer.
pub fn Outbox.acknowledge(edit self, report: Report) {
  var answered_up_to = MonotonicTime.distant_past()
  for edit entry in reverse @entries {
    if is_answered_by(entry.message, report) {
      answered_up_to = max(answered_up_to, entry.last_sent_at)
    } else if entry.last_sent_at < answered_up_to {
      entry.is_overtaken = true
    }
  }

  @entries.retain(entry => not is_answered_by(entry.message, report))
}
