// The messages that a panel hasn't acknowledged yet, and when to send each again.
import ./wire { Report, ToPanel }

// The wait doubles with each try, up to this, so that repeats don't swamp a struggling link.
const longest_wait = 1s

pub data Unanswered { message: ToPanel, wait: Duration, repeat_at: MonotonicTime }

pub type Outbox { pub readonly entries: List<Unanswered> = [] }

pub fn Outbox.new() -> Outbox { Outbox {} }

pub fn Outbox.add(edit self, take message: ToPanel, wait: Duration, sent_at: MonotonicTime) {
  @entries.push(Unanswered { message, wait, repeat_at: sent_at + wait })
}

// Removes the entry that's been due for longest, and returns its message with the wait to use next.
pub fn Outbox.take_due(edit self, now: MonotonicTime) -> (ToPanel, Duration)? {
  position = try @entries.find_min_by(entry => entry.repeat_at)
  if now < @entries[position].repeat_at { return none }
  Unanswered { message, wait, .. } = @entries.remove(position)
  (message, max(wait, min(wait * 2, longest_wait)))
}

pub fn Outbox.next_due_at(self) -> MonotonicTime? {
  @entries.min_by(entry => entry.repeat_at)?.repeat_at
}

fn is_answered_by(message: ToPanel, report: Report) -> Bool {
  match message {
    :load(load) => report.receipt == :load(load.slot, load.version)
    :layout(layout) => report.receipt == :layout(layout.number) or report.shown > layout.number
    :start => report.shown > 0
    :ping | :welcome(_) | :too_few_slots(_) => true
  }
}

pub fn Outbox.acknowledge(edit self, report: Report) {
  @entries.retain(entry => not is_answered_by(entry.message, report))
}
