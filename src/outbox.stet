// The messages that a panel hasn't acknowledged yet, and when to send each again.
//
// An answer may be late only because packets are queued on the link, and then repeats would keep
// that queue full. So a message that has had its wait is repeated in just two cases. One is that a
// later message has been answered, which suggests a loss. The other is that it's the last of them
// to have been sent, whose answer will show whether the rest were lost.
import ./wire { Report, ToPanel }

// The wait doubles with each try, up to this, so that repeats don't swamp a struggling link.
const longest_wait = 1s

pub data Unanswered {
  message: ToPanel,
  wait: Duration,
  first_sent_at: MonotonicTime,
  last_sent_at: MonotonicTime,
}

fn Unanswered.repeat_at(self) -> MonotonicTime { @last_sent_at + @wait }

pub type Outbox {
  pub readonly entries: List<Unanswered> = [],  // in the order in which they were last sent

  // A message that was sent this late has been answered. An answer doesn't say which try it's for,
  // so it counts for the first.
  answered_up_to: MonotonicTime = MonotonicTime.distant_past(),
}

pub fn Outbox.new() -> Outbox { Outbox {} }

pub fn Outbox.add(edit self, take message: ToPanel, wait: Duration, sent_at: MonotonicTime) {
  @entries.push(Unanswered { message, wait, first_sent_at: sent_at, last_sent_at: sent_at })
}

// Puts back an entry from `take_due`, once it's been repeated.
pub fn Outbox.put_back(edit self, take entry: Unanswered, sent_at: MonotonicTime) {
  wait = max(entry.wait, min(entry.wait * 2, longest_wait))
  @entries.push(Unanswered { ..entry, wait, last_sent_at: sent_at })
}

// Finds the entry to repeat next, if no report comes first.
fn Outbox.find_next(self) -> Int? {
  if @entries.is_empty() { return none }
  var next = @entries.size - 1
  for position, entry in @entries {
    is_overtaken = entry.last_sent_at < @answered_up_to
    if is_overtaken and entry.repeat_at() < @entries[next].repeat_at() { next = position }
  }

  next
}

// Removes an entry that's due to be repeated, and returns it.
pub fn Outbox.take_due(edit self, now: MonotonicTime) -> Unanswered? {
  position = try @find_next()
  if now < @entries[position].repeat_at() { return none }
  @entries.remove(position)
}

pub fn Outbox.next_due_at(self) -> MonotonicTime? { @entries[try @find_next()].repeat_at() }

fn is_answered_by(message: ToPanel, report: Report) -> Bool {
  match message {
    :load(load) => report.receipt == :load(load.slot, load.version)
    :layout(layout) => report.receipt == :layout(layout.number) or report.shown > layout.number
    :start => report.shown > 0
    :ping | :welcome(_) | :too_few_slots(_) => true
  }
}

pub fn Outbox.acknowledge(edit self, report: Report) {
  for entry in @entries {
    if is_answered_by(entry.message, report) {
      @answered_up_to = max(@answered_up_to, entry.first_sent_at)
    }
  }

  @entries.retain(entry => not is_answered_by(entry.message, report))
}
