import ./samples { at }
import ./wire { Layout, Load }

const load = ToPanel.load(Load { slot: 2, version: 5, pixels: [] })
const layout = ToPanel.layout(Layout { number: 3, beats: 1, slots: [] })

fn stops_repeats(message: ToPanel, report: Report) -> Bool {
  var outbox = Outbox.new()
  outbox.add(message, 40ms, at(0))
  outbox.acknowledge(report)
  outbox.next_due_at() is none
}

test stops_repeats {
  load, Report { shown: 0, receipt: :load(2, 5) }  => true
  load, Report { shown: 0, receipt: :load(2, 4) }  => false
  load, Report { shown: 0, receipt: :load(1, 5) }  => false
  load, Report { shown: 9 }                        => false
  layout, Report { shown: 0, receipt: :layout(3) } => true
  layout, Report { shown: 3, receipt: :layout(4) } => false
  layout, Report { shown: 4 }                      => true
  :start, Report { shown: 0 }                      => false
  :start, Report { shown: 1 }                      => true
}

// Sends what's due, and returns its message.
fn Outbox.repeat(edit self, ms: Int) -> ToPanel? {
  position = try @find_due(at(ms))
  @note_repeat(position, at(ms))
  @entries[position].message
}

const later = ToPanel.load(Load { slot: 3, version: 1, pixels: [] })
const later_receipt = Report { shown: 0, receipt: :load(3, 1) }

test "messages fall due in order, once a later one has been answered" {
  var outbox = Outbox.new()
  outbox.add(load, 80ms, at(0))
  outbox.add(layout, 40ms, at(10))
  outbox.add(later, 40ms, at(20))
  outbox.acknowledge(later_receipt)
  expect outbox.next_due_at() == at(50) and outbox.repeat(49) is none
  expect outbox.repeat(100) == layout and outbox.repeat(100) == load
  expect outbox.repeat(100) is none
  expect outbox.entries.map(entry => (entry.message, entry.wait)) == [(load, 160ms), (layout, 80ms)]
}

test "until then only the last one is repeated" {
  var outbox = Outbox.new()
  outbox.add(load, 40ms, at(0))
  outbox.add(later, 40ms, at(10))
  expect outbox.next_due_at() == at(50)
  expect outbox.repeat(50) == later and outbox.repeat(129) is none and outbox.repeat(130) == later
  outbox.acknowledge(later_receipt)
  expect outbox.repeat(140) == load
}

test "the answer to a repeat may be for the first try, so it says nothing of what was sent since" {
  var outbox = Outbox.new()
  outbox.add(layout, 40ms, at(0))
  outbox.add(later, 40ms, at(10))
  outbox.acknowledge(later_receipt)
  outbox.add(load, 40ms, at(20))
  expect outbox.repeat(40) == layout
  outbox.add(:start, 1s, at(50))
  outbox.acknowledge(Report { shown: 0, receipt: :layout(3) })
  expect outbox.next_due_at() == at(1050)
}

test "when repeats are lost too, the newest is tried again, and its answer brings all the rest" {
  var outbox = Outbox.new()
  outbox.add(load, 80ms, at(0))
  outbox.add(layout, 40ms, at(10))
  outbox.add(:start, 40ms, at(15))
  outbox.add(later, 40ms, at(20))
  outbox.acknowledge(later_receipt)
  expect outbox.repeat(100) == layout
    and outbox.repeat(101) == :start
    and outbox.repeat(102) == load
  expect outbox.repeat(500) == :start and outbox.repeat(500) is none
  outbox.acknowledge(Report { shown: 1 })
  expect outbox.repeat(510) == layout and outbox.repeat(510) == load
}

test "the wait stops growing at a second, and never shrinks" {
  (wait, next_wait) = each((640ms, 1s), (2s, 2s))
  var outbox = Outbox.new()
  outbox.add(load, wait, at(0))
  expect outbox.repeat(5000) == load and outbox.next_due_at() == at(5000) + next_wait
}
