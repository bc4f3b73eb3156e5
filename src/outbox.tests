import ./samples { at }
import ./wire { Layout, Load }

const load = ToPanel.load(Load { slot: 2, version: 5, pixels: [] })
const layout = ToPanel.layout(Layout { number: 3, beats: 1, slots: [] })

fn stops_repeats(message: ToPanel, report: Report) -> Bool {
  var outbox = Outbox.new()
  outbox.add(message, 40ms, at(0))
  outbox.acknowledge(report)
  outbox.next_due_at() is none
}

test stops_repeats {
  load, Report { shown: 0, receipt: :load(2, 5) }  => true
  load, Report { shown: 0, receipt: :load(2, 4) }  => false
  load, Report { shown: 0, receipt: :load(1, 5) }  => false
  load, Report { shown: 9 }                        => false
  layout, Report { shown: 0, receipt: :layout(3) } => true
  layout, Report { shown: 3, receipt: :layout(4) } => false
  layout, Report { shown: 4 }                      => true
  :start, Report { shown: 0 }                      => false
  :start, Report { shown: 1 }                      => true
}

test "messages fall due in order" {
  var outbox = Outbox.new()
  outbox.add(load, 80ms, at(0))
  outbox.add(layout, 40ms, at(10))
  expect outbox.next_due_at() == at(50) and outbox.take_due(at(49)) is none
  expect outbox.take_due(at(100)) == (layout, 80ms)
  expect outbox.take_due(at(100)) == (load, 160ms)
  expect outbox.take_due(at(100)) is none
}

test "the wait stops growing at a second, and never shrinks" {
  (wait, next_wait) = each((640ms, 1s), (2s, 2s))
  var outbox = Outbox.new()
  outbox.add(load, wait, at(0))
  expect outbox.take_due(at(5000)) == (load, next_wait)
}
