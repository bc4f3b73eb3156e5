import ./animation { Shape }
import ./samples { at }

// It has two cells of one pixel, and three slots. A beat lasts for 100 ms.
fn new_panel(frame_count: u32 = 20) -> Panel {
  shape = Shape { tile_width: 1, tile_height: 1, columns: 2, rows: 1 }
  Panel.new(Welcome { stream: 1, shape, fps: 10, frame_count }, 3)
}

fn load(slot: u8, version: u32, gray: u8) -> ToPanel {
  :load(Load { slot, version, pixels: [gray, gray, gray] })
}

fn layout(number: u32, slots: [u8] = [0, 1]) -> ToPanel {
  :layout(Layout { number, beats: 2, slots })
}

fn Panel.receive_all(edit self, messages: [ToPanel], ms: Int = 0) {
  for message in messages { _ = @receive(message, at(ms)) }
}

test "a delayed duplicate doesn't restore a slot's older contents" {
  var panel = new_panel()
  panel.receive_all([load(0, 1, 10), load(0, 2, 20), layout(0, [0, 0]), :start])
  _ = panel.advance(at(0))
  expect panel.receive(load(0, 1, 10), at(0)) == Report { shown: 1, receipt: :load(0, 2) }
  expect panel.picture() == [[20, 20, 20], [20, 20, 20]]
}

test "nothing is shown before the start" {
  var panel = new_panel()
  panel.receive_all([layout(0)])
  expect panel.advance(at(5000)) is none and panel.picture().is_empty()
  panel.receive_all([:start], 6000)
  expect panel.advance(at(6000)) == Change { number: 0, late_by: 0s }
}

test "frames keep to their beats, despite a late timer and a repeated start" {
  var panel = new_panel(frame_count: 3)
  panel.receive_all([layout(2), layout(1), layout(0), :start])
  _ = panel.advance(at(0))
  panel.receive_all([:start], 50)
  expect panel.advance(at(199)) is none
  expect panel.advance(at(230)) == Change { number: 1, late_by: 0s }
  expect panel.next_change_at() == at(400) and panel.ends_at() is none
  _ = panel.advance(at(400))
  expect panel.ends_at() == at(600)
}

test "a missing frame is waited for, and then gets all its beats" {
  var panel = new_panel()
  panel.receive_all([layout(0), layout(2), :start])
  _ = panel.advance(at(0))
  expect panel.advance(at(900)) is none
  panel.receive_all([layout(1)], 950)
  expect panel.advance(at(950)) == Change { number: 1, late_by: 750ms }
  expect panel.next_change_at() == at(1150)
}

test "a repeated layout is acknowledged again, but not kept again" {
  var panel = new_panel()
  panel.receive_all([layout(0), layout(1), :start])
  _ = panel.advance(at(0))
  number = each(u32(0), 1)
  expect panel.receive(layout(number), at(0)) == Report { shown: 1, receipt: :layout(number) }
  expect panel.queue.size == 1
}

test "a message that doesn't fit the panel changes nothing, and isn't acknowledged" {
  var panel = new_panel(frame_count: each(u32(8), 20))
  short_tile = ToPanel.load(Load { slot: 0, version: 1, pixels: [1] })
  message = each(load(3, 1, 10), short_tile, layout(0, [0]), layout(0, [0, 3]), layout(8))
  expect panel.receive(message, at(0)) is none
  expect panel.queue.is_empty() and panel.slots == new_panel().slots
}

test "a layout for a frame after the last is ignored" {
  var panel = new_panel(frame_count: 3)
  expect panel.receive(layout(3), at(0)) is none and panel.queue.is_empty()
}
