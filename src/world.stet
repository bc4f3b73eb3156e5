// The proof that a panel never shows a wrong tile. Nothing here is part of the built program.
//
// A World is the real Stream and the real Panel, with the worst network between them: it keeps
// every message forever, and may deliver any of them at any time, as often as it likes or never.
import ./animation { Pixels }
import ./ledger { Ledger }
import ./panel { Panel, SlotCount }
import ./setup { Setup }
import ./stream { Stream }
import ./wire { Report, ToPanel }

pub type World {
  stream: Stream,
  panel: Panel,
  messages: List<ToPanel> = [],
  reports: List<Report> = [],
}
  claim slots_agree(@stream.ledger, @panel)
  claim frames_agree(@stream.ledger, @panel)
  claim @panel.welcome.frame_count == @stream.ledger.run.frames.size
  claim every message in @messages { ledger.stands_behind(@stream.ledger, message) }
  claim every report in @reports { is_truthful(report, @panel) }
  claim every method { @stream.ledger.run == old @stream.ledger.run }

// A panel's slot is never ahead of the ledger's. Once it has caught up, which it has if the ledger
// says that it's confirmed, it holds the ledger's tile.
spec fn slots_agree(books: Ledger, panel: Panel) -> Bool {
  books.slots.size <= panel.slots.size and every at, slot in books.slots {
    panel.slots[at].version <= slot.version
      and (if slot.is_confirmed { panel.slots[at].version == slot.version })
      and if panel.slots[at].version == slot.version and slot.tile is some(tile) {
        tile < books.run.animation.tiles.size
          and panel.slots[at].pixels == books.run.animation.tiles[tile]
      }
  }
}

// A panel has only layouts that were released, and the ledger never thinks that it's further on.
spec fn frames_agree(books: Ledger, panel: Panel) -> Bool {
  books.shown <= panel.shown
    and (every queued in panel.queue { books.layouts.has(queued.layout) })
    and if panel.on_screen is some(layout) {
      books.layouts.has(layout) and layout.number + 1 == panel.shown
    } else {
      panel.shown == 0
    }
}

// A report may be out of date, but it never says more than is so.
spec fn is_truthful(report: Report, panel: Panel) -> Bool {
  report.shown <= panel.shown
    and if report.receipt is :load(slot, version) {
      slot < panel.slots.size and version <= panel.slots[slot].version
    }
}

pub fn World.new(setup: Setup, panel_slots: SlotCount, now: MonotonicTime) -> World {
  proved require panel_slots >= setup.slot_count
  claim result.stream.ledger.run == setup.run

  World { stream: Stream.new(setup, now), panel: Panel.new(setup.welcome(0), panel_slots) }
}

pub fn World.server_sends(edit self, now: MonotonicTime) {
  if @stream.next_message(now) is some(message) { @messages.push(message) }
}

pub fn World.server_receives(edit self, which: Size) {
  if @reports.get(which) is some(report) { @stream.receive(report) }
}

pub fn World.panel_receives(edit self, which: Size, now: MonotonicTime) {
  message = @messages.get(which) else return
  if @panel.receive(message, now) is some(report) { @reports.push(report) }
}

pub fn World.panel_advances(edit self, now: MonotonicTime) { _ = @panel.advance(now) }

pub fn World.panel_reports(edit self) { @reports.push(Report { shown: @panel.shown }) }

// After any steps at all, each cell shows exactly the tile that the run has there, written out.
// The network still has every packet of the earlier laps, so this covers those too.
pub fn World.picture(self) -> List<Pixels> {
  spec run = @stream.ledger.run
  claim if @panel.on_screen is some(layout) {
    layout.number + 1 == @panel.shown
      and result.size == run.frames[layout.number].cells.size
      and every cell, position in run.frames[layout.number].cells {
        result[cell] == run.animation.tiles[run.frames[layout.number].tiles[position]]
      }
  }

  // Rule 9. Once the panel has shown as many frames as its welcome gave, all of it is black.
  claim if run.animation.ends_dark() and @panel.shown == @panel.welcome.frame_count {
    result.size == run.animation.shape.cell_count()
      and every pixels in result { animation.is_black(pixels, run.animation.shape) }
  }

  @panel.picture()
}
