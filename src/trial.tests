// Joins a real stream to a real panel, over a network that each test decides on. Whatever that
// network does, a trial checks the panel's picture after every packet.
import ./animation { Animation, Pixels }
import ./panel { Change, Panel }
import ./samples { at }
import ./setup { Setup }
import ./stream { Stream }
import ./wire { Report, ToPanel }

pub type Picture = List<Pixels>

// What a panel shows for each word, if its tiles are from `lettered` and have one pixel.
pub fn pictures_of_words(words: Str) -> List<Picture> {
  words.words().map(word => word.bytes.map(letter => List.filled(3, letter)))
}

// What a panel shows for each frame, in a run of one lap.
pub fn pictures_of(animation: Animation) -> List<Picture> {
  animation.frames.map(frame => frame.cells.map(cell => copy animation.tiles[frame.tiles[cell]]))
}

// A packet that's handed to the network. `tries` counts the times that its message has been sent.
pub type Sending = to_panel(message: ToPanel, tries: Int) | report

pub type Trial {
  pub readonly stream: Stream,
  pub readonly ms: Int = 0,
  pub readonly changes: List<Change> = [],  // one for each frame that has gone on screen
  panel: Panel,
  pictures: List<Picture>,
  step_ms: Int,
  down: List<(Int, ToPanel)> = [],  // each with the time at which it arrives
  up: List<(Int, Report)> = [],
  tries: Map<List<u8>, Int> = Map(),
}

// `pictures` has what the panel should show for each frame of the run.
pub fn Trial.new(setup: Setup, take pictures: List<Picture>, step_ms: Int) -> Trial {
  panel = Panel.new(setup.welcome(1), setup.slot_count)
  Trial { stream: Stream.new(setup, at(0)), panel, pictures, step_ms }
}

fn take_arrived<T: Copy>(edit in_flight: List<(Int, T)>, ms: Int) -> List<T> {
  arrived = in_flight.filter(((due, _)) => due <= ms).map(((_, packet)) => packet)
  in_flight.retain(((due, _)) => due > ms)
  arrived
}

fn Trial.check_picture(self) {
  if @changes.is_empty() {
    expect @panel.picture().is_empty()
  } else {
    expect @panel.picture() == @pictures[@changes.size - 1]
  }
}

// `network` returns how many milliseconds each copy of a packet takes, so no copies is a loss.
pub fn Trial.step(edit self, network: fn(Sending) -> List<Int>) {
  @ms += @step_ms
  for report in take_arrived(edit @up, @ms) { @stream.receive(report) }
  while @stream.next_message(at(@ms)) is some(message) {
    // A frame that's yet to be shown is only sent when the panel really holds its tiles.
    if message is :layout(layout) and layout.number >= @panel.shown {
      expect layout.slots.map(slot => copy @panel.slots[slot].pixels) == @pictures[layout.number]
    }

    edit tries = @tries.get_or_insert(wire.encode_to_panel(1, message), 0)
    tries += 1
    for delay in network(:to_panel(message, tries)) { @down.push((@ms + delay, message)) }
  }

  var reports = List<Report>()
  for message in take_arrived(edit @down, @ms) {
    if @panel.receive(message, at(@ms)) is some(report) { reports.push(report) }
    @check_picture()
  }

  change = @panel.advance(at(@ms))
  if change is some(made) {
    @changes.push(made)
    @check_picture()
  }

  if change is not none or @ms % 200 == 0 { reports.push(Report { shown: @panel.shown }) }
  for report in reports {
    for delay in network(:report) { @up.push((@ms + delay, report)) }
  }
}

// Every frame has been shown, and the last stays as it is, whatever is still on its way.
pub fn Trial.check_ending(edit self) {
  expect @stream.is_finished() and @changes.size == @pictures.size
  for message in take_arrived(edit @down, Int.max_value()) {
    _ = @panel.receive(message, at(@ms))
    expect @panel.advance(at(@ms + 600_000)) is none
    @check_picture()
  }
}
