import random
import ./animation { Lap }
import ./laps { Run }
import ./samples { at, drawn_words, ending_dark, lan, lettered, scrolling }
import ./trial { Trial, pictures_of, pictures_of_words }

fn describe(message: ToPanel) -> Text {
  match message {
    :load(load) => "{Char(load.pixels[0])}"
    :layout(layout) => "{layout.number}"
    :start => "start"
    :ping => "ping"
    :welcome(_) | :too_few_slots(_) => panic("a stream doesn't send that")
  }
}

// Describes what's sent between two times, if no report arrives.
fn Stream.sends(edit self, from_ms: Int, to_ms: Int) -> Text {
  var sent = List<Text>()
  for ms in from_ms..to_ms {
    while @next_message(at(ms)) is some(message) { sent.push(describe(message)) }
  }

  sent.join(" ")
}

test "tiles are repeated until they're confirmed, and only then are frames released" {
  var stream = Stream.new(Setup.new(lettered("a b"), 2, lan, 10), at(0))
  expect stream.sends(0, 30) == "a b"
  stream.receive(Report { shown: 0, receipt: :load(1, 1) })
  expect stream.sends(30, 200) == "a a"
  stream.receive(Report { shown: 0, receipt: :load(0, 1) })
  expect stream.sends(200, 210) == "0 1"
  for number in 0..2 {
    stream.receive(Report { shown: 0, receipt: :layout(u32(number)) })
  }

  expect stream.sends(210, 270) == "start start"
  stream.receive(Report { shown: 1 })
  expect stream.sends(270, 2500) == "ping ping" and not stream.is_finished()
  stream.receive(Report { shown: 2 })
  expect stream.is_finished()
}

test "after an outage, the first answer brings all that was lost again" {
  var stream = Stream.new(Setup.new(lettered("ab cd"), 4, lan, 10), at(0))
  expect stream.sends(0, 200) == "a b c d d d"
  stream.receive(Report { shown: 0, receipt: :load(3, 1) })
  expect stream.sends(200, 210) == "a b c"
}

test "a ping comes after a second with nothing to say, even if the link was lent meanwhile" {
  var stream = Stream.new(Setup.new(lettered("a a"), 1, lan, 10), at(0))
  expect stream.sends(0, 1) == "a"
  stream.receive(Report { shown: 0, receipt: :load(0, 1) })
  expect stream.sends(1, 10) == "0 1"
  stream.receive(Report { shown: 1, receipt: :layout(1) })
  expect stream.sends(10, 11) == "start"
  stream.receive(Report { shown: 1 })
  expect stream.lend_link(32, at(500)) and not stream.lend_link(0, at(495))
  expect stream.sends(500, 1005) == "" and stream.sends(1005, 1010) == "ping"
}

// Loses a third of the packets, and delivers the rest up to three times. Most copies take a few
// milliseconds, and some take long enough for their slot to have been loaded several times over.
fn bad_network(edit rng: random.Rng) -> List<Int> {
  if rng.below(3) == 0 { return [] }
  copies = rng.between(1, 3)
  List.filled_by(copies, _ => {
    longest = if rng.below(3) == 0 { 1500 } else { 20 }
    rng.below(longest)
  })
}

// `words` has one for each frame of the run.
fn play_on_bad_network(setup: Setup, words: Str, seed: u32) {
  var trial = Trial.new(setup, pictures_of_words(words), step_ms: 10), rng = random.stream(seed, 1)
  while not trial.stream.is_finished() {
    trial.step(_ => bad_network(edit rng))
    expect trial.ms < 600_000
  }

  trial.check_ending()
}

test "on a bad network, the panel shows every frame and never a wrong tile" (seed: u32) {
  var rng = random.new(seed)
  words = drawn_words(edit rng, 30, cells: 3, tile_count: 10)
  animation = lettered(words.join(" "))
  setup = Setup.new(animation, Run.new(animation).slots_needed() + rng.below(3), lan, 50)
  play_on_bad_network(setup, words.join(" "), seed)
}

test "packets that come laps late never change the picture" (seed: u32) {
  var rng = random.new(seed)
  words = drawn_words(edit rng, 6, cells: 3, tile_count: 10)
  animation = lettered(words.join(" "), lap: Lap { start: 1, end: 5 })
  setup = Setup.new(animation, Run.new(animation, 7).slots_needed(), lan, 50, :laps(7))
  lap = "{words[1..5].join(" ")} "
  play_on_bad_network(setup, "{words[0]} {lap.repeat(7)}{words[5]}", seed)
}

test "on a bad network, a run that ends dark is black at its end, and nowhere else" (seed: u32) {
  var rng = random.new(seed)
  words = drawn_words(edit rng, 4, cells: 3, tile_count: 10)
  animation = ending_dark(lettered(words.join(" ")))
  setup =
    Setup.new(animation, Run.new(animation, 3).slots_needed() + rng.below(3), lan, 50, :laps(3))
  lap = "{words.join(" ")} "
  play_on_bad_network(setup, "{lap.repeat(3)}\0\0\0", seed)
}

type Losses = first_tries | outages | scattered_both_ways | receipts

// It may take one wait before a repeat, and then a round trip each for that repeat, the other
// loads, the layouts and the start, with one to spare. None of that depends on the number of tiles.
test "whatever was lost, a panel is playing within a wait and a few round trips of the last loss" (
  seed: u32,
  losses: Losses,
) {
  var rng = random.new(seed)
  columns = rng.between(16, 60)
  one_way_ms = 5 * rng.between(1, 100)
  animation = scrolling(3, columns, rng.between(columns / 2, columns), 1)
  line = Link { speed: 10_000_000, round_trip: 2ms * one_way_ms }
  setup = Setup.new(animation, Run.new(animation).slots_needed() + rng.below(40), line, 50)
  var trial = Trial.new(setup, pictures_of(animation), step_ms: 5)
  limit_ms = max(1000, 4 * one_way_ms + 25) + 5 * 2 * one_way_ms + 100
  (count, up_ms, down_ms) = (rng.between(1, 3), rng.between(50, 500), rng.between(200, 2000))
  var calm_since = 0
  while not trial.stream.is_finished() {
    (ms, shown) = (trial.ms, trial.changes.size)
    trial.step(sending => {
      // A ping does nothing, so losing one is no excuse for a wait.
      if sending is :to_panel(:ping, _) { return [] }
      is_lost = ms < 12_000 and match losses {
        :first_tries => sending is :to_panel(_, tries) and tries <= count
        :outages => ms % (up_ms + down_ms) < down_ms
        :scattered_both_ways => rng.below(count + 1) > 0
        :receipts => sending is :report and ms % (up_ms + down_ms) < down_ms
      }

      if is_lost { calm_since = ms }
      if is_lost { [] } else { [one_way_ms] }
    })

    if trial.changes.size > shown { calm_since = ms }
    expect ms - calm_since <= limit_ms
  }

  trial.check_ending()
}

// Answers take fifteen times the wait. Early on some packets are lost or overtaken, which rightly
// brings repeats. Those mustn't be taken as signs of further losses, or they'd never stop.
test "once answers are merely slow, only the newest message is repeated" (
  seed: u32,
  was_lossy: Bool,
) {
  var rng = random.new(seed)
  columns = rng.between(1, 8)
  animation = scrolling(120, columns, columns, 1)
  setup = Setup.new(animation, rng.between(16, 200), lan, rng.between(5, 12))
  var trial = Trial.new(setup, pictures_of(animation), step_ms: 5)
  var newest = ToPanel.ping, older_repeated_ms = 0
  while not trial.stream.is_finished() {
    var has_repeated_older = false
    is_troubled = trial.ms < 4000
    trial.step(sending => {
      if sending is :to_panel(message, tries) {
        if message is :ping { return [] }
        if tries == 1 { newest = message }
        if message != newest { has_repeated_older = true }
      }

      usual_ms = if sending is :report { 600 } else { 5 }
      if not is_troubled or rng.below(8) > 0 { return [usual_ms] }
      if was_lossy { [] } else { [usual_ms + rng.below(300)] }
    })

    if has_repeated_older { older_repeated_ms = trial.ms }
  }

  expect older_repeated_ms < 7000 and trial.ms > 10_000
  trial.check_ending()
}

test "a copy of each load and layout that comes a lap later changes nothing" {
  setup = Setup.new(lettered("aa bb cc"), 2, lan, 5, :laps(3))
  var trial = Trial.new(setup, pictures_of_words("aa bb cc ".repeat(3)), step_ms: 1)
  while trial.ms < 3000 {
    trial.step(sending => if sending is :to_panel(:load(_) | :layout(_), _) {
      [0, 600]
    } else {
      [0]
    })
  }

  expect trial.changes.all(change => change.late_by == 0s)
  trial.check_ending()
}

test "a stream that's restarted in a later lap begins with the opening" {
  animation = lettered("a b c", lap: Lap { start: 1, end: 3 })
  setup = Setup.new(animation, 3, lan, 10, :laps(9))
  var stream = Stream.new(setup, at(0))
  expect stream.sends(0, 10) == "a b c"
  for slot in 0..3 {
    stream.receive(Report { shown: 0, receipt: :load(u8(slot), 1) })
  }

  expect stream.sends(10, 20) == "0 1 2 3 4 5 6 7"
  stream.receive(Report { shown: 6 })
  stream.restart(setup, at(20))
  expect stream.sends(20, 30) == "a b c"
  stream.receive(Report { shown: 0, receipt: :load(0, 1) })
  expect stream.sends(30, 40) == "0"
}

test "no stretch of time carries more than the link allows, repeats included" {
  slow = Link { speed: 9600, round_trip: 0s }
  var stream = Stream.new(Setup.new(lettered("abcd efgh", tile_side: 4), 8, slow, 10), at(0))
  var sent = List<(Int, Int)>()
  for ms in 0..60_000 {
    // This shows that the other seven tiles were lost, so they're all due at once.
    if ms == 10_000 { stream.receive(Report { shown: 0, receipt: :load(7, 1) }) }
    while stream.next_message(at(ms)) is some(message) {
      sent.push((ms, 8 * (wire.encode_to_panel(0, message).size + 48)))
    }
  }

  expect sent.size > 50
  for last in 0..sent.size {
    var bits = 0
    for first in reverse 0..last {
      bits += sent[first].1
      expect bits * 1000 <= 9600 * (sent[last].0 - sent[first].0 + 5)
    }
  }
}

type Small = u8 where it <= 9

// One task serves every panel, so a panic here would stop them all.
test "a panel that reports nonsense can't break its stream" (lies: List<(Small, Small, Small)>) {
  var stream = Stream.new(Setup.new(lettered("a b c a d b e a"), 3, lan, 10), at(0))
  for step, (shown, slot, version) in lies {
    _ = stream.sends(step * 10, step * 10 + 10)
    for each_slot in 0..=slot {
      stream.receive(Report { shown, receipt: :load(each_slot, version % 4) })
    }

    stream.receive(Report { shown, receipt: :layout(version) })
    expect stream.outbox.entries.size <= 3 + wire.max_queued_frames + 1
  }
}
