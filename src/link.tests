import ./samples { at }

const megabit = Link { speed: 1_000_000, round_trip: 0s }

// Sends 77-byte datagrams, which take a millisecond each, for as long as the pacer allows.
fn Pacer.burst(edit self, ms: Int) -> Int {
  var count = 0
  while @is_free(at(ms)) {
    @charge(77, at(ms))
    count += 1
  }

  count
}

test "a datagram's time includes its headers, and is rounded up" {
  expect megabit.time_to_send(77) == 1ms
  expect Link { speed: 10_000_000_000, round_trip: 0s }.time_to_send(10) == 1us
}

test "a timer that fires a little late costs none of the link's speed" {
  var pacer = Pacer.new(megabit, at(0)), count = 0
  for ms in 0..=999 by 3 { count += pacer.burst(ms) }
  expect count == 1000
}

test "idle time isn't saved up for a burst" {
  var pacer = Pacer.new(megabit, at(0))
  expect pacer.burst(60_000) == 6
}
