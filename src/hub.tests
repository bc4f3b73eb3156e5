import ./link { Link }
import ./samples { at, lan, lettered }

const nothing_yet = Report { shown: 0 }

// Its peers are numbers, and its animation is one frame.
fn new_hub() -> Hub<Int> { Hub.new<Int>(Setup.new(lettered("a"), 2, lan, 10)) }

const nonce: u64 = 42

// Returns the answer, if it's given at once.
fn Hub.hello(edit self, peer: Peer, slots: u16, id: u64, now: MonotonicTime) -> ToPanel? {
  wire.decode_to_panel(try @greet(peer, nonce, slots, id, now))?.message
}

fn Hub.join(edit self, peer: Peer, id: u64, ms: Int = 0) {
  answer = @hello(peer, 2, id, at(ms))
  expect if @sessions.has(peer) { answer is none } else { answer is some(:welcome(_)) }
  @receive(peer, id, nothing_yet, at(ms))
}

// Returns the peer and the token of each datagram that's sent.
fn Hub.sends(edit self, ms: Int) -> List<(Peer, u64?)> {
  @poll(at(ms)).map(((peer, bytes)) => (peer, bytes.be64(2)))
}

test "nothing is streamed until the id comes back from the same peer" {
  var hub = new_hub()
  _ = hub.hello(1, 2, 77, at(0))
  hub.receive(1, 78, nothing_yet, at(0))
  hub.receive(2, 77, nothing_yet, at(0))
  expect hub.sends(0).is_empty()
  hub.receive(1, 77, nothing_yet, at(0))
  expect hub.sends(0) == [(1, 77)] and hub.take_events() == [(1, :joined)]
}

test "panels that join at the same time each get their own stream" {
  var hub = new_hub()
  for peer in 1..=3 { _ = hub.hello(peer, 2, u64(70 + peer), at(0)) }
  for peer in [2, 3, 1] { hub.receive(peer, u64(70 + peer), nothing_yet, at(0)) }
  expect hub.sends(0) == [(2, 72), (3, 73), (1, 71)]
}

test "a panel that joins again is sent its tile again, whatever the old stream had confirmed" {
  var hub = new_hub()
  receipt = Report { shown: 0, receipt: :load(0, 1) }
  hub.join(1, 77)
  _ = hub.sends(0)
  hub.receive(1, 77, receipt, at(1))
  hub.join(1, 78, 9000)
  load = wire.encode_to_panel(78, :load(wire.Load { slot: 0, version: 1, pixels: "aaa" }))
  expect hub.poll(at(9000)) == [(1, load)]
  hub.receive(1, 77, receipt, at(9001))
  expect hub.poll(at(18_999)) == [(1, load)]
}

test "a panel with too few slots is told how many it needs" {
  var hub = new_hub()
  expect hub.hello(1, 1, 77, at(0)) == :too_few_slots(2)
  hub.receive(1, 77, nothing_yet, at(0))
  expect hub.sends(0).is_empty()
}

test "a delayed report doesn't start a finished stream again" {
  var hub = new_hub()
  hub.join(1, 77)
  _ = hub.sends(0)
  hub.receive(1, 77, Report { shown: 0, receipt: :load(0, 1) }, at(10))
  _ = hub.sends(10)
  hub.receive(1, 77, Report { shown: 1 }, at(20))
  _ = hub.sends(20)
  hub.receive(1, 77, nothing_yet, at(30))
  expect hub.sends(30).is_empty() and hub.take_events() == [(1, :joined), (1, :finished)]
}

test "a panel that joins again gets a new stream, which its older packets can't disturb" {
  var hub = new_hub()
  hub.join(1, 77)
  _ = hub.hello(1, 2, 78, at(0))
  hub.join(1, 79)
  _ = hub.hello(1, 2, 80, at(0))
  hub.receive(1, each(u64(77), 78), nothing_yet, at(0))
  expect hub.sends(0) == [(1, nonce)] and hub.sends(1) == [(1, 79)]
}

test "a silent panel is dropped after ten seconds" {
  var hub = new_hub()
  hub.join(1, 77)
  hub.receive(1, 77, nothing_yet, at(4000))
  expect hub.sends(13_999) == [(1, 77)] and hub.wake_at() == at(14_000)
  expect hub.sends(14_000).is_empty() and hub.take_events() == [(1, :joined), (1, :went_silent)]
}

test "an offer lapses with time, or under a flood of hellos that leaves streams alone" {
  var hub = new_hub()
  hub.join(1, 77)
  _ = hub.hello(2, 2, 78, at(0))
  (hellos, ms) = each((max_offers, 0), (0, 10_000))
  for peer in 0..hellos { _ = hub.hello(100 + peer, 2, 5, at(0)) }
  hub.receive(1, 77, nothing_yet, at(ms))
  hub.receive(2, 78, nothing_yet, at(ms))
  expect hub.sends(ms) == [(1, 77)] and hub.offers.size <= max_offers
}

test "a full server takes no new panel, but lets its own join again" {
  var hub = new_hub()
  _ = hub.hello(-1, 2, 78, at(0))
  for peer in 0..max_panels { hub.join(peer, 77) }
  expect hub.hello(-2, 2, 79, at(0)) is none
  hub.receive(-1, 78, nothing_yet, at(0))
  hub.join(0, 80)
  sent = hub.sends(0)
  expect sent.size == max_panels and sent[0] == (0, 80)
}

// The load takes 528 microseconds, and a welcome 640.
test "a joined panel's hellos get one answer, ahead of its stream, once the link is free" {
  var hub = new_hub()
  hub.join(1, 77)
  expect hub.sends(0) == [(1, 77)]
  hub.receive(1, 77, Report { shown: 0, receipt: :load(0, 1) }, at(0))
  for id in 78..=80 { _ = hub.hello(1, 2, u64(id), at(0)) }
  expect hub.sends(0).is_empty() and hub.wake_at() == at(0) + 528us
  expect hub.poll(at(1)) == [(1, wire.encode_to_panel(nonce, :welcome(hub.setup.welcome(80))))]
  expect hub.sends(2) == [(1, 77)]
}

test "a joined panel whose link is idle is answered at once" {
  var hub = new_hub()
  hub.join(1, 77)
  expect hub.sends(0) == [(1, 77)] and hub.sends(1).is_empty()
  _ = hub.hello(1, 2, 78, at(2))
  expect hub.sends(2) == [(1, nonce)]
}

type Call = hello | join | wait(u8)

test "however a panel greets and joins again, it's sent no more than its link carries" (
  calls: List<Call>,
) {
  slow = Link { speed: 9600, round_trip: 0s }
  var hub = Hub.new<Int>(Setup.new(lettered("ab", tile_side: 4), 2, slow, 10))
  hub.join(1, 0)

  // This is what the link has yet to carry, in thousandths of a bit.
  var backlog = 0, ms = 0
  for step, call in calls {
    id = u64(step + 1)
    match call {
      :hello => expect hub.hello(1, 2, id, at(ms)) is none
      :join => hub.join(1, id, ms)
      :wait(more) => {
        ms += more
        backlog = max(backlog - 9600 * Int(more), 0)
      }
    }

    hub.receive(1, hub.sessions.get(1)?.id else panic("it never goes silent"), nothing_yet, at(ms))
    for (_, datagram) in hub.poll(at(ms)) {
      expect backlog <= 9600 * 5
      backlog += 8000 * (datagram.size + 48)
    }
  }
}
