// Lets panels join, and keeps a stream for each. A `Peer` is whatever says where a packet came
// from.
import ./ledger
import ./link { Sent }
import ./setup { Setup }
import ./stream { Stream }
import ./wire { Report, ToPanel }

pub const max_panels = 1024

// A sender's address can be forged, so a hello gets only an offer, which costs little to keep. When
// there are too many, the oldest goes.
const max_offers = 4096

data Offer<Peer> { id: u64, peer: Peer, made_at: MonotonicTime }

type Session {
  id: u64,
  stream: Stream,
  heard_at: MonotonicTime,
  wake_at: MonotonicTime,
  answer: List<u8>? = none,  // to the peer's latest hello, while it waits for the link
}

pub table Event | text: LogLine {
  joined        | "joined"
  finished      | "has shown the last frame"
  went_silent   | "went silent"
}

pub type Hub<Peer: Key + Plain> {
  setup: Setup,
  offers: Deque<Offer<Peer>> = Deque(),
  sessions: Map<Peer, Session> = Map(),
  events: List<(Peer, Event)> = [],
}

pub fn Hub.new<Peer: Key + Plain>(take setup: Setup) -> Hub<Peer> { Hub { setup } }

// Returns the datagram that answers a hello, unless the peer has a stream. The two share a link, so
// then it's left for `poll` to send. `new_id` has to be random.
pub fn Hub.greet(
  edit self,
  peer: Peer,
  nonce: u64,
  slots: u16,
  new_id: u64,
  now: MonotonicTime,
) -> List<u8>? {
  claim if (old @sessions).has(peer) { result is none }

  answer = wire.encode_to_panel(nonce, try @make_offer(peer, slots, new_id, now))
  edit session = @sessions.get(peer) else return answer
  session.answer = answer
  session.wake_at = now
  none
}

// A panel that there's no room for gets no answer, and keeps asking.
fn Hub.make_offer(edit self, peer: Peer, slots: u16, new_id: u64, now: MonotonicTime) -> ToPanel? {
  if slots < @setup.slot_count { return :too_few_slots(u16(@setup.slot_count)) }
  if not @has_room_for(peer) { return none }

  if @offers.size == max_offers { @offers.pop_front() }
  @offers.push_back(Offer { id: new_id, peer, made_at: now })
  :welcome(@setup.welcome(new_id))
}

fn Hub.has_room_for(self, peer: Peer) -> Bool { @sessions.size < max_panels or @sessions.has(peer) }

// This withdraws all of the peer's offers. Otherwise a delayed report could start a second stream
// under the same id, whose versions would begin again, or replace this one with an older one.
fn Hub.accept_offer(edit self, peer: Peer, id: u64, now: MonotonicTime) {
  is_offered = @offers.any(offer => {
    offer.id == id and offer.peer == peer and now - offer.made_at < wire.max_silence
  })

  if not is_offered or not @has_room_for(peer) { return }

  @offers.retain(offer => offer.peer != peer)
  @events.push((peer, :joined))
  if edit @sessions.get(peer) is some(session) {
    session.stream.restart(@setup, now)
    session.id = id
    session.heard_at = now
    session.wake_at = now
    session.answer = none
  } else {
    @sessions[peer] = Session { id, stream: Stream.new(@setup, now), heard_at: now, wake_at: now }
  }
}

pub fn Hub.receive(edit self, peer: Peer, id: u64, report: Report, now: MonotonicTime) {
  // Joining again doesn't make the pacer forget what it has sent.
  claim if (old @sessions).get(peer) is some(before) {
    @sessions.get(peer) is some(after) and identical(after.stream.pacer, before.stream.pacer)
  }

  // A report touches only its sender's stream.
  claim every other: Peer {
    other == peer or identical(@sessions.get(other), (old @sessions).get(other))
  }

  // A report with any id but its stream's is ignored, unless it takes up an offer to its sender.
  // That begins a stream from nothing, and uses up the sender's offers and nobody else's.
  claim if (old @sessions).get(peer)?.id != id and not identical(self, old self) {
    (any offer in old @offers { offer.id == id and offer.peer == peer })
      and @offers.items() == (old @offers).items().filter(offer => offer.peer != peer)
      and @sessions.get(peer) is some(session)
      and session.id == id
      and ledger.is_blank(session.stream.ledger, @setup.run)
  }

  // An offer that's less than ten seconds old is honored, if there's room.
  claim if (old @sessions).size < 1024
      and (any offer in old @offers {
        offer.id == id and offer.peer == peer and now - offer.made_at < 10s
      }) {
    @sessions.get(peer)?.id == id
  }

  if edit @sessions.get(peer) is some(session) and session.id == id {
    session.stream.receive(report)
    session.heard_at = now
    session.wake_at = now
    return
  }

  @accept_offer(peer, id, now)
}

fn Session.ending(self, now: MonotonicTime) -> Event? {
  if @stream.is_finished() { return :finished }
  if now - @heard_at >= wire.max_silence { :went_silent } else { none }
}

// Returns a datagram to send now. Call it until it returns none.
fn Session.next_datagram(edit self, now: MonotonicTime) -> List<u8>? {
  // The pacer is charged for every byte that leaves.
  claim @stream.pacer.link == old @stream.pacer.link
  claim @stream.pacer.sent
    == if result is some(datagram) {
      old @stream.pacer.sent + [Sent { at: now, bytes: datagram.size }]
    } else {
      old @stream.pacer.sent
    }

  if @answer is some(answer) and @stream.lend_link(answer.size, now) { return @answer.take() }
  wire.encode_to_panel(@id, try @stream.next_message(now))
}

// Ends the streams that are over, and returns the datagrams that the others send now.
pub fn Hub.poll(edit self, now: MonotonicTime) -> List<(Peer, List<u8>)> {
  var datagrams = List<(Peer, List<u8>)>(), ended = List<(Peer, Event)>()
  for peer, edit session in @sessions {
    if now < session.wake_at { continue }
    if session.ending(now) is some(event) {
      ended.push((peer, event))
      continue
    }

    while session.next_datagram(now) is some(datagram) { datagrams.push((peer, datagram)) }
    session.wake_at = min(session.stream.wake_at(now), session.heard_at + wire.max_silence)
  }

  for (peer, _) in ended { @sessions.swap_remove(peer) }
  @events.append(ended)
  datagrams
}

// Returns when to poll again, if no packet comes first.
pub fn Hub.wake_at(self) -> MonotonicTime {
  var earliest = MonotonicTime.distant_future()
  for _, session in @sessions { earliest = min(earliest, session.wake_at) }
  earliest
}

pub fn Hub.take_events(edit self) -> List<(Peer, Event)> { replace(edit @events, []) }
