// The link to one panel, and the pacing that keeps within its speed.

// At the lowest speed, the largest packet takes about a second, which is well within the silence
// that a panel puts up with.
pub type BitsPerSecond = Int where 9600 <= it <= 10_000_000_000
pub type RoundTrip = Duration where 0s <= it <= 1s

// The UDP and IPv6 headers, which are longer than with IPv4.
const header_bytes = 48

// Timers fire late. Sending may catch up by this much, or a fast link would be left half idle.
const max_catch_up = 5ms

pub data Link { speed: BitsPerSecond, round_trip: RoundTrip }

pub fn Link.time_to_send(self, datagram_bytes: Size) -> Duration {
  1us * ((datagram_bytes + header_bytes) * 8 * 1_000_000).ceil_div(@speed)
}

pub data Sent { at: MonotonicTime, bytes: Size }

pub type Pacer {
  pub readonly link: Link,
  pub readonly free_at: MonotonicTime,  // when the link will have carried all that was sent
  pub readonly sent: ProofOnly<List<Sent>> = proof_only([]),
}
  // Rule 7. Whenever a datagram is sent, the link has had time for any run of those just before it.
  claim every last in 0..@sent.size {
    every first in 0..last {
      can_carry(@link, @sent[first..last], @sent[first].at, @sent[last].at)
    }
  }

  claim every first in 0..@sent.size { can_carry(@link, @sent[first..], @sent[first].at, @free_at) }

// Counts 48 bytes of headers for each datagram, and allows 5 ms for catching up. The clock stops at
// the distant future, some 18,000 years on.
pub spec fn can_carry(
  link: Link,
  datagrams: [Sent],
  start: MonotonicTime,
  end: MonotonicTime,
) -> Bool {
  end == MonotonicTime.distant_future()
    or datagrams.sum(datagram => 8 * (datagram.bytes + 48)) * 1_000_000
      <= link.speed * ((end - start).micros() + 5000)
}

pub fn Pacer.new(link: Link, now: MonotonicTime) -> Pacer { Pacer { link, free_at: now } }

pub fn Pacer.is_free(self, now: MonotonicTime) -> Bool { @free_at <= now }

pub fn Pacer.charge(edit self, datagram_bytes: Size, now: MonotonicTime) {
  proved require @is_free(now)
  claim @link == old @link and @sent == old @sent + [Sent { at: now, bytes: datagram_bytes }]

  // The link isn't held for longer than the datagram takes, to the next microsecond.
  claim ((@free_at - now).micros() - 1) * @link.speed < 8 * (datagram_bytes + 48) * 1_000_000

  start = max(@free_at, now - max_catch_up)
  time = @link.time_to_send(datagram_bytes)
  spec next = Sent { at: now, bytes: datagram_bytes }
  @free_at = start + time
  @sent = proof_only(@sent + [next])
  prove every first in 0..@sent.size {
    can_carry(@link, @sent[first..], @sent[first].at, @free_at)
  } by {
    one_more(@link, (old @sent)[first..], @sent[first].at, start, next, time)
    prove @sent[first..] == (old @sent)[first..] + [next]
  }
}

proof fn one_more(
  link: Link,
  datagrams: [Sent],
  start: MonotonicTime,
  end: MonotonicTime,
  next: Sent,
  time: Duration,
) {
  require can_carry(link, datagrams, start, end)
  require time.micros() == 1 << 60
    or time.micros() * link.speed >= 8 * (next.bytes + 48) * 1_000_000

  claim can_carry(link, datagrams + [next], start, end + time)
}
