// The link to one panel, and the pacing that keeps within its speed.

// At the lowest speed, the largest packet takes about a second, which is well within the silence
// that a panel puts up with.
pub type BitsPerSecond = Int where 9600 <= it <= 10_000_000_000
pub type RoundTrip = Duration where 0s <= it <= 1s

// The UDP and IPv6 headers, which are longer than with IPv4.
const header_bytes = 48

// Timers fire late. Sending may catch up by this much, or a fast link would be left half idle.
const max_catch_up = 5ms

pub data Link { speed: BitsPerSecond, round_trip: RoundTrip }

pub fn Link.time_to_send(self, datagram_bytes: Size) -> Duration {
  1us * ((datagram_bytes + header_bytes) * 8 * 1_000_000).ceil_div(@speed)
}

pub type Pacer {
  link: Link,
  pub readonly free_at: MonotonicTime,  // when the link will have carried all that was sent
}

pub fn Pacer.new(link: Link, now: MonotonicTime) -> Pacer { Pacer { link, free_at: now } }

pub fn Pacer.is_free(self, now: MonotonicTime) -> Bool { @free_at <= now }

pub fn Pacer.charge(edit self, datagram_bytes: Size, now: MonotonicTime) {
  proved require @is_free(now)

  @free_at = max(@free_at, now - max_catch_up) + @link.time_to_send(datagram_bytes)
}
