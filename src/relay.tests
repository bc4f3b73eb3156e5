// A slow link between one panel and its server, for tests of the real main. It's written from
// README.md, and shares nothing with the rehearsal that it's compared with.
import net
import tasks

pub const port_for_panel: net.Port = 8091

// Delivers each datagram once it and those before it have been carried, and half a round trip more.
fn carry(socket: net.Socket, speed: Int, round_trip: Duration, deliver: fn([u8])) {
  var on_the_way = Deque<(MonotonicTime, List<u8>)>(), busy_until = Clock.monotonic()
  while not tasks.is_canceled() {
    limit = on_the_way.first().map(((due_at, _)) => due_at - Clock.monotonic()) else 1h
    var bytes = List<u8>()
    if tasks.limit_waits(limit, () => Udp.receive(socket, edit bytes, 2000)) is :ok(_, _) {
      busy_until = max(busy_until, Clock.monotonic()) + 1s * (8 * (bytes.size + 48)) / speed
      on_the_way.push_back((busy_until + round_trip / 2, bytes))
    }

    while on_the_way.first() is some((due_at, datagram)) and due_at <= Clock.monotonic() {
      deliver(datagram)
      on_the_way.pop_front()
    }
  }
}

// Runs until it's canceled. The first hello is lost, and only says where the panel is.
pub fn run(speed: Int, round_trip: Duration) { run_losing(speed, round_trip, _ => 0) }

// The same, but `losses` says how many of a datagram's first tries don't reach the panel.
pub fn run_losing(speed: Int, round_trip: Duration, losses: fn([u8]) -> Int) {
  :ok(front) = Udp.listen("127.0.0.1", port_for_panel) else panic("the port is taken")
  :ok(back) = Udp.connect("127.0.0.1", 8090) else panic("there's no server")
  var hello = List<u8>()
  :ok(_, panel) = Udp.receive(front, edit hello, 2000) else return
  _ = tasks.all(
    () => carry(front, speed, round_trip, bytes => { _ = Udp.write(back, bytes) }),
    () => {
      var tries = Map<List<u8>, Int>()
      carry(back, speed, round_trip, bytes => {
        tries.increment(bytes)
        if tries.get(bytes) is some(count) and count > losses(bytes) {
          _ = Udp.reply(front, panel, bytes)
        }
      })
    },
  )
}
