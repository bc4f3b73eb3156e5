// Moves datagrams between the socket and the hub. One task does it all, so nothing is shared.
import net
import tasks
import ./hub { Hub }
import ./setup { Setup }
import ./wire

// A flood can keep the streams waiting only for this many datagrams.
const max_batch = 1024

pub data SocketFailed {}

SocketFailed is Shown {
  fn text(self) -> LogLine { "the socket failed" }
}

type Server { socket: read net.Socket, hub: Hub<net.Peer> }

// A datagram that can't be sent counts as lost, so it's retried like any other.
fn Server.send(self, peer: net.Peer, bytes: [u8]) { _ = Udp.reply(@socket, peer, bytes) }

fn Server.handle(edit self, peer: net.Peer, bytes: [u8]) {
  // Each id that's offered was drawn for that offer.
  claim before Hub<net.Peer>.greet(new_id: id) {
    last wire.random_token() returned drawn and drawn == id
  }

  packet = wire.decode_to_server(bytes) else return
  now = Clock.monotonic()
  match packet.message {
    :report(report) => @hub.receive(peer, packet.token, report, now)
    :hello(slots) => {
      answer = @hub.greet(peer, packet.token, slots, wire.random_token(), now) else return
      @send(peer, answer)
    }
  }
}

fn Server.wait_for_datagram(edit self, limit: Duration) {
  var bytes = List<u8>()
  match tasks.limit_waits(limit, () => Udp.receive(@socket, edit bytes, wire.max_datagram_bytes)) {
    :ok(_, peer) => @handle(peer, bytes)
    :refused | :timed_out | :canceled => {}
    :closed | :malformed => fail SocketFailed {}
  }
}

fn Server.handle_arrived(edit self) {
  for _ in 0..max_batch {
    var bytes = List<u8>()
    match Udp.receive_now(@socket, edit bytes, wire.max_datagram_bytes) {
      :ok(_, peer) => @handle(peer, bytes)
      :empty | :refused => return
      :closed => fail SocketFailed {}
    }
  }
}

// Runs until it's canceled.
pub fn serve(socket: net.Socket, setup: Setup) {
  var server = Server { socket, hub: Hub.new<net.Peer>(setup) }
  while tasks.yield_now() {
    server.wait_for_datagram(server.hub.wake_at() - Clock.monotonic())
    server.handle_arrived()
    for (peer, bytes) in server.hub.poll(Clock.monotonic()) { server.send(peer, bytes) }
    for (peer, event) in server.hub.take_events() {
      Log.line("panel {peer.endpoint() else panic("a UDP peer has an address")} {event.text}")
    }
  }
}
