// Runs a panel against a server, as a controller would.
import net
import tasks
import ./panel { Change, Panel, SlotCount }
import ./wire { Packet, Report, ToPanel, ToServer, Welcome }

const hello_interval = 500ms

pub type Trouble = unreachable | socket_failed | too_few_slots(needed: u16)

Trouble is Shown {
  fn text(self) -> LogLine {
    match self {
      :unreachable => "the server's address can't be reached"
      :socket_failed => "the socket failed"
      :too_few_slots(needed) => "the server needs a panel with {needed} slots"
    }
  }
}

// A datagram that can't be sent counts as lost, which the protocol allows for.
fn send(socket: net.Socket, token: u64, message: ToServer) {
  _ = Udp.write(socket, wire.encode_to_server(token, message))
}

// Waits for one datagram, and returns its message if it has this token.
fn receive(socket: net.Socket, token: u64, deadline: MonotonicTime) -> ToPanel? {
  claim if succeeds and result is some(message) {
    last wire.decode_to_panel(_) returned some(packet) and packet == Packet { token, message }
  }

  var bytes = List<u8>()
  limit = deadline - Clock.monotonic()
  match tasks.limit_waits(limit, () => Udp.receive(socket, edit bytes, wire.max_datagram_bytes)) {
    :ok(_, _) => {
      Packet { token: received, message } = try wire.decode_to_panel(bytes)
      if received == token { message } else { none }
    }
    :refused | :timed_out | :canceled => none
    :closed | :malformed => fail Trouble.socket_failed
  }
}

// Asks until it's answered, since a panel may be switched on before its server.
fn join(socket: net.Socket, slot_count: SlotCount) -> Welcome {
  // The welcome answers a nonce that was drawn for this call.
  claim if succeeds {
    last receive(_, token, _) returned some(:welcome(welcome))
      and welcome == result
      and last wire.random_token() returned drawn
      and drawn == token
  }

  nonce = wire.random_token()
  loop {
    send(socket, nonce, :hello(u16(slot_count)))
    deadline = Clock.monotonic() + hello_interval
    while Clock.monotonic() < deadline {
      answer = receive(socket, nonce, deadline)
      if answer is some(:welcome(welcome)) { return welcome }
      if answer is some(:too_few_slots(needed)) { fail Trouble.too_few_slots(needed) }
    }
  }
}

// Returns true at the end of the animation, or false if the server goes silent first.
fn follow(socket: net.Socket, edit panel: Panel, on_frame: fn(Panel, Change)) -> Bool {
  // The panel is given only messages that came with its own stream's id.
  claim before Panel.receive(target, message, _) {
    last receive(_, token, _) returned some(arrived)
      and arrived == message
      and token == target.welcome.stream
  }

  claim if succeeds and result { panel.shown == panel.welcome.frame_count }

  id = panel.welcome.stream
  var heard_at = Clock.monotonic(), report_due_at = Clock.monotonic()
  loop {
    wake_at = min(panel.next_change_at() else panel.ends_at() else report_due_at, report_due_at)
    arrival = receive(socket, id, wake_at)
    now = Clock.monotonic()
    if arrival is some(message) {
      heard_at = now
      if panel.receive(message, now) is some(report) {
        send(socket, id, :report(report))
        report_due_at = now + wire.report_interval
      }
    }

    if panel.advance(now) is some(change) {
      on_frame(panel, change)
      report_due_at = now
    }

    if now >= report_due_at {
      send(socket, id, :report(Report { shown: panel.shown }))
      report_due_at = now + wire.report_interval
    }

    match panel.ends_at() {
      some(ends_at) => if now >= ends_at { return true }
      none => if now - heard_at >= wire.max_silence { return false }
    }
  }
}

// Calls `on_frame` as each frame goes on screen, and returns when the last one is over.
pub fn play(host: Host, port: net.Port, slot_count: SlotCount, on_frame: fn(Panel, Change)) {
  :ok(socket) = Udp.connect(host, port) else fail Trouble.unreachable
  loop {
    var panel = Panel.new(join(socket, slot_count), slot_count)
    if follow(socket, edit panel, on_frame) { return }
    Log.line("the server went silent, so the panel is joining again")
  }
}
