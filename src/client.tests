// These tests play the server's part by hand, against the real main on a simulated network.
import server/scenarios { HostProcess, start_command, udp_listen_at, wait, write_bytes }
import ./animation { Shape }
import ./main
import ./wire { Layout, Load }

with scenarios

// These checksums were worked out with zlib.
const red_frame = "frame 0 41d9edff\n"
const blue_frame = "frame 0 d243369f\n"

const red: List<u8> = [255, 0, 0]
const blue: List<u8> = [0, 0, 255]

fn with_server_socket(scenario: fn()) {
  scenarios.run(main.main, autostart: false, () => {
    udp_listen_at("server", 8090)
    scenario()
  })
}

fn start_panel() -> HostProcess { start_command("panel --server 127.0.0.1:8090 --slots 1") }

fn tell(token: u64, message: ToPanel) {
  _ = write_bytes("server", wire.encode_to_panel(token, message), 10ms)
}

// Skips any reports, and returns the nonce of the next hello.
fn next_nonce() -> u64 {
  for _ in 0..100 {
    bytes = write_bytes("server", [], 1s).bytes()
    if wire.decode_to_server(bytes) is some(packet) and packet.message is :hello(_) {
      return packet.token
    }
  }

  panic("no hello came")
}

// Each frame has one pixel.
fn welcome(stream: u64, frame_count: u32 = 2) -> ToPanel {
  shape = Shape { tile_width: 1, tile_height: 1, columns: 1, rows: 1 }
  :welcome(Welcome { stream, shape, fps: 10, frame_count })
}

fn load(version: u32, pixels: [u8]) -> ToPanel { :load(Load { slot: 0, version, pixels }) }

fn show_first_frame(stream: u64, pixels: [u8]) {
  tell(stream, load(1, pixels))
  tell(stream, :layout(Layout { number: 0, beats: 1, slots: [0] }))
  tell(stream, :start)
}

test "a delayed load of an earlier stream doesn't get into the next, whose versions begin again" {
  with_server_socket(() => {
    viewer = start_panel()
    tell(next_nonce(), welcome(1))
    show_first_frame(1, red)
    tell(next_nonce(), welcome(2))
    tell(1, load(each(u32(1), 2), red))
    show_first_frame(2, blue)
    expect viewer.stdout() == "{red_frame}{blue_frame}"
  })
}

test "a delayed answer to an earlier hello is ignored, even if the panel was restarted" {
  with_server_socket(() => {
    var viewer = start_panel()
    earlier = next_nonce()
    tell(earlier, welcome(1))
    if each(false, true) {
      viewer.signal(:kill)
      viewer = start_panel()
    }

    later = next_nonce()
    tell(earlier, each(welcome(1), :too_few_slots(2)))
    show_first_frame(1, red)
    tell(later, welcome(2))
    show_first_frame(2, blue)
    expect viewer.stdout() == blue_frame
  })
}

test "a panel keeps to its first welcome" {
  with_server_socket(() => {
    viewer = start_panel()
    nonce = next_nonce()
    tell(nonce, welcome(1))
    tell(1, load(2, blue))
    tell(each(nonce, 1), welcome(each(u64(1), 2)))
    show_first_frame(2, red)
    show_first_frame(1, red)
    expect viewer.stdout() == blue_frame
  })
}

test "a panel joins again after ten seconds, unless it hears from its own stream" {
  with_server_socket(() => {
    viewer = start_panel()
    tell(next_nonce(), welcome(1))
    wait(5s)
    stream = each(u64(1), 2)
    tell(stream, :ping)
    wait(4500ms)
    expect viewer.stderr().is_empty()
    wait(500ms)
    expect viewer.stderr().contains("joining again") == (stream != 1)
  })
}

test "the last frame stays for all its beats" {
  with_server_socket(() => {
    viewer = start_panel()
    tell(next_nonce(), welcome(1))
    show_first_frame(1, red)
    tell(1, :layout(Layout { number: 1, beats: 50, slots: [0] }))
    expect viewer.wait_for_exit(4500ms) is none and viewer.stdout().lines().size == 2
    expect viewer.wait_for_exit(1s) == 0
  })
}

// Frames 0, 1, 2 and 3 appear at 0, 0.5, 1 and 1.5 s.
test "a second start, while frame 2 is on screen, changes no frame and no time" {
  with_server_socket(() => {
    viewer = start_panel()
    stream = u64(1)
    tell(next_nonce(), welcome(stream, frame_count: 4))
    tell(stream, load(1, red))
    for number in 0..4 {
      tell(stream, :layout(Layout { number: u32(number), beats: 5, slots: [0] }))
    }

    began_at = Clock.monotonic()
    tell(stream, :start)
    wait(1200ms)
    expect viewer.stdout().lines().size == 3
    if each(false, true) { tell(stream, :start) }
    wait(began_at + 1495ms - Clock.monotonic())
    expect viewer.stdout().lines().size == 3
    wait(10ms)
    expect viewer.stdout() == List.filled_by(4, number => "frame {number} 41d9edff\n").join("")
  })
}

const protocol: [u8] = embed "../PROTOCOL.md"

test "the protocol's description asks the same of a controller" {
  expect protocol.utf8_lossy().contains("**Start.** Only a stream's first start counts")
}

// Returns the packets that have arrived and haven't been read.
fn unread() -> List<Packet<ToServer>> {
  var packets = List<Packet<ToServer>>()
  while wire.decode_to_server(write_bytes("server", [], 1ms).bytes()) is some(packet) {
    packets.push(packet)
  }

  packets
}

test "a panel greets twice a second until it's answered, and then reports five times a second" {
  with_server_socket(() => {
    _ = start_panel()
    nonce = next_nonce()
    wait(5100ms)
    expect unread() == List.filled(10, Packet<ToServer> { token: nonce, message: :hello(1) })
    tell(nonce, welcome(1))
    wait(2100ms)
    expect unread()
      == List.filled(10, Packet<ToServer> { token: 1, message: :report(Report { shown: 0 }) })
  })
}
