// These tests play a panel's part by hand, against the real main on a simulated network and clock.
import server/scenarios { checkpoint, kill, send_sigterm, start, udp_connect_to, wait, write_bytes }
import ./main
import ./wire { Layout, Load, Report, ToPanel, ToServer }

with scenarios

const nonce: u64 = 42

fn with_server(scenario: fn()) {
  scenarios.run(
    main.main,
    settings: "serve one --listen 127.0.0.1:8090 --slots 2 --fps 10 --link 1000000 --round-trip 400ms".words()
      .list(),
    files: [("one", "tile-size 1 1\ngrid 2 1\ncolor x 010203\ntile a\nx\nframe 7\na a\n")],
    () => {
      for name in ["panel", "stranger"] { udp_connect_to(name, 8090) }
      scenario()
    },
  )
}

// Returns the answer, if one comes well before any retry would.
fn send(token: u64, message: ToServer, name: Str = "panel") -> ToPanel? {
  answer = write_bytes(name, wire.encode_to_server(token, message), 100ms)
  wire.decode_to_panel(answer.bytes())?.message
}

fn listen(limit: Duration) -> ToPanel? {
  wire.decode_to_panel(write_bytes("panel", [], limit).bytes())?.message
}

const first_load = ToPanel.load(Load { slot: 0, version: 1, pixels: [1, 2, 3] })
const nothing_yet = ToServer.report(Report { shown: 0 })
const load_receipt = ToServer.report(Report { shown: 0, receipt: :load(0, 1) })

fn join() -> u64 {
  some(:welcome(welcome)) = send(nonce, :hello(2)) else panic("no welcome came")
  expect send(welcome.stream, nothing_yet) == first_load
  welcome.stream
}

test "a panel is sent its tile, its layout and the start, each after the last is confirmed" {
  with_server(() => {
    since = checkpoint()
    id = join()
    expect listen(1s) == first_load
    expect send(id, load_receipt) == :layout(Layout { number: 0, beats: 7, slots: [0, 0] })
    expect send(id, :report(Report { shown: 0, receipt: :layout(0) })) == :start
    expect send(id, :report(Report { shown: 1 })) is none and listen(20s) is none
    expect since.was_logged("joined") and since.was_logged("has shown the last frame")
  })
}

test "a receipt from another address, or with another id, releases nothing" {
  with_server(() => {
    id = join()
    expect send(id, load_receipt, "stranger") is none and send(id +% 1, load_receipt) is none
    expect listen(1s) == first_load
  })
}

test "a hello gets one answer, no longer than itself, and other datagrams get none" {
  with_server(() => {
    hello = wire.encode_to_server(nonce, :hello(each(u16(1), 2)))
    expect 0 < write_bytes("panel", hello, 100ms).bytes().size <= hello.size
    oversized = concat([hello, "x".repeat(5000)])
    junk: List<List<u8>> = [hello[..12], ['T'], oversized, wire.encode_to_panel(nonce, :ping)]
    for bytes in junk { expect write_bytes("panel", bytes, 5s).bytes().is_empty() }
  })
}

test "a stream from before a restart isn't taken up again" {
  with_server(() => {
    id = join()
    kill()
    start([])
    expect send(id, nothing_yet) is none and join() != id
  })
}

test "a panel that goes silent is dropped" {
  with_server(() => {
    since = checkpoint()
    _ = join()
    wait(9s)
    expect not since.was_logged("went silent")
    wait(1s)
    expect since.was_logged("went silent")
  })
}

test "a shutdown doesn't wait for a stream" {
  with_server(() => {
    _ = join()
    since = checkpoint()
    send_sigterm()
    expect since.exit_codes() == [0] and checkpoint().at - since.at < 1000
  })
}

// At this speed the link carries 1,200 bytes a second, and a tile takes 1,263 with its headers.
test "a panel that joins again is sent no more than its link can carry" {
  tile = "{"x".repeat(20)}\n".repeat(20)
  scenarios.run(
    main.main,
    settings: "serve big --listen 127.0.0.1:8090 --slots 2 --fps 1 --link 9600".words().list(),
    files: [("big", "tile-size 20 20\ngrid 1 1\ncolor x 010203\ntile a\n{tile}frame\na\n")],
    () => {
      udp_connect_to("panel", 8090)
      began_at = checkpoint().at
      for _ in 0..4 {
        answer = write_bytes("panel", wire.encode_to_server(nonce, :hello(2)), 2s).bytes()
        some(:welcome(welcome)) =
          wire.decode_to_panel(answer.first_items(32))?.message else panic("no welcome came")
        expect write_bytes("panel", wire.encode_to_server(welcome.stream, nothing_yet), 2s)
            .bytes().size
          == 1215
      }

      expect checkpoint().at - began_at >= 3 * 1263 * 1000 / 1200
    },
  )
}
