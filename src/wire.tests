import codec

// The bytes here are written out from PROTOCOL.md.
fn datagram(kind: Str, body: Str) -> List<u8> {
  concat([
    "T{kind}",
    codec.from_hex("0102030405060708{body.replace(" ", "")}") else panic("not hex"),
  ])
}

const token: u64 = 0x0102030405060708

test "the server's packets have the documented bytes" {
  shape = Shape { tile_width: 8, tile_height: 4, columns: 300, rows: 2 }
  welcome = Welcome { stream: 0xff, shape, fps: 30, frame_count: 70_000 }
  cases: List<(ToPanel, List<u8>)> = [
    (:welcome(welcome), datagram("W", "00000000000000ff 0008 0004 012c 0002 001e 00011170")),
    (:too_few_slots(48), datagram("X", "0030")),
    (:load(Load { slot: 7, version: 2, pixels: [1, 2, 3] }), datagram("L", "07 00000002 010203")),
    (:layout(Layout { number: 9, beats: 3, slots: [7, 0] }), datagram("F", "00000009 0003 0700")),
    (:start, datagram("S", "")),
    (:ping, datagram("P", "")),
  ]
  for (message, bytes) in cases {
    expect encode_to_panel(token, message) == bytes
    expect decode_to_panel(bytes) == Packet { token, message }
    expect decode_to_server(bytes) is none
  }
}

test "a panel's packets have the documented bytes" {
  cases: List<(ToServer, List<u8>)> = [
    (:hello(48), datagram("H", "0030 {"00".repeat(20)}")),
    (:report(Report { shown: 5 }), datagram("R", "00000005")),
    (:report(Report { shown: 5, receipt: :layout(9) }), datagram("R", "00000005 00000009")),
    (:report(Report { shown: 5, receipt: :load(7, 2) }), datagram("R", "00000005 07 00000002")),
  ]
  for (message, bytes) in cases {
    expect encode_to_server(token, message) == bytes
    expect decode_to_server(bytes) == Packet { token, message }
    expect decode_to_panel(bytes) is none
  }
}

test "the wait for an answer allows for the longest report" {
  longest = Report { shown: 5, receipt: :load(7, 2) }
  expect encode_to_server(token, :report(longest)).size == max_report_bytes
}

test "a hello without its padding isn't read" {
  expect decode_to_server(datagram("H", "0030")) is none
}

test "a welcome that no animation could have isn't read" {
  sizes = each("0015 0014 0001 0001", "0001 0001 0028 001f", "0000 0001 0001 0001")
  expect decode_to_panel(datagram("W", "00000000000000ff {sizes} 001e 00000001")) is none
}

test "the largest tile and the largest layout each fit in a datagram" {
  load = Load { slot: 0, version: 1, pixels: List.filled(3 * animation.max_tile_pixels, u8(0)) }
  layout = Layout { number: 0, beats: 1, slots: List.filled(animation.max_cells, u8(0)) }
  expect encode_to_panel(token, each(:load(load), :layout(layout))).size <= max_datagram_bytes
}

test "whatever a panel accepts is exactly some packet's bytes" (rest: List<u8>) {
  bytes = concat(["T", each("W", "X", "L", "F", "S", "P", "?"), rest])
  if decode_to_panel(bytes) is some(packet) {
    expect encode_to_panel(packet.token, packet.message) == bytes
  }
}
