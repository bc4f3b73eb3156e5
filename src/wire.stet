// The packets that the server and a panel exchange, and their bytes. PROTOCOL.md describes them.
import ./animation { Beats, Pixels, Shape, Side }

pub const max_datagram_bytes = 1232  // No IPv6 path has to fragment this.

// A panel has room for this many layouts, besides the one on screen.
pub const max_queued_frames = 8

// Either side gives up on the other after hearing nothing for this long.
pub const max_silence = 10s

// A panel reports at least this often, which makes up for any report that's lost.
pub const report_interval = 200ms

pub const max_report_bytes = 19

const magic: u8 = 'T'
const header_bytes = 10

// A hello is as long as the longest answer to it, so a forged one gains an attacker nothing.
const hello_bytes = 32

pub type Fps = Int where 1 <= it <= 1000

pub data Welcome { stream: u64, shape: Shape, fps: Fps, frame_count: u32 }

// Each load of a slot has a higher version than the one before.
pub data Load { slot: u8, version: u32, pixels: Pixels }

// `slots` names the slot that each cell shows.
pub data Layout { number: u32, beats: Beats, slots: List<u8> }

pub type ToPanel =
  | welcome(Welcome)
  | too_few_slots(needed: u16)
  | load(Load)
  | layout(Layout)
  | start
  | ping

pub type Receipt = nothing | load(slot: u8, version: u32) | layout(number: u32)

// `shown` counts the frames that have reached the screen, including the one that's there now.
pub data Report { shown: u32, receipt: Receipt = :nothing }

pub type ToServer = hello(slots: u16) | report(Report)

// The token of a hello, and of its answer, is the panel's nonce. After that it's the stream's id.
pub data Packet<T> { token: u64, message: T }

pub fn random_token() -> u64 {
  // All 64 bits are drawn afresh.
  claim last Random.bytes(_) returned drawn and drawn.be64(0) == result

  Random.bytes(8).be64(0) else panic("eight bytes were drawn")
}

fn header(kind: u8, token: u64) -> List<u8> {
  var bytes: List<u8> = [magic, kind]
  bytes.put_be64(token)
  bytes
}

pub fn encode_to_panel(token: u64, message: ToPanel) -> List<u8> {
  match message {
    :welcome(Welcome { stream, shape, fps, frame_count }) => {
      var bytes = header('W', token)
      bytes.put_be64(stream)
      bytes.put_be16(u16(shape.tile_width))
      bytes.put_be16(u16(shape.tile_height))
      bytes.put_be16(u16(shape.columns))
      bytes.put_be16(u16(shape.rows))
      bytes.put_be16(u16(fps))
      bytes.put_be32(frame_count)
      bytes
    }
    :too_few_slots(needed) => {
      var bytes = header('X', token)
      bytes.put_be16(needed)
      bytes
    }
    :load(Load { slot, version, pixels }) => {
      var bytes = header('L', token)
      bytes.push(slot)
      bytes.put_be32(version)
      bytes.extend(pixels)
      bytes
    }
    :layout(Layout { number, beats, slots }) => {
      var bytes = header('F', token)
      bytes.put_be32(number)
      bytes.put_be16(beats)
      bytes.extend(slots)
      bytes
    }
    :start => header('S', token)
    :ping => header('P', token)
  }
}

pub fn encode_to_server(token: u64, message: ToServer) -> List<u8> {
  match message {
    :hello(slots) => {
      var bytes = header('H', token)
      bytes.put_be16(slots)
      bytes.grow_to(hello_bytes, 0)
      bytes
    }
    :report(Report { shown, receipt }) => {
      var bytes = header('R', token)
      bytes.put_be32(shown)
      match receipt {
        :nothing => {}
        :load(slot, version) => {
          bytes.push(slot)
          bytes.put_be32(version)
        }
        :layout(number) => bytes.put_be32(number)
      }

      bytes
    }
  }
}

// A forecast needs millions of datagrams' sizes, and none of their bytes.
pub fn ToPanel.size(self) -> Size {
  claim every token: u64 { result == encode_to_panel(token, self).size }

  header_bytes + match self {
    :welcome(_) => 22
    :too_few_slots(_) => 2
    :load(load) => 5 + load.pixels.size
    :layout(layout) => 6 + layout.slots.size
    :start | :ping => 0
  }
}

pub fn Report.size(self) -> Size {
  claim every token: u64 { result == encode_to_server(token, :report(self)).size }

  header_bytes + match @receipt {
    :nothing => 4
    :layout(_) => 8
    :load(_, _) => 9
  }
}

fn decode_welcome(bytes: [u8]) -> Welcome? {
  tile_width = try Side.of(try bytes.be16(18))
  tile_height = try Side.of(try bytes.be16(20))
  columns = try Side.of(try bytes.be16(22))
  rows = try Side.of(try bytes.be16(24))
  if tile_width * tile_height > animation.max_tile_pixels { return none }
  if columns * rows > animation.max_cells { return none }

  shape = Shape { tile_width, tile_height, columns, rows }
  fps = try Fps.of(try bytes.be16(26))
  Welcome { stream: try bytes.be64(10), shape, fps, frame_count: try bytes.be32(28) }
}

pub fn decode_to_panel(bytes: [u8]) -> Packet<ToPanel>? {
  if bytes.size < header_bytes or bytes[0] != magic { return none }
  message: ToPanel = match bytes[1] {
    'W' if bytes.size == 32 => :welcome(try decode_welcome(bytes))
    'X' if bytes.size == 12 => :too_few_slots(try bytes.be16(10))
    'L' if bytes.size >= 15 => {
      :load(Load { slot: bytes[10], version: try bytes.be32(11), pixels: bytes[15..] })
    }
    'F' if bytes.size >= 16 => {
      beats = try Beats.of(try bytes.be16(14))
      :layout(Layout { number: try bytes.be32(10), beats, slots: bytes[16..] })
    }
    'S' if bytes.size == header_bytes => :start
    'P' if bytes.size == header_bytes => :ping
    else => return none
  }

  Packet { token: try bytes.be64(2), message }
}

// A report's size says which receipt it carries.
fn decode_report(bytes: [u8]) -> Report? {
  receipt: Receipt = match bytes.size {
    14 => :nothing
    18 => :layout(try bytes.be32(14))
    19 => :load(bytes[14], try bytes.be32(15))
    else => return none
  }

  Report { shown: try bytes.be32(10), receipt }
}

pub fn decode_to_server(bytes: [u8]) -> Packet<ToServer>? {
  if bytes.size < header_bytes or bytes[0] != magic { return none }
  message: ToServer = match bytes[1] {
    'H' if bytes.size == hello_bytes => :hello(try bytes.be16(10))
    'R' => :report(try decode_report(bytes))
    else => return none
  }

  Packet { token: try bytes.be64(2), message }
}

pub proof fn a_panel_reads_what_was_sent(token: u64, message: ToPanel) {
  claim decode_to_panel(encode_to_panel(token, message)) == Packet { token, message }
}

pub proof fn the_server_reads_what_was_sent(token: u64, message: ToServer) {
  claim decode_to_server(encode_to_server(token, message)) == Packet { token, message }
}
