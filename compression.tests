import codec
import gzip
import ./exchanges { Reply, Request }

fn counts_as_compressed(name: Str, value: Str, body: [u8]) -> Bool {
  request = Request { url: "/", headers: [("date", "1"), (name, value)], body }
  reply = Reply { headers: request.headers, body }
  in_request = is_compressed(Exchange { request, reply: Reply {} })
  expect is_compressed(Exchange { request: Request { url: "/" }, reply }) == in_request
  in_request
}

test counts_as_compressed {
  "Content-Encoding", "gzip", [0x1f, 0x8b]            => true
  "Content-Encoding", "br", [0xff]                    => true
  "content-encoding", "gzip", "unpacked"              => false
  "content-encoding", "br", []                        => false
  "content-encoding", "identity", [0xff]              => false
  "content-encoding", " Identity", [0xff]             => false
  "accept-encoding", "gzip", [0xff]                   => false
  "Transfer-Encoding", "deflate, chunked", [0xff]     => true
  "transfer-encoding", "identity, Chunked", [0xff]    => false
  "content-type", "Application/X-Brotli; a=b", [0xff] => true
  "content-type", "application/deflate", [0xff]       => true
  "content-type", "image/png", [0xff]                 => false
  "content-type", "text/plain", "x^2 begins as zlib"  => false
}

test "a format that has a signature is recognized with no header" {
  // These are gzip, compress, zlib four times, zstd, LZ4, bzip2, xz, 7-Zip and zip.
  start = each(
    "1f8b08",
    "1f9d90",
    "7801",
    "785e",
    "789c",
    "78da",
    "28b52ffd",
    "04224d18",
    "425a6839",
    "fd377a585a00",
    "377abcaf271c",
    "504b0304",
  )

  body = codec.from_hex("{start}ff") else panic("it isn't hex")
  expect counts_as_compressed("accept", "*/*", body)
  expect not counts_as_compressed("accept", "*/*", concat([[0], body]))
}

// Even zlib's smallest window holds this much.
type Contents = List<u8> where it.size <= 256

// RFC 1950 begins a stream with its window and its level, and makes those a multiple of 31.
fn zlib_of(contents: [u8], window: u8, level: u8) -> List<u8> {
  header = (Int(window) * 16 + 8) * 256 + Int(level) * 64
  concat([u16(header.round_up(31)).be_bytes(), gzip.compress(contents, format: :zlib)[2..]])
}

test "any zlib stream counts, whatever its window and level" (contents: Contents, after: Contents) {
  body = zlib_of(contents, u8(each(0..8)), u8(each(0..4)))
  expect gzip.decompress(body, format: :zlib) == contents
  expect counts_as_compressed("accept", "*/*", body + after)
}

test "a zlib stream counts however much it unpacks to" {
  // A run of one byte only ever refers a little way back, so it suits a small window.
  expect counts_as_compressed("accept", "*/*", zlib_of(List.filled(8 << 20, u8(0)), 4, 2))
}

test "zstd and LZ4 count, whatever frames to skip come first" (skipped: List<Contents>) {
  kind = u32(each(0..16))
  var body = List<u8>()
  for frame in skipped {
    body.put_le32(0x184d2a50 + kind)
    body.put_le32(u32(frame.size))
    body.extend(frame)
  }

  // These are what `zstd`, `lz4` and `lz4 -l` make of "tok-123".
  hex = each(
    "28b52ffd0458390000746f6b2d31323327fbf859",
    "04224d186440a707000080746f6b2d313233000000009b1791fa",
    "02214c180800000070746f6b2d313233",
  )
  body.extend(codec.from_hex(hex) else panic("it isn't hex"))
  expect counts_as_compressed("accept", "*/*", body)
}

test "a format counts even if its bytes happen to be valid UTF-8" {
  // These begin LZ4, its legacy frame, a frame to skip and zip.
  body = each("\u{4}\"M\u{18}", "\u{2}!L\u{18}", "P*M\u{18}", "PK\u{3}\u{4}")
  expect counts_as_compressed("accept", "*/*", "{body} and ASCII")
}

test "text that begins as a format does isn't compressed" {
  expect not counts_as_compressed("accept", "*/*", each("x^2 + 1", "BZh9", "HK$ 20", "P*M", "PK"))
}

test "a protobuf message doesn't count, though it may begin as zlib with a small window does" {
  // Its field 1 is a number, and its field 2 is two bytes.
  number = each(0..256)
  varint: List<u8> = if number < 128 { [u8(number)] } else { [u8(number), 1] }
  expect not counts_as_compressed("accept", "*/*", concat([[0x08], varint, [0x12, 2, 0xff, 0xfe]]))
}
