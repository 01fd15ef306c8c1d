import codec
import ./exchanges { Reply, Request }

fn counts_as_compressed(name: Str, value: Str, body: [u8]) -> Bool {
  request = Request { url: "/", headers: [("date", "1"), (name, value)], body }
  reply = Reply { headers: request.headers, body }
  in_request = is_compressed(Exchange { request, reply: Reply {} })
  expect is_compressed(Exchange { request: Request { url: "/" }, reply }) == in_request
  in_request
}

test counts_as_compressed {
  "Content-Encoding", "gzip", [0x1f, 0x8b]            => true
  "Content-Encoding", "br", [0xff]                    => true
  "content-encoding", "gzip", "unpacked"              => false
  "content-encoding", "br", []                        => false
  "content-encoding", "identity", [0xff]              => false
  "content-encoding", " Identity", [0xff]             => false
  "accept-encoding", "gzip", [0xff]                   => false
  "Transfer-Encoding", "deflate, chunked", [0xff]     => true
  "transfer-encoding", "identity, Chunked", [0xff]    => false
  "content-type", "Application/X-Brotli; a=b", [0xff] => true
  "content-type", "application/deflate", [0xff]       => true
  "content-type", "image/png", [0xff]                 => false
  "content-type", "text/plain", "x^2 begins as zlib"  => false
}

test "a format that has a signature is recognized with no header" {
  // These are gzip, compress, zlib four times, zstd, LZ4, bzip2, xz, 7-Zip and zip.
  start = each(
    "1f8b08",
    "1f9d90",
    "7801",
    "785e",
    "789c",
    "78da",
    "28b52ffd",
    "04224d18",
    "425a6839",
    "fd377a585a00",
    "377abcaf271c",
    "504b0304",
  )

  body = codec.from_hex("{start}ff") else panic("it isn't hex")
  expect counts_as_compressed("accept", "*/*", body)
  expect not counts_as_compressed("accept", "*/*", concat([[0], body]))
}
