// Recognizes a compressed body, in which no search would see a credential.

import ./exchanges { Exchange, Headers }

// The bytes that each format begins with.
const signatures: List<List<u8>> = [
  [0x1f, 0x8b],  // gzip
  [0x1f, 0x9d],  // compress
  [0x78, 0x01],  // zlib, at each of its four levels
  [0x78, 0x5e],
  [0x78, 0x9c],
  [0x78, 0xda],
  [0x28, 0xb5, 0x2f, 0xfd],            // zstd
  [0x04, 0x22, 0x4d, 0x18],            // LZ4
  ['B', 'Z', 'h'],                     // bzip2
  [0xfd, '7', 'z', 'X', 'Z', 0],       // xz
  ['7', 'z', 0xbc, 0xaf, 0x27, 0x1c],  // 7-Zip
  ['P', 'K', 3, 4],                    // zip
]

// Whether either body is compressed.
pub fn is_compressed(exchange: Exchange) -> Bool {
  has_compressed_body(exchange.request.headers, exchange.request.body)
    or has_compressed_body(exchange.reply.headers, exchange.reply.body)
}

// Some clients unpack a body and keep its header, so a body that's text counts as unpacked.
fn has_compressed_body(headers: Headers, body: [u8]) -> Bool {
  is_marked = signatures.any(signature => body.starts_with(signature))
    or headers.any(((name, value)) => names_compression(name, value))
  is_marked and body.utf8() is none
}

// Brotli and bare deflate have no signature, so only a header gives them away.
fn names_compression(name: Str, value: Str) -> Bool {
  lowercase = value.lower_ascii()
  match name.lower_ascii() {
    "content-encoding" => lowercase.trim() != "identity"
    "transfer-encoding" =>
      lowercase.split(',').any(coding => coding.trim() is not "chunked" | "identity")
    "content-type" => lowercase.cut(';').0.trim() is "application/brotli" | "application/x-brotli"
      | "application/deflate" | "application/x-deflate"
    else => false
  }
}
