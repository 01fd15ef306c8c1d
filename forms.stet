// The ways to write a credential by itself.

import codec { Base64Options }

pub type Form = raw | base64 | base64_unpadded | base64_url | base64_url_unpadded | percent

const unreserved =
  ascii_set_where(c => c is 'a'..='z' | 'A'..='Z' | '0'..='9' | '-' | '.' | '_' | '~')

// What `of` returns. Claims need this for a value that's too long for a text, and so isn't written.
pub spec fn Form.written(self, value: [u8]) -> [u8] {
  claim result.size >= value.size by { escapes_never_shorten(value) }

  match self {
    :raw => value
    :base64 => codec.base64_encoded(value, Base64Options { url: false, padded: true })
    :base64_unpadded => codec.base64_encoded(value, Base64Options { url: false, padded: false })
    :base64_url => codec.base64_encoded(value, Base64Options { url: true, padded: true })
    :base64_url_unpadded => codec.base64_encoded(value, Base64Options { url: true, padded: false })
    :percent => value.percent_encoded(unreserved, false)
  }
}

pub fn Form.of(self, value: [u8]) -> List<u8> {
  claim result.is_empty() == value.is_empty()
  claim result == @written(value)

  match self {
    :raw => copy value
    :base64 => codec.base64_with(value, Base64Options { url: false, padded: true }).into_bytes()
    :base64_unpadded =>
      codec.base64_with(value, Base64Options { url: false, padded: false }).into_bytes()
    :base64_url => codec.base64_with(value, Base64Options { url: true, padded: true }).into_bytes()
    :base64_url_unpadded =>
      codec.base64_with(value, Base64Options { url: true, padded: false }).into_bytes()
    :percent => value.percent_encode().into_bytes()
  }
}

// Whether this form of `value` counts wherever it occurs in a text. Bytes that aren't UTF-8 can
// still be a part of some, as the Latin-1 of © is of é. So they don't count in a text that's all
// UTF-8, and their percent escapes are left to the search, which sees what those decode to.
pub fn Form.counts_in(self, is_text_utf8: Bool, value: [u8]) -> Bool {
  match self {
    :raw => not is_text_utf8 or value.utf8() is not none
    :percent => value.utf8() is not none
    :base64 | :base64_unpadded | :base64_url | :base64_url_unpadded => true
  }
}

proof fn escapes_never_shorten(value: [u8]) {
  claim every keep: AsciiSet { value.percent_encoded(keep, false).size >= value.size }

  if not value.is_empty() { escapes_never_shorten(value[1..]) }
}
