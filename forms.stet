// The ways to write a credential by itself.

import codec { Base64Options }

pub type Form = raw | base64 | base64_unpadded | base64_url | base64_url_unpadded | percent

pub fn Form.of(self, value: Str) -> Text {
  claim result.is_empty() == value.is_empty()

  match self {
    :raw => copy value
    :base64 => codec.base64_with(value, Base64Options { url: false, padded: true })
    :base64_unpadded => codec.base64_with(value, Base64Options { url: false, padded: false })
    :base64_url => codec.base64_with(value, Base64Options { url: true, padded: true })
    :base64_url_unpadded => codec.base64_with(value, Base64Options { url: true, padded: false })
    :percent => value.bytes.percent_encode()
  }
}
