// Takes a file's bytes as text, or says where to look for the byte that stops that.

pub data NotText { line: Int }

pub fn text_of(bytes: [u8]) -> Str {
  claim succeeds == is_utf8(bytes)
  claim if succeeds { result.bytes == bytes }
  claim never panics
  claim terminates

  if bytes.find_invalid_utf8() is some(at) {
    fail NotText { line: 1 + bytes[..at].count(byte => byte == '\n') }
  }

  bytes.utf8() else panic("no byte is invalid")
}
