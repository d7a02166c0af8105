import codec

fn hex_of(pieces: [[u8]]) -> Text {
  var hasher = Hasher.new()
  for piece in pieces { hasher.add(piece) }
  codec.hex(hasher.finish())
}

test "MD5 gives the checksums of its standard's examples" {
  expect hex_of([]) == "d41d8cd98f00b204e9800998ecf8427e"
  expect hex_of(["message digest".bytes]) == "f96b697d7cb7938d525a2f31aaf161d0"
  expect hex_of(["1234567890".repeat(8).bytes]) == "57edf4a22be3c955ac49da2e2107b67a"
}

test "a checksum doesn't depend on where the input is split" {
  bytes = List.filled_by(150, at => u8(at))
  at = each(0..=150)
  expect hex_of([bytes[..at], bytes[at..]]) == hex_of([bytes[..]])
}
