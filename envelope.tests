import codec

// The checksum is the one that zlib gives.
test "an envelope has a signature, a version, a size, the contents and a CRC-32" {
  expect codec.hex(wrap(7, "abc")) == "484953544f52590a000000070000000000000003616263a0090315"
}

test "an envelope gives back its version and its contents" (version: u32, contents: List<u8>) {
  saved = wrap(version, contents)
  expect open(saved) == Opened { version, contents }
}

test "an envelope that's cut short or has anything added is refused" (
  contents: List<u8>,
  extra: List<u8>,
) {
  saved = wrap(1, contents)
  for size in 0..signature.size { expect open(saved[..size]) fails :no_signature }
  for size in signature.size..saved.size { expect open(saved[..size]) fails :wrong_size }
  if not extra.is_empty() { expect open(saved + extra) fails :wrong_size }
}

test "a change to the version or the contents shows in the checksum" {
  var saved = wrap(1, "abc")
  saved[each(version_at, contents_at)] += 1
  expect open(saved) fails :wrong_checksum
}
