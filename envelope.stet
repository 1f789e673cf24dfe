// The envelope around a saved history, which shows whether it's intact and gives its version.
// Later versions have to keep this layout, or this one would report them as damaged.
import crc

const signature = "HISTORY\n"
const version_at = 8
const size_at = 12
const contents_at = 20
const checksum_size = 4

// Why some bytes aren't a saved history. The last two are about the contents of an intact envelope.
pub type Damage = no_signature | wrong_size | wrong_checksum | unreadable | inconsistent

pub Damage is Shown {
  fn text(self) -> Text {
    match self {
      :no_signature => "these bytes aren't a saved history"
      :wrong_size => "the saved history is shorter or longer than it says it is"
      :wrong_checksum => "the saved history doesn't match its checksum"
      :unreadable => "the saved history can't be read with these types of keys, items and times"
      :inconsistent => "the saved history has periods or snapshots that are missing or out of order"
    }
  }
}

pub data Opened { version: u32, contents: [u8] }

pub fn wrap(version: u32, contents: [u8]) -> List<u8> {
  claim holds(result, version, contents)

  var saved = copy signature.bytes
  saved.put_be32(version)
  saved.put_be64(u64(contents.size))
  saved.extend(contents)
  saved.put_be32(crc.crc32(0, saved))
  saved
}

pub fn open(saved: [u8]) -> Opened fails Damage {
  claim succeeds == is_intact(saved)
  claim if succeeds { holds(saved, result.version, result.contents) }

  if not saved.starts_with(signature) { fail :no_signature }
  version = saved.be32(version_at) else fail :wrong_size

  // A checksum alone could match by chance after a cut.
  end = saved.size - checksum_size
  if end < contents_at or saved.be64(size_at) != u64(end - contents_at) { fail :wrong_size }
  if saved.be32(end) != crc.crc32(0, saved[..end]) { fail :wrong_checksum }

  Opened { version, contents: saved[contents_at..end] }
}

// The claims are written in terms of these definitions, which are never compiled.

pub spec fn is_intact(saved: [u8]) -> Bool {
  end = saved.size - checksum_size
  end >= contents_at
    and saved[..version_at] == signature.bytes
    and big_endian(saved[size_at..contents_at]) == end - contents_at
    and big_endian(saved[end..]) == crc.crc32_of(0, saved[..end])
}

pub spec fn holds(saved: [u8], version: Int, contents: [u8]) -> Bool {
  is_intact(saved)
    and version_of(saved) == version
    and saved[contents_at..saved.size - checksum_size] == contents
}

pub spec fn version_of(saved: [u8]) -> Int? {
  if is_intact(saved) { big_endian(saved[version_at..size_at]) } else { none }
}

// Whether some bytes are others cut short, with something added at the end, or with one changed.
pub spec fn is_damaged_copy(damaged: [u8], saved: [u8]) -> Bool {
  damaged != saved
    and (damaged.is_prefix_of(saved)
      or saved.is_prefix_of(damaged)
      or any at, byte in damaged { at < saved.size and damaged == saved.with_item_at(at, byte) })
}

pub proof fn damage_shows(damaged: [u8], saved: [u8]) {
  require is_intact(saved), is_damaged_copy(damaged, saved)

  claim not is_intact(damaged)

  prove every at, byte in damaged {
    if at < saved.size and damaged == saved.with_item_at(at, byte) { not is_intact(damaged) }
  } by {
    if at < saved.size and byte != saved[at] { change_shows(saved, at, byte) }
  }
}

proof fn change_shows(saved: [u8], at: Int, byte: u8) {
  require is_intact(saved), 0 <= at < saved.size, byte != saved[at]

  claim not is_intact(saved.with_item_at(at, byte))

  end = saved.size - checksum_size
  if at < end { crc.crc32_shows_change(0, saved[..end], at, byte) }
}
