// The envelope around a saved history, which shows whether it's intact and gives its version.
// Later versions have to keep this layout, or this one would report them as damaged.
import crc

const signature = "HISTORY\n"
const version_at = 8
const size_at = 12
const contents_at = 20
const checksum_size = 4

// Why some bytes aren't a saved history. The last two are about the contents of an intact envelope.
pub type Damage = no_signature | wrong_size | wrong_checksum | unreadable | inconsistent

pub Damage is Shown {
  fn text(self) -> Text {
    match self {
      :no_signature => "these bytes aren't a saved history"
      :wrong_size => "the saved history is shorter or longer than it says it is"
      :wrong_checksum => "the saved history doesn't match its checksum"
      :unreadable => "the saved history can't be read with these types of keys, items and times"
      :inconsistent => "the saved history has periods or snapshots that are missing or out of order"
    }
  }
}

pub data Opened { version: u32, contents: [u8] }

pub fn wrap(version: u32, contents: [u8]) -> List<u8> {
  var saved = copy signature.bytes
  saved.put_be32(version)
  saved.put_be64(u64(contents.size))
  saved.extend(contents)
  saved.put_be32(crc.crc32(0, saved))
  saved
}

pub fn open(saved: [u8]) -> Opened fails Damage {
  if not saved.starts_with(signature) { fail :no_signature }
  version = saved.be32(version_at) else fail :wrong_size

  // A checksum alone could match by chance after a cut.
  end = saved.size - checksum_size
  if end < contents_at or saved.be64(size_at) != u64(end - contents_at) { fail :wrong_size }
  if saved.be32(end) != crc.crc32(0, saved[..end]) { fail :wrong_checksum }

  Opened { version, contents: saved[contents_at..end] }
}
