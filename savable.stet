// Works around `stet add`, which checks a generic function for unknown types. It can't prove std's
// code for writing a record of those, and would tell every user that this package isn't ready. A
// call through a trait's member is only checked once its types are known, and then it's proved.
part of histories

// Any type that Stet can write as bytes. Generic code that saves or loads a history asks for this.
pub trait Savable: Bytes<Anywhere> {
  encode<V: Bytes<Anywhere>>(value: V, edit to: List<u8>) fails TooDeep uses nothing
  decode<V: Bytes<Anywhere> + Owned>(encoded: [u8]) -> V? uses nothing
}

every other Bytes<Anywhere> is Savable {
  fn encode<V: Bytes<Anywhere>>(value: V, edit to: List<u8>) fails TooDeep {
    bytes.encode_deep_to(value, edit to)
  }

  fn decode<V: Bytes<Anywhere> + Owned>(encoded: [u8]) -> V? { bytes.try_decode<V>(encoded) }
}

// These are the only calls of the trait's members. They go through `Item` just because it's some
// Savable type, and what they write and read is the whole of the contents.

fn Contents.encode<K: Savable + Key + Owned, Item: Savable + Owned, Time: Savable + Owned>(
  self,
) -> List<u8> fails TooDeep {
  var encoded = List<u8>()
  Item.encode(self, edit encoded)
  encoded
}

fn Contents.decode<K: Savable + Key + Owned, Item: Savable + Owned, Time: Savable + Owned>(
  encoded: [u8],
) -> Contents<K, Item, Time>? {
  Item.decode<Contents<K, Item, Time>>(encoded)
}
