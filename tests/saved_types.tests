// Saves and loads histories of the kinds of keys, items and times that a user might have.
import bytes { Bytes }
import histories { History, Savable, Snapshot }
import time { Date }

data Parcel is Bytes { category: Text, sku: Text, name: Text, weight: F64 }

fn place_of(parcel: Parcel) -> (Text, Text) { (parcel.category, parcel.sku) }
fn has_same_weight(a: Parcel, b: Parcel) -> Bool { a.weight == b.weight }
fn march(day: Int) -> Date { Date.of(2026, 3, day) else panic("March has that day") }

test "pairs, dates, awkward text and floats come back exactly" {
  weight = each(0.1, F64.infinity(), 0.0 / 0.0, -0.0)
  parcel = Parcel { category: "tools", sku: "saw", name: "a 12\" saw\nfor the café", weight }
  var history = History<(Text, Text), Parcel, Date>.new(place_of, has_same_weight)
  for day in 1..=2 {
    history.add(Snapshot { time: march(day), items: [parcel], scope: :everything })
  }

  saved = history.save()
  loaded = History<(Text, Text), Parcel, Date>.load(saved, place_of, has_same_weight)
  expect loaded.save() == saved
  expect loaded.keys() == [("tools", "saw")] and loaded.latest == march(2)
  expect loaded.periods(("tools", "saw")).size == if weight.is_nan() { 2 } else { 1 }
  expect loaded.at(("tools", "saw"), march(each(1, 2))) is :present(kept)
    and kept.name == parcel.name
    and kept.weight.bits() == weight.bits()
}

fn itself(price: Int?) -> Int? { price }
fn is_same_optional(a: Int?, b: Int?) -> Bool { a == b }

test "an item that is itself none comes back as present, under a key that's none" {
  var history = History<Int?, Int?, Int>.new(itself, is_same_optional)
  history.add(Snapshot { time: 1, items: [none, 0], scope: :everything })
  history.add(Snapshot { time: 2, items: [], scope: :everything })

  loaded = History<Int?, Int?, Int>.load(history.save(), itself, is_same_optional)
  expect loaded == history
  expect loaded.at(none, 1) is :present(none) and loaded.at(none, 2) is :absent
}

fn never_none(price: Int?) -> Int? { price else 0 }

test "a refusal can be put in words when its key is optional" {
  var history = History<Int?, Int?, Int>.new(itself, is_same_optional)
  history.add(Snapshot { time: 1, items: [none], scope: :everything })
  expect History<Int?, Int?, Int>.load(history.save(), never_none, is_same_optional) fails refusal
    and refusal.describe(key => if key is some(price) { "{price}" } else { "nothing" })
      == "the key function gives a different key to an item saved under nothing"
}

data Kit is Bytes { parts: List<Kit> }

fn only_key(_kit: Kit) -> Int { 0 }
fn is_same_kit(a: Kit, b: Kit) -> Bool { a == b }

fn history_of_kit(depth: Int) -> History<Int, Kit, Int> {
  var kit = Kit { parts: [] }
  for _ in 0..depth { kit = Kit { parts: [kit] } }
  histories.condense(
    [Snapshot { time: 1, items: [kit], scope: :everything }],
    only_key,
    is_same_kit,
  )
}

test "a recursive item is only saved if it can be loaded" {
  _ = history_of_kit(50).save()
  expect history_of_kit(150).save() fails :too_deep

  for depth in 0..150 {
    history = history_of_kit(depth)
    saved = history.save() catch :too_deep { continue }
    expect History<Int, Kit, Int>.load(saved, only_key, is_same_kit) == history
  }
}

data PriceV1 is Bytes { amount: u32 }
data Price { amount: Int }

Price is Bytes {
  version = 2
  fn upgrade(take old: PriceV1) -> Price { Price { amount: Int(old.amount) * 100 } }
}

fn old_key(_price: PriceV1) -> Int { 0 }
fn new_key(_price: Price) -> Int { 0 }
fn is_same_old(a: PriceV1, b: PriceV1) -> Bool { a == b }
fn is_same_new(a: Price, b: Price) -> Bool { a == b }

fn save_three_dollars() -> List<u8> {
  var history = History<Int, PriceV1, Int>.new(old_key, is_same_old)
  history.add(Snapshot { time: 1, items: [PriceV1 { amount: 3 }], scope: :everything })
  history.save()
}

test "an item of an earlier version of its type is upgraded, and only once" {
  upgraded = History<Int, Price, Int>.load(save_three_dollars(), new_key, is_same_new)
  expect upgraded.at(0, 1) == :present(Price { amount: 300 })
  expect History<Int, Price, Int>.load(upgraded.save(), new_key, is_same_new) == upgraded
}

test "a save of another type of item is refused" {
  expect History<Int, Kit, Int>.load(save_three_dollars(), only_key, is_same_kit) fails :damaged(
    :unreadable
  )
}

fn save_any<Item: Owned + Copy + Savable>(history: History<Int, Item, Int>) -> List<u8> {
  history.save()
}

test "a user's generic code can save a history" {
  expect save_any(history_of_kit(1)) == history_of_kit(1).save()
}
