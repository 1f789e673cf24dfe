// Corrects the items that a history has kept.
part of histories

// Why a correction wasn't made. It would have given another key to the item that's kept under
// `key`, in the period that began at `first_seen`.
pub type CorrectionRefusal<K: Owned, Time: Owned> = | moves_item(key: K, first_seen: Time)

pub CorrectionRefusal<K: Shown + Owned, Time: Shown + Owned> is Shown {
  fn text(self) -> Text { @describe(key => "{key}") }
}

// Returns the reason in words, even for a key that Stet doesn't print, such as an optional one.
pub fn CorrectionRefusal.describe<K: Owned, Time: Shown + Owned>(
  self,
  show_key: fn(K) -> Text,
) -> Text {
  match self {
    :moves_item(key, first_seen) =>
      "the correction changes the key of {show_key(key)} in the period that began at {first_seen}"
  }
}

// Replaces each kept item with `correction(item, first_seen)`, where `first_seen` is the start of
// its period, and joins neighbors that are then the same. If that would change any item's key, it's
// refused, and the history is left as it was.
pub fn History.correct(edit self, correction: fn(Item, Time) -> Item)
    fails CorrectionRefusal<K, Time> {
  // The old timelines stay until every item has passed.
  var timelines = Map<K, List<Period<Item, Time>>>()
  for key, timeline in @timelines {
    corrected = periods.correct_each(timeline, correction)
    for period in corrected {
      if period.item is some(item) and @key_of(item) != key {
        fail :moves_item(key, period.first_seen)
      }
    }

    timelines[key] = periods.join_unchanged(corrected, @is_same)
  }

  @timelines = timelines
}
