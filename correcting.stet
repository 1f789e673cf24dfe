// Corrects the items that a history has kept.
part of histories

// Why a correction wasn't made. It would have given another key to the item that's kept under
// `key`, in the period that began at `first_seen`.
pub type CorrectionRefusal<K: Owned, Time: Owned> = | moves_item(key: K, first_seen: Time)

pub CorrectionRefusal<K: Shown + Owned, Time: Shown + Owned> is Shown {
  fn text(self) -> Text { @describe(key => "{key}") }
}

// Returns the reason in words, even for a key that Stet doesn't print, such as an optional one.
pub fn CorrectionRefusal.describe<K: Owned, Time: Shown + Owned>(
  self,
  show_key: fn(K) -> Text,
) -> Text {
  match self {
    :moves_item(key, first_seen) =>
      "the correction changes the key of {show_key(key)} in the period that began at {first_seen}"
  }
}

// Replaces each kept item with `correction(item, first_seen)`, where `first_seen` is the start of
// its period, and joins neighbors that are then the same. If that would change any item's key, it's
// refused, and the history is left as it was.
pub fn History.correct(edit self, correction: fn(Item, Time) -> Item)
    fails CorrectionRefusal<K, Time> {
  // It's refused exactly when some item would move, and the refusal names one.
  claim succeeds == every key: K {
    every time: Time { not (old self).would_move(key, time, correction) }
  }

  claim if fails :moves_item(key, time) { (old self).would_move(key, time, correction) }
  claim if fails { identical(self, old self) }

  claim if succeeds {
    every key: K {
      periods.is_joined_from(
        @known(key),
        periods.each_corrected((old self).known(key), correction),
        @is_same,
      )
    }
  }

  // The keys keep their order, and nothing but their periods changes.
  claim @timelines.keys() == (old @timelines).keys()
  claim identical(@key_of, old @key_of) and identical(@is_same, old @is_same)
  claim identical(@coverage, old @coverage) and @latest == old @latest

  // The old timelines stay until every item has passed.
  var timelines = Map<K, List<Period<Item, Time>>>()
  for key, timeline in @timelines {
    invariant timelines.keys() + _rest.keys() == @timelines.keys()
    invariant every done: K {
      timelines.has(done) == (@timelines.has(done) and not _rest.has(done))
    }

    // This one mustn't mention `correction`. An importer with `must not panic` proves it again, and
    // its correction may have effects, which a claim can't call.
    invariant every done, joined in timelines {
      periods.never_overlap(joined)
        and periods.are_joined(joined, @is_same)
        and periods.all_end_by(joined, @latest)
        and periods.all_have_key(joined, done, @key_of)
        and not joined.is_empty()
    }

    invariant every done, joined in timelines {
      periods.all_have_key(periods.each_corrected(@known(done), correction), done, @key_of)
        and periods.is_joined_from(
          joined,
          periods.each_corrected(@known(done), correction),
          @is_same,
        )
    }

    corrected = periods.correct_each(timeline, correction)
    for period in corrected {
      if period.item is some(item) and @key_of(item) != key {
        fail :moves_item(key, period.first_seen)
      }
    }

    timelines[key] = periods.join_unchanged(corrected, @is_same)
  }

  @timelines = timelines
}

// Whether a correction gives another key to the item of a key's period that began at some time.
pub spec fn History.would_move(
  self,
  key: K,
  time: Time,
  correction: fn(Item, Time) -> Item,
) -> Bool {
  any period in @known(key) {
    period.first_seen == time
      and period.item is some(item)
      and @key_of(correction(item, time)) != key
  }
}
