// One key's history, which is a list of periods, oldest first.

// A run of sightings in which a key stayed the same. `item` is the item as it was first seen in the
// run, or none if the key was absent. Both times are those of snapshots, and both are included.
pub data Period<Item: Owned, Time: Owned> { item: Item?, first_seen: Time, last_seen: Time }

// What a sighting does to a key's periods. It only holds an item if that has to be kept, so that an
// unchanged item is never copied.
pub type Step<Item: Owned> = extend | begin(Item?)

// Whether a sighting agrees with the state that's kept. None stands for absence in both.
pub fn agrees<Item: Owned>(kept: Item?, seen: read Item?, is_same: fn(Item, Item) -> Bool) -> Bool {
  claim result == is_same_state(kept, seen, is_same)

  kept_item = kept else return seen is none
  seen is some(item) and is_same(kept_item, item)
}

// Returns the step for a new sighting, or none if it conflicts with one at the same time.
//
// A sighting is compared with the period's first item and not its latest. Otherwise a test with a
// tolerance would let small changes add up, until the kept item no longer stood for the later ones.
pub fn next_step<Item: Owned + Copy, Time: Ordered + Owned>(
  periods: [Period<Item, Time>],
  seen: read Item?,
  time: Time,
  is_same: fn(Item, Item) -> Bool,
) -> Step<Item>? {
  if periods.last() is some(last) {
    if agrees(last.item, seen, is_same) { return :extend }
    if last.last_seen == time { return none }
  }

  :begin(seen)
}

pub fn take_step<Item: Owned, Time: Owned + Copy>(
  edit periods: List<Period<Item, Time>>,
  take step: Step<Item>,
  time: Time,
) {
  require step is :begin(_) or not periods.is_empty()
  claim is_after_step(old periods, old step, time, periods)

  match take step {
    :extend => periods[periods.size - 1].last_seen = time
    :begin(item) => periods.push(Period { item, first_seen: time, last_seen: time })
  }
}

// What a history says about a key at some time. Inside a period, the key is present or absent.
// Anywhere else it's unknown, and the periods on either side, if there are any, are all that's
// known.
pub type Reading<Item: Owned, Time: Owned> =
  | present(Item)
  | absent
  | unknown(before: Period<Item, Time>?, after: Period<Item, Time>?)

pub fn reading_at<Item: Owned + Copy, Time: Ordered + Owned + Copy>(
  periods: [Period<Item, Time>],
  time: Time,
) -> Reading<Item, Time> {
  claim if never_overlap(periods) {
    every period in periods {
      if spans(period, time) { shows(result, period.item) }
    }
  }

  claim if never_overlap(periods) {
    (result is :unknown(_, _)) == every period in periods { not spans(period, time) }
  }

  claim if never_overlap(periods) and result is :unknown(before, after) {
    is_last_before(before, periods, time) and is_first_after(after, periods, time)
  }

  ended = periods.partition_point(period => period.last_seen < time)
  if periods.get(ended) is some(period) and period.first_seen <= time {
    return if period.item is some(item) { :present(item) } else { :absent }
  }

  :unknown(before: periods.get(ended - 1), after: periods.get(ended))
}

// Whether each period runs forward, and begins after the one before it has ended.
pub fn are_in_order<Item: Owned, Time: Ordered + Owned>(periods: [Period<Item, Time>]) -> Bool {
  claim result == never_overlap(periods)

  for at, period in periods {
    if period.last_seen < period.first_seen { return false }
    if at > 0 and period.first_seen <= periods[at - 1].last_seen { return false }
  }

  true
}

// Whether two lists of periods have the same starts and the same ends, whatever their items.
pub fn begin_and_end_alike<Item: Owned, Time: Ordered + Owned>(
  periods: [Period<Item, Time>],
  others: [Period<Item, Time>],
) -> Bool {
  if periods.size != others.size { return false }
  for at, period in periods {
    if period.first_seen != others[at].first_seen or period.last_seen != others[at].last_seen {
      return false
    }
  }

  true
}

// Finds a period that's the same as the one before it.
pub fn find_unchanged<Item: Owned, Time: Owned>(
  periods: [Period<Item, Time>],
  is_same: fn(Item, Item) -> Bool,
) -> Int? {
  claim (result is none) == are_joined(periods, is_same)
  claim if result is some(at) {
    0 < at < periods.size and is_same_state(periods[at - 1].item, periods[at].item, is_same)
  }

  for at in 1..periods.size {
    if agrees(periods[at - 1].item, periods[at].item, is_same) { return at }
  }

  none
}

// Returns the periods with their items corrected. Some neighbors may then be the same.
pub fn correct_each<Item: Owned, Time: Owned + Copy>(
  periods: [Period<Item, Time>],
  correction: fn(Item, Time) -> Item,
) -> List<Period<Item, Time>> {
  // Unlike the next claim, this can be proved of a correction that has effects.
  claim result.size == periods.size and every at, period in periods {
    identical(result[at].first_seen, period.first_seen)
      and identical(result[at].last_seen, period.last_seen)
  }

  claim identical(result[..], each_corrected(periods, correction))

  periods.map(period => Period {
    item: if period.item is some(item) { some(correction(item, period.first_seen)) } else { none },
    first_seen: period.first_seen,
    last_seen: period.last_seen,
  })
}

// Joins each run of periods that are the same as the run's first, and keeps that one's item. As in
// `next_step`, comparing with the latest would let small changes add up.
pub fn join_unchanged<Item: Owned + Copy, Time: Ordered + Owned + Copy>(
  take periods: List<Period<Item, Time>>,
  is_same: fn(Item, Item) -> Bool,
) -> List<Period<Item, Time>> {
  claim are_joined(result, is_same)
  claim if never_overlap(old periods) {
    never_overlap(result) and is_joined_from(result, old periods, is_same)
  }

  var joined = List<Period<Item, Time>>()
  for at, period in take periods {
    invariant are_joined(joined, is_same)
    invariant identical(joined.last()?.last_seen, (old periods).get(at - 1)?.last_seen)
    invariant if never_overlap(old periods) {
      never_overlap(joined) and is_joined_from(joined, (old periods)[..at], is_same)
    }

    if joined.last() is some(last) and agrees(last.item, period.item, is_same) {
      joined[joined.size - 1].last_seen = period.last_seen
    } else {
      joined.push(period)
    }
  }

  joined
}

// The claims are written in terms of these definitions, which are never compiled.

// No period ends before it begins, and each begins after all the earlier ones have ended.
pub spec fn never_overlap<Item: Owned, Time: Ordered + Owned>(
  periods: [Period<Item, Time>],
) -> Bool {
  every later in 0..periods.size {
    periods[later].first_seen <= periods[later].last_seen
      and every earlier in 0..later { periods[earlier].last_seen < periods[later].first_seen }
  }
}

// No two neighbors are the same.
pub spec fn are_joined<Item: Owned, Time: Owned>(
  periods: [Period<Item, Time>],
  is_same: fn(Item, Item) -> Bool,
) -> Bool {
  every at in 1..periods.size {
    not is_same_state(periods[at - 1].item, periods[at].item, is_same)
  }
}

pub spec fn is_same_state<Item: Owned>(
  kept: Item?,
  seen: Item?,
  is_same: fn(Item, Item) -> Bool,
) -> Bool {
  if kept is some(a) and seen is some(b) { is_same(a, b) } else { kept is none and seen is none }
}

// Whether a step keeps the periods apart and joined.
pub spec fn can_take<Item: Owned, Time: Ordered + Owned>(
  periods: [Period<Item, Time>],
  step: Step<Item>,
  time: Time,
  is_same: fn(Item, Item) -> Bool,
) -> Bool {
  last = periods.last() else return step is :begin(_)
  match step {
    :extend => last.last_seen <= time
    :begin(item) => last.last_seen < time and not is_same_state(last.item, item, is_same)
  }
}

pub spec fn is_after_step<Item: Owned, Time: Owned>(
  before: [Period<Item, Time>],
  step: Step<Item>,
  time: Time,
  after: [Period<Item, Time>],
) -> Bool {
  match step {
    :extend => before.last() is some(last)
      and identical(
        after,
        before[..before.size - 1]
          + [Period { item: last.item, first_seen: last.first_seen, last_seen: time }],
      )
    :begin(item) => identical(after, before + [Period { item, first_seen: time, last_seen: time }])
  }
}

pub spec fn all_end_by<Item: Owned, Time: Ordered + Owned>(
  periods: [Period<Item, Time>],
  latest: Time?,
) -> Bool {
  every period in periods { latest is some(time) and period.last_seen <= time }
}

pub spec fn all_have_key<K: Key + Owned, Item: Owned, Time: Owned>(
  periods: [Period<Item, Time>],
  key: K,
  key_of: fn(Item) -> K,
) -> Bool {
  every period in periods {
    if period.item is some(item) { key_of(item) == key }
  }
}

pub spec fn spans<Item: Owned, Time: Ordered + Owned>(
  period: Period<Item, Time>,
  time: Time,
) -> Bool {
  period.first_seen <= time <= period.last_seen
}

pub spec fn shows<Item: Owned, Time: Owned>(reading: Reading<Item, Time>, state: Item?) -> Bool {
  if state is some(item) {
    reading is :present(shown) and identical(shown, item)
  } else {
    reading is :absent
  }
}

// Whether this is the last period to end before a time, or none if no period does.
pub spec fn is_last_before<Item: Owned, Time: Ordered + Owned>(
  found: Period<Item, Time>?,
  periods: [Period<Item, Time>],
  time: Time,
) -> Bool {
  last = found else return every period in periods { period.last_seen >= time }
  (any period in periods { identical(period, last) })
    and last.last_seen < time
    and every period in periods { not (last.last_seen < period.last_seen < time) }
}

// Whether this is the first period to begin after a time, or none if no period does.
pub spec fn is_first_after<Item: Owned, Time: Ordered + Owned>(
  found: Period<Item, Time>?,
  periods: [Period<Item, Time>],
  time: Time,
) -> Bool {
  first = found else return every period in periods { period.first_seen <= time }
  (any period in periods { identical(period, first) })
    and time < first.first_seen
    and every period in periods { not (time < period.first_seen < first.first_seen) }
}

// Whether a kept state gives back an item. The test may say that an item differs from itself, as
// `==` does of a NaN.
pub spec fn stands_for<Item: Owned>(
  kept: Item?,
  item: Item,
  is_same: fn(Item, Item) -> Bool,
) -> Bool {
  kept is some(kept_item) and (identical(kept_item, item) or is_same(kept_item, item))
}

pub spec fn state_after<Item: Owned, Time: Owned>(
  periods: [Period<Item, Time>],
  step: Step<Item>,
) -> Item? {
  match step {
    :extend => periods.last()?.item
    :begin(item) => item
  }
}

// Whether every period is still there, and at most ends later.
pub spec fn only_grew<Item: Owned, Time: Ordered + Owned>(
  before: [Period<Item, Time>],
  after: [Period<Item, Time>],
) -> Bool {
  after.size >= before.size and every at, period in before {
    identical(after[at].item, period.item)
      and after[at].first_seen == period.first_seen
      and after[at].last_seen >= period.last_seen
  }
}

// The same periods, each with its item corrected for the time at which it began.
pub spec fn each_corrected<Item: Owned, Time: Owned + Copy>(
  periods: [Period<Item, Time>],
  correction: fn(Item, Time) -> Item,
) -> [Period<Item, Time>] {
  periods.map(period => {
    if period.item is some(item) {
      Period { ..period, item: some(correction(item, period.first_seen)) }
    } else {
      period
    }
  })
}

// Whether each part lies within a joined period that it either begins or is the same as, and each
// joined period has the start and the very item of one part, and the end of one.
pub spec fn is_joined_from<Item: Owned, Time: Ordered + Owned>(
  joined: [Period<Item, Time>],
  parts: [Period<Item, Time>],
  is_same: fn(Item, Item) -> Bool,
) -> Bool {
  (every piece in parts {
    any whole in joined {
      whole.first_seen <= piece.first_seen
        and piece.last_seen <= whole.last_seen
        and if whole.first_seen == piece.first_seen {
          identical(whole.item, piece.item)
        } else {
          is_same_state(whole.item, piece.item, is_same)
        }
    }
  })
    and every whole in joined {
      (any first in parts {
        first.first_seen == whole.first_seen and identical(first.item, whole.item)
      }) and any last in parts { last.last_seen == whole.last_seen }
    }
}
