// Reads a history.
part of histories

// Returns every key that a snapshot has listed, including those that have since disappeared.
pub fn History.keys(self) -> List<K> {
  claim every key: K { result.has(key) == @has_listed(key) }
  claim result.all_distinct(key => key)

  @timelines.filter_map((key, timeline) => {
    if timeline.any(period => period.item is not none) { some(key) } else { none }
  })
}

// Returns a key's periods, oldest first, including those in which it was absent. There are none if
// no snapshot has listed or covered it.
pub fn History.periods(self, key: K) -> List<Period<Item, Time>> {
  claim identical(result[..], @known(key))
  claim periods.never_overlap(result) and periods.are_joined(result, @is_same)

  @with_periods(key, known => copy known)
}

// Returns a key's appearance, and then its changes, disappearances and returns, oldest first.
pub fn History.boundaries(self, key: K) -> List<Boundary<Item, Time>> {
  claim boundaries.are_times_of(result, @known(key))
  claim boundaries.are_changes_of(result, @known(key))

  @with_periods(key, known => boundaries.boundaries_of(known))
}

// Reads one key at any time, whether or not that's a snapshot's.
pub fn History.at(self, key: K, time: Time) -> Reading<Item, Time> {
  claim every period in @known(key) {
    if periods.spans(period, time) { periods.shows(result, period.item) }
  }

  claim (result is :unknown(_, _))
    == every period in @known(key) { not periods.spans(period, time) }

  claim if result is :unknown(before, after) {
    periods.is_last_before(before, @known(key), time)
      and periods.is_first_after(after, @known(key), time)
  }

  @with_periods(key, known => periods.reading_at(known, time))
}

// Reads each of `keys()`. It returns readings and not a list of items, since a list would make an
// item whose state is unknown look removed.
pub fn History.all_at(self, time: Time) -> Map<K, Reading<Item, Time>> {
  claim every key: K { result.has(key) == @has_listed(key) }
  claim every key, reading in result { identical(reading, @at(key, time)) }

  Map.of(@keys(), key => (key, @at(key, time)))
}

// Calls `use` with a key's periods, without copying them.
fn History.with_periods<K, Item, Time, R: Owned>(
  self,
  key: K,
  use: fn([Period<Item, Time>]) -> R,
) -> R {
  if @timelines.get(key) is some(timeline) {
    use(timeline)
  } else {
    use(absence<K, Item, Time>(@coverage, key))
  }
}

// Returns the periods of a key that has no timeline: one of absence if any snapshot covered it.
fn absence<K: Key + Owned, Item: Owned, Time: Owned + Copy>(
  coverage: [Coverage<K, Time>],
  key: K,
) -> List<Period<Item, Time>> {
  claim identical(result[..], absence_in<K, Item, Time>(coverage, key))

  first = coverage.first_where(past => past.scope.covers(key)) else return []
  last = coverage.last_where(past => past.scope.covers(key)) else return []
  [Period { item: none, first_seen: first.time, last_seen: last.time }]
}
