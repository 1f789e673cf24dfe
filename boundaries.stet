// The boundaries between one key's periods.
import ./periods { Period }

// In a return, `before` is the item as it was kept before it disappeared.
pub type Change<Item: Owned> =
  | appeared(Item)
  | changed(before: Item, after: Item)
  | disappeared(Item)
  | returned(before: Item, after: Item)

// The change happened after `old_last_seen`, and no later than `new_first_seen`. If no snapshot
// covered a key before it appeared, `old_last_seen` is none, and it may have been there all along.
pub data Boundary<Item: Owned, Time: Owned> {
  change: Change<Item>,
  old_last_seen: Time?,
  new_first_seen: Time,
}

// Returns the boundary at the start of each period, apart from an absence that comes first.
pub fn boundaries_of<Item: Owned + Copy, Time: Owned + Copy>(
  periods: [Period<Item, Time>],
) -> List<Boundary<Item, Time>> {
  claim if absences_are_joined(periods) { are_times_of(result, periods) }
  claim if absences_are_joined(periods) { are_changes_of(result, periods) }

  var boundaries = List<Boundary<Item, Time>>()
  for at, period in periods {
    change = change_into(periods, at) else continue
    old_last_seen = periods.get(at - 1)?.last_seen
    boundaries.push(Boundary { change, old_last_seen, new_first_seen: period.first_seen })
  }

  boundaries
}

fn change_into<Item: Owned + Copy, Time: Owned>(
  periods: [Period<Item, Time>],
  at: Size,
) -> Change<Item>? {
  require at < periods.size
  claim if absences_are_joined(periods) and result is some(change) {
    leads_into(change, periods, at)
  }

  previous = periods.get(at - 1)?.item
  after = periods[at].item else return :disappeared(try previous)
  if previous is some(before) { return :changed(before, after) }

  // Two absences are never neighbors, so an item that has been here before is two periods back.
  if periods.get(at - 2)?.item is some(before) {
    :returned(before, after)
  } else {
    :appeared(after)
  }
}

// The claims are written in terms of these definitions, which are never compiled.

spec fn absences_are_joined<Item: Owned, Time: Owned>(periods: [Period<Item, Time>]) -> Bool {
  every at in 1..periods.size {
    periods[at - 1].item is not none or periods[at].item is not none
  }
}

// Whether each period but an opening absence has a boundary, from the end of the period before it
// to its own start.
pub spec fn are_times_of<Item: Owned, Time: Owned>(
  boundaries: [Boundary<Item, Time>],
  periods: [Period<Item, Time>],
) -> Bool {
  skipped = opening_absences(periods)
  boundaries.size == periods.size - skipped and every at, boundary in boundaries {
    identical(boundary.old_last_seen, periods.get(at + skipped - 1)?.last_seen)
      and identical(boundary.new_first_seen, periods[at + skipped].first_seen)
  }
}

// Whether each of those boundaries is of the right kind, and holds the right items.
pub spec fn are_changes_of<Item: Owned, Time: Owned>(
  boundaries: [Boundary<Item, Time>],
  periods: [Period<Item, Time>],
) -> Bool {
  skipped = opening_absences(periods)
  boundaries.size == periods.size - skipped
    and every at, boundary in boundaries { leads_into(boundary.change, periods, at + skipped) }
}

spec fn opening_absences<Item: Owned, Time: Owned>(periods: [Period<Item, Time>]) -> Int {
  if periods.first() is some(first) and first.item is none { 1 } else { 0 }
}

// Whether a change describes how the period at some position began. Only a key's first item
// appears, and a return names the last item that it had, however far back that is.
spec fn leads_into<Item: Owned, Time: Owned>(
  change: Change<Item>,
  periods: [Period<Item, Time>],
  at: Int,
) -> Bool {
  match change {
    :appeared(item) => is_absent_in(periods, 0, at) and holds(periods, at, item)
    :changed(before, after) => holds(periods, at - 1, before) and holds(periods, at, after)
    :disappeared(item) => holds(periods, at - 1, item) and is_absent_in(periods, at, at + 1)
    :returned(before, after) => holds(periods, at, after) and any last in 0..at - 1 {
      holds(periods, last, before) and is_absent_in(periods, last + 1, at)
    }
  }
}

spec fn holds<Item: Owned, Time: Owned>(
  periods: [Period<Item, Time>],
  at: Int,
  item: Item,
) -> Bool {
  periods.get(at)?.item is some(kept) and identical(kept, item)
}

spec fn is_absent_in<Item: Owned, Time: Owned>(
  periods: [Period<Item, Time>],
  from: Int,
  to: Int,
) -> Bool {
  every at in from..to { periods.get(at) is some(period) and period.item is none }
}
