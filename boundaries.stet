// The boundaries between one key's periods.
import ./periods { Period }

// In a return, `before` is the item as it was kept before it disappeared.
pub type Change<Item: Owned> =
  | appeared(Item)
  | changed(before: Item, after: Item)
  | disappeared(Item)
  | returned(before: Item, after: Item)

// The change happened after `old_last_seen`, and no later than `new_first_seen`. If no snapshot
// covered a key before it appeared, `old_last_seen` is none, and it may have been there all along.
pub data Boundary<Item: Owned, Time: Owned> {
  change: Change<Item>,
  old_last_seen: Time?,
  new_first_seen: Time,
}

// Returns the boundary at the start of each period, apart from an absence that comes first.
pub fn boundaries_of<Item: Owned + Copy, Time: Owned + Copy>(
  periods: [Period<Item, Time>],
) -> List<Boundary<Item, Time>> {
  claim if absences_are_joined(periods) { are_times_of(result, periods) }

  var boundaries = List<Boundary<Item, Time>>()
  for at, period in periods {
    change = change_into(periods, at) else continue
    old_last_seen = periods.get(at - 1)?.last_seen
    boundaries.push(Boundary { change, old_last_seen, new_first_seen: period.first_seen })
  }

  boundaries
}

fn change_into<Item: Owned + Copy, Time: Owned>(
  periods: [Period<Item, Time>],
  at: Size,
) -> Change<Item>? {
  previous = periods.get(at - 1)?.item
  after = periods[at].item else return :disappeared(try previous)
  if previous is some(before) { return :changed(before, after) }

  // Two absences are never neighbors, so an item that has been here before is two periods back.
  if periods.get(at - 2)?.item is some(before) {
    :returned(before, after)
  } else {
    :appeared(after)
  }
}

spec fn absences_are_joined<Item: Owned, Time: Owned>(periods: [Period<Item, Time>]) -> Bool {
  every at in 1..periods.size {
    periods[at - 1].item is not none or periods[at].item is not none
  }
}

// Whether each period but an opening absence has a boundary, from the end of the period before it
// to its own start.
pub spec fn are_times_of<Item: Owned, Time: Owned>(
  boundaries: [Boundary<Item, Time>],
  periods: [Period<Item, Time>],
) -> Bool {
  skipped = if periods.first() is some(first) and first.item is none { 1 } else { 0 }
  boundaries.size == periods.size - skipped and every at, boundary in boundaries {
    identical(boundary.old_last_seen, periods.get(at + skipped - 1)?.last_seen)
      and identical(boundary.new_first_seen, periods[at + skipped].first_seen)
  }
}
