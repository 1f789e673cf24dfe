// One key's history, which is a list of periods, oldest first.

// A run of sightings in which a key stayed the same. `item` is the item as it was first seen in the
// run, or none if the key was absent. Both times are those of snapshots, and both are included.
pub data Period<Item: Owned, Time: Owned> { item: Item?, first_seen: Time, last_seen: Time }

// What a sighting does to a key's periods. It only holds an item if that has to be kept, so that an
// unchanged item is never copied.
pub type Step<Item: Owned> = extend | begin(Item?)

pub fn take_step<Item: Owned, Time: Owned + Copy>(
  edit periods: List<Period<Item, Time>>,
  take step: Step<Item>,
  time: Time,
) {
  match take step {
    :extend => periods[periods.size - 1].last_seen = time
    :begin(item) => periods.push(Period { item, first_seen: time, last_seen: time })
  }
}
