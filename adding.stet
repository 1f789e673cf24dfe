// Adds a snapshot to a history.
part of histories

// Adds the next snapshot. It may have the same time as the last one, and may list a key twice, as
// long as each key has one state at that time. If it's refused, the history is left as it was.
pub fn History.add(edit self, snapshot: Snapshot<K, Item, Time>) fails Refusal<K, Time> {
  // It's refused exactly when it's out of order or some key conflicts, and the refusal says which.
  claim succeeds
    == ((old self).is_up_to(snapshot.time)
      and every key: K { not (old self).conflicts(snapshot, key) })

  claim (fails :out_of_order(_, _)) == not (old self).is_up_to(snapshot.time)
  claim if fails :out_of_order(given, newest) { given == snapshot.time and old @latest == newest }
  claim if fails :conflict(key, given) {
    given == snapshot.time and (old self).conflicts(snapshot, key)
  }

  // At a new time, a key is only refused if its own listings disagree, whatever came before.
  claim if (old self).is_before(snapshot.time) and fails :conflict(key, _) {
    not agree_on([snapshot], key, snapshot.time, @key_of, @is_same)
  }

  claim if fails { identical(self, old self) }
  claim identical(@key_of, old @key_of) and identical(@is_same, old @is_same)
  claim if succeeds { @latest == snapshot.time and @reproduces(snapshot) }

  // A key that's outside the scope and isn't listed is left alone.
  claim every key: K {
    if not snapshot.scope.includes(key) and not lists(snapshot.items, key, @key_of) {
      identical(@known(key), (old self).known(key))
    }
  }

  claim if succeeds {
    every key: K {
      @has_listed(key) == ((old self).has_listed(key) or lists(snapshot.items, key, @key_of))
    }
  }

  // Whatever an earlier snapshot showed can still be read.
  claim every key: K { periods.only_grew((old self).known(key), @known(key)) }

  claim every key: K { @known(key).size <= (old self).known(key).size + 1 }

  // A period only begins or ends at this time if the snapshot saw its state.
  claim every key: K {
    every at, period in @known(key) {
      (at < (old self).known(key).size or period.first_seen == snapshot.time)
        and ((period.last_seen == snapshot.time and @was_seen(snapshot, key, period.item))
          or ((old self).known(key).get(at) is some(before) and identical(period, before)))
    }
  }

  // A new period keeps the very item that first differed, and not just one that's the same.
  claim every key: K {
    every at, period in @known(key) {
      if at >= (old self).known(key).size {
        (old self).changes_to(snapshot.items, key, period.item)
      }
    }
  }

  time = snapshot.time
  if @latest is some(latest) and time < latest { fail :out_of_order(time, latest) }

  steps = @plan(snapshot)
  for key, step in steps {
    invariant every other: K {
      if steps.has(other) and not _rest.has(other) {
        @timelines.get(other) is some(timeline)
          and periods.is_after_step((old self).known(other), steps[other], time, timeline)
      } else {
        identical(@timelines.get(other), (old @timelines).get(other))
      }
    }

    edit timeline = @timelines.get_or_insert_by(key, () => absence<K, Item, Time>(@coverage, key))
    periods.take_step(edit timeline, step, time)
  }

  if snapshot.scope is not :keys(_) { @coverage.push(Coverage { time, scope: snapshot.scope }) }
  @latest = time
}

// Works out what a snapshot does to each key, before anything is changed.
fn History.plan(self, snapshot: Snapshot<K, Item, Time>) -> Map<K, Step<Item>>
    fails Refusal<K, Time> {
  claim if succeeds {
    every key: K { not @conflicts(snapshot, key) }
  }

  claim if fails {
    fails :conflict(key, time) and time == snapshot.time and @conflicts(snapshot, key)
  }

  claim if succeeds and @is_up_to(snapshot.time) {
    every key, step in result { periods.can_take(@known(key), step, snapshot.time, @is_same) }
  }

  claim if succeeds {
    every item in snapshot.items {
      result.get(@key_of(item)) is some(step)
        and periods.stands_for(periods.state_after(@known(@key_of(item)), step), item, @is_same)
    }
  }

  claim if succeeds {
    every key, step in result {
      lists(snapshot.items, key, @key_of)
        or (snapshot.scope.includes(key) and periods.state_after(@known(key), step) is none)
    }
  }

  claim if succeeds {
    every key: K {
      if snapshot.scope.includes(key) and (snapshot.scope is :keys(_) or @timelines.has(key)) {
        result.has(key)
      }
    }
  }

  claim if succeeds {
    every key, step in result {
      if step is :begin(state) { @changes_to(snapshot.items, key, state) }
    }
  }

  items = snapshot.items
  var steps = Map<K, Step<Item>>()
  for at, item in items {
    invariant every done, listed in items[..at] {
      steps.get(@key_of(listed)) is some(step)
        and (step is :begin(_) or @continues(listed) or is_repeat(items, done, @key_of))
    }

    invariant every key, _ in steps { lists(items[..at], key, @key_of) }
    invariant every done in items[..at] { not @contradicts(@key_of(done), done, snapshot.time) }
    invariant every key, step in steps {
      if step is :begin(state) { @changes_to(items, key, state) }
    }

    invariant steps.size <= at
    invariant steps.size < at or has_distinct_keys(items[..at], @key_of)

    key = @key_of(item)
    step = @step_for(key, item, snapshot.time)
    if not steps.has(key) { steps[key] = step }
  }

  has_repeats = steps.size < items.size
  if has_repeats { @settle_repeats(items, snapshot.time, edit steps) }

  prove every at in 0..items.size { not @is_bad_repeat(items, at) }
  prove every item in items {
    steps.get(@key_of(item)) is some(step) and (step is :begin(_) or @continues(item))
  }

  missing = @missing_keys(snapshot.scope, steps)
  prove every key in missing {
    snapshot.scope.includes(key) and not lists(items, key, @key_of)
  }

  for key in missing { steps.put(key, @step_for(key, none, snapshot.time)) }
  prove every key in missing { not @contradicts(key, none, snapshot.time) }
  steps
}

// Refuses a listing that isn't the same as its key's first change. Each key comes with the step of
// its first listing, which is replaced if the first change is a later one.
fn History.settle_repeats(self, items: [Item], time: Time, edit steps: Map<K, Step<Item>>)
    fails Refusal<K, Time> {
  claim if succeeds {
    every at in 0..items.size { not @is_bad_repeat(items, at) }
  }

  claim if fails {
    fails :conflict(key, given)
      and given == time
      and any at, item in items { @key_of(item) == key and @is_bad_repeat(items, at) }
  }

  claim every key: K {
    identical(steps.get(key), (old steps).get(key))
      or (steps.get(key) is some(:begin(some(kept))) and @changes_to(items, key, kept))
  }

  claim if succeeds {
    every at, item in items {
      if @is_first_change(items, at, @last_state(@key_of(item))) and is_repeat(items, at, @key_of) {
        steps.get(@key_of(item)) is some(:begin(_))
      }
    }
  }

  firsts = @first_changes([items])
  for at, item in items {
    invariant every key: K {
      identical(steps.get(key), (old steps).get(key))
        or (steps.get(key) is some(:begin(some(kept))) and @changes_to(items, key, kept))
    }

    invariant every done, listed in items[..at] {
      if firsts.get(@key_of(listed)) is some((_, first)) and done < first {
        steps.get(@key_of(listed)) is some(:begin(_))
      }
    }

    (_, first) = firsts.get(@key_of(item)) else continue
    if at != first and not @is_same(items[first], item) { fail :conflict(@key_of(item), time) }
    if at < first { steps.put(@key_of(item), :begin(items[first])) }
  }
}

// Finds each key's first change in some lists of items. That's the first of its listings that
// doesn't continue its last period, and is the item that a new period keeps. It returns which list
// the item is in, and its position there.
fn History.first_changes(self, lists_of_items: [[Item]]) -> Map<K, (Int, Int)> {
  claim every key, (which, at) in result {
    lists_of_items.get(which) is some(items)
      and @is_first_change(items, at, @last_state(key))
      and @key_of(items[at]) == key
  }

  claim every items in lists_of_items {
    every item in items { @continues(item) or result.has(@key_of(item)) }
  }

  var firsts = Map<K, (Int, Int)>()
  for which, items in lists_of_items {
    // Whatever has been found is a first change.
    invariant every key, (found, first) in firsts {
      lists_of_items.get(found) is some(listed)
        and @is_first_change(listed, first, @last_state(key))
        and @key_of(listed[first]) == key
    }

    // No change has been missed, so the next to be found under a new key is its first.
    invariant every done in lists_of_items[..which] {
      every item in done { @continues(item) or firsts.has(@key_of(item)) }
    }

    for at, item in items {
      key = @key_of(item)
      if @is_change(key, item) and not firsts.has(key) { firsts[key] = (which, at) }
    }
  }

  firsts
}

fn History.is_change(self, key: K, item: Item) -> Bool {
  claim result == not periods.is_same_state(@last_state(key), item, @is_same)

  @with_periods(
    key,
    known => not (known.last() is some(last) and periods.agrees(last.item, item, @is_same)),
  )
}

// Returns the keys in a scope that have no step, since they weren't listed. Unless the scope is a
// set, that's only those with a timeline. The rest get their absence from `coverage`.
fn History.missing_keys(self, scope: Scope<K>, steps: Map<K, Step<Item>>) -> List<K> {
  claim every key: K {
    result.has(key)
      == (scope.includes(key) and not steps.has(key) and (scope is :keys(_) or @timelines.has(key)))
  }

  match scope {
    :keys(keys) => keys.filter_map(key => if steps.has(key) { none } else { some(key) })
    else => @timelines.filter_map((key, _) => {
      if scope.covers(key) and not steps.has(key) { some(key) } else { none }
    })
  }
}

fn History.step_for(self, key: K, seen: read Item?, time: Time) -> Step<Item>
    fails Refusal<K, Time> {
  claim if succeeds and @is_up_to(time) { periods.can_take(@known(key), result, time, @is_same) }
  claim if succeeds {
    match result {
      :extend =>
        @known(key).last() is some(last) and periods.is_same_state(last.item, seen, @is_same)
      :begin(item) => identical(item, seen)
    }
  }

  claim fails == @contradicts(key, seen, time)
  claim if fails {
    fails :conflict(found, given) and found == key and given == time
  }

  step = @with_periods(key, known => periods.next_step(known, seen, time, @is_same))
  step else fail :conflict(key, time)
}
