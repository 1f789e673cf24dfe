// Adds a snapshot to a history.
part of histories

// Adds the next snapshot. It may have the same time as the last one, and may list a key twice, as
// long as each key has one state at that time. If it's refused, the history is left as it was.
pub fn History.add(edit self, snapshot: Snapshot<K, Item, Time>) fails Refusal<K, Time> {
  // Only an old time or a repeated key can be refused.
  claim if (old self).is_before(snapshot.time) and has_distinct_keys(snapshot.items, @key_of) {
    succeeds
  }

  // At a new time, a key is only refused if its own listings disagree, whatever came before.
  claim if (old self).is_before(snapshot.time) and fails :conflict(key, _) {
    not agree_on([snapshot], key, snapshot.time, @key_of, @is_same)
  }

  // It's refused exactly when it's out of order or some key conflicts, and the refusal says which.
  claim succeeds
    == ((old self).is_up_to(snapshot.time)
      and every key: K { not (old self).conflicts(snapshot, key) })

  claim (fails :out_of_order(_, _)) == not (old self).is_up_to(snapshot.time)
  claim if fails :out_of_order(given, newest) { given == snapshot.time and old @latest == newest }
  claim if fails :conflict(key, given) {
    given == snapshot.time and (old self).conflicts(snapshot, key)
  }

  claim if fails { identical(self, old self) }
  claim identical(@key_of, old @key_of) and identical(@is_same, old @is_same)
  claim if succeeds { @latest == snapshot.time and @reproduces(snapshot) }

  // A key that's outside the scope and isn't listed is left alone.
  claim every key: K {
    if not snapshot.scope.includes(key) and not lists(snapshot.items, key, @key_of) {
      identical(@known(key), (old self).known(key))
    }
  }

  claim if succeeds {
    every key: K {
      @has_listed(key) == ((old self).has_listed(key) or lists(snapshot.items, key, @key_of))
    }
  }

  // Whatever an earlier snapshot showed can still be read.
  claim every key: K { periods.only_grew((old self).known(key), @known(key)) }

  claim every key: K { @known(key).size <= (old self).known(key).size + 1 }

  // A period only begins or ends at this time if the snapshot saw its state.
  claim every key: K {
    every at, period in @known(key) {
      (at < (old self).known(key).size or period.first_seen == snapshot.time)
        and ((period.last_seen == snapshot.time and @was_seen(snapshot, key, period.item))
          or ((old self).known(key).get(at) is some(before) and identical(period, before)))
    }
  }

  // A new period keeps the very item that first differed, and not just one that's the same.
  claim every key: K {
    every at, period in @known(key) {
      if at >= (old self).known(key).size {
        (old self).changes_to(snapshot.items, key, period.item)
      }
    }
  }

  time = snapshot.time
  if @latest is some(latest) and time < latest { fail :out_of_order(time, latest) }

  steps = @plan(snapshot)
  for key, step in steps {
    invariant every other: K {
      if steps.has(other) and not _rest.has(other) {
        @timelines.get(other) is some(timeline)
          and periods.is_after_step((old self).known(other), steps[other], time, timeline)
      } else {
        identical(@timelines.get(other), (old @timelines).get(other))
      }
    }

    edit timeline = @timelines.get_or_insert_by(key, () => absence<K, Item, Time>(@coverage, key))
    periods.take_step(edit timeline, step, time)
  }

  if snapshot.scope is not :keys(_) { @coverage.push(Coverage { time, scope: snapshot.scope }) }
  @latest = time
}

// Works out what a snapshot does to each key, before anything is changed.
fn History.plan(self, snapshot: Snapshot<K, Item, Time>) -> Map<K, Step<Item>>
    fails Refusal<K, Time> {
  claim if @is_before(snapshot.time) and has_distinct_keys(snapshot.items, @key_of) { succeeds }
  claim if succeeds {
    every key: K { not @conflicts(snapshot, key) }
  }

  claim if fails {
    fails :conflict(key, time) and time == snapshot.time and @conflicts(snapshot, key)
  }

  claim if succeeds and @is_up_to(snapshot.time) {
    every key, step in result { periods.can_take(@known(key), step, snapshot.time, @is_same) }
  }

  claim if succeeds {
    every item in snapshot.items {
      result.get(@key_of(item)) is some(step)
        and periods.stands_for(periods.state_after(@known(@key_of(item)), step), item, @is_same)
    }
  }

  claim if succeeds {
    every key, step in result {
      lists(snapshot.items, key, @key_of)
        or (snapshot.scope.includes(key) and periods.state_after(@known(key), step) is none)
    }
  }

  claim if succeeds {
    every key: K {
      if snapshot.scope.includes(key) and (snapshot.scope is :keys(_) or @timelines.has(key)) {
        result.has(key)
      }
    }
  }

  claim if succeeds {
    every key, step in result {
      if step is :begin(state) { @changes_to(snapshot.items, key, state) }
    }
  }

  var steps = Map<K, Step<Item>>()
  for at, item in snapshot.items {
    invariant every done in snapshot.items[..at] {
      steps.get(@key_of(done)) is some(step) and (step is :begin(_) or @continues(done))
    }

    invariant every key, _ in steps { lists(snapshot.items[..at], key, @key_of) }
    invariant every done in snapshot.items[..at] {
      not @contradicts(@key_of(done), done, snapshot.time)
    }

    invariant every key, step in steps {
      if step is :begin(state) { @changes_to(snapshot.items, key, state) }
    }

    invariant steps.size <= at
    invariant steps.size < at or has_distinct_keys(snapshot.items[..at], @key_of)

    key = @key_of(item)
    step = @step_for(key, item, snapshot.time)
    if steps.get(key) is not some(:begin(_)) { steps[key] = step }
  }

  has_repeats = steps.size < snapshot.items.size
  if has_repeats and @find_bad_repeat(snapshot.items) is some(at) {
    fail :conflict(@key_of(snapshot.items[at]), snapshot.time)
  }

  prove every at in 0..snapshot.items.size { not @is_bad_repeat(snapshot.items, at) }
  prove every item in snapshot.items {
    steps.get(@key_of(item)) is some(step)
      and periods.stands_for(periods.state_after(@known(@key_of(item)), step), item, @is_same)
  }

  missing = match snapshot.scope {
    :keys(keys) => keys.filter_map(key => if steps.has(key) { none } else { some(key) })
    else => @timelines.filter_map((key, _) => {
      if snapshot.scope.covers(key) and not steps.has(key) { some(key) } else { none }
    })
  }

  prove every key in missing {
    snapshot.scope.includes(key) and not lists(snapshot.items, key, @key_of)
  }

  prove every key: K {
    if snapshot.scope.includes(key) and (snapshot.scope is :keys(_) or @timelines.has(key)) {
      steps.has(key) or missing.has(key)
    }
  }

  for key in missing { steps[key] = @step_for(key, none, snapshot.time) }
  prove every key in missing { not @contradicts(key, none, snapshot.time) }
  steps
}

// Finds an item that isn't the same as its key's first change, which is the one that would be kept.
fn History.find_bad_repeat(self, items: [Item]) -> Int? {
  claim if result is some(at) {
    @is_bad_repeat(items, at)
  } else {
    every at in 0..items.size { not @is_bad_repeat(items, at) }
  }

  var changes = Map<K, Int>()
  for at, item in items {
    invariant every key, first in changes {
      @is_first_change(items, first) and @key_of(items[first]) == key
    }

    invariant every done in items[..at] { @continues(done) or changes.has(@key_of(done)) }

    if @is_change(item) and not changes.has(@key_of(item)) { changes[@key_of(item)] = at }
  }

  for at, item in items {
    first = changes.get(@key_of(item)) else continue
    if first != at and not @is_same(items[first], item) { return at }
  }

  none
}

fn History.is_change(self, item: Item) -> Bool {
  claim result == not @continues(item)

  @with_periods(
    @key_of(item),
    known => not (known.last() is some(last) and periods.agrees(last.item, item, @is_same)),
  )
}

fn History.step_for(self, key: K, seen: read Item?, time: Time) -> Step<Item>
    fails Refusal<K, Time> {
  claim if succeeds and @is_up_to(time) { periods.can_take(@known(key), result, time, @is_same) }
  claim if succeeds {
    match result {
      :extend =>
        @known(key).last() is some(last) and periods.is_same_state(last.item, seen, @is_same)
      :begin(item) => identical(item, seen)
    }
  }

  claim if @is_before(time) { succeeds }
  claim fails == @contradicts(key, seen, time)
  claim if fails {
    fails :conflict(found, given) and found == key and given == time
  }

  step = @with_periods(key, known => periods.next_step(known, seen, time, @is_same))
  step else fail :conflict(key, time)
}
