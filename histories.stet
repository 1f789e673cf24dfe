// Condenses dated listings, such as a catalog that was saved every night, into the periods during
// which each item stayed the same.

pub module

part correcting, saving, savable, proofs/instance, proofs/rules

import bytes { Anywhere, Bytes }
import ./boundaries
import ./deep_json
import ./envelope
import ./periods { Step }

pub type Period<Item: Owned, Time: Owned> = periods.Period<Item, Time>
pub type Reading<Item: Owned, Time: Owned> = periods.Reading<Item, Time>
pub type Boundary<Item: Owned, Time: Owned> = boundaries.Boundary<Item, Time>
pub type Change<Item: Owned> = boundaries.Change<Item>

// The keys that a snapshot would have listed if they'd been there. It's a set of keys and not a
// test of items, since a missing item can't be looked at. `matching` takes a named function, as in
// `:matching(is_in_department(_, "tools/"))`. `named` covers the same keys, and lets the history be
// saved, with the name standing for the function.
pub type Scope<K: Key + Owned> =
  | everything
  | keys(Set<K>)
  | matching(fn(K) -> Bool)
  | named(name: Text, matches: fn(K) -> Bool)

pub fn Scope.covers(self, key: K) -> Bool {
  claim result == @includes(key)

  match self {
    :everything => true
    :keys(keys) => keys.has(key)
    :matching(matches) | :named(_, matches) => matches(key)
  }
}

// What was listed at one time. A key that's in the scope and isn't listed was absent. An item
// that's listed was present, whatever the scope says. The scope has no default, since a partial
// listing that's taken for a full one would remove everything else.
pub data Snapshot<K: Key + Owned, Item: Owned, Time: Owned> {
  time: Time,
  items: List<Item>,
  scope: Scope<K>,
}

// A past snapshot without its items.
data Coverage<K: Key + Owned, Time: Owned> { time: Time, scope: Scope<K> }

// Why a snapshot wasn't added. One that's out of order is older than the newest, and can't be
// fitted in because a period doesn't keep the times between its first and its last. In a conflict,
// a key has two states at one time, so no reading could give back both.
pub type Refusal<K: Owned, Time: Owned> =
  | out_of_order(time: Time, latest: Time)
  | conflict(key: K, time: Time)

pub Refusal<K: Shown + Owned, Time: Shown + Owned> is Shown {
  fn text(self) -> Text {
    match self {
      :out_of_order(time, latest) => "the snapshot at {time} is older than the one at {latest}"
      :conflict(key, time) => "{key} has two different states at {time}"
    }
  }
}

// The history of every item in a series of snapshots. A Time can be a Date, a Moment, an Int or
// anything else that's ordered. `Key` rules out floats, since a NaN has no place in the order.
pub type History<K: Key + Owned + Copy, Item: Owned + Copy, Time: Ordered + Key + Owned + Copy> {
  key_of: fn(Item) -> K,
  is_same: fn(Item, Item) -> Bool,
  timelines: Map<K, List<Period<Item, Time>>>,

  // These say when a key that has no timeline yet was absent. A scope that names its keys isn't
  // kept here, since each of those keys gets a timeline.
  coverage: List<Coverage<K, Time>>,

  // The time of the newest snapshot.
  pub readonly latest: Time?,
}
  claim every _, timeline in @timelines { periods.never_overlap(timeline) }
  claim every _, timeline in @timelines { periods.are_joined(timeline, @is_same) }
  claim every _, timeline in @timelines { periods.all_end_by(timeline, @latest) }
  claim every key, timeline in @timelines { periods.all_have_key(timeline, key, @key_of) }
  claim every _, timeline in @timelines { not timeline.is_empty() }
  claim every past in @coverage { past.scope is not :keys(_) }
  claim every later, past in @coverage {
    @latest is some(latest)
      and past.time <= latest
      and every earlier in 0..later { @coverage[earlier].time <= past.time }
  }

// Makes the history of some snapshots, which may be in any order. Where several list a change at
// one time, the first is kept. If they don't all fit in memory, use `History.new` and `add`.
pub fn condense<K: Key + Owned + Copy, Item: Owned + Copy, Time: Ordered + Key + Owned + Copy>(
  snapshots: [Snapshot<K, Item, Time>],
  take key_of: fn(Item) -> K,
  take is_same: fn(Item, Item) -> Bool,
) -> History<K, Item, Time> fails Refusal<K, Time> {
  claim if succeeds {
    identical(result.key_of, old key_of) and identical(result.is_same, old is_same)
  }

  claim if succeeds {
    every snapshot in snapshots { result.reproduces(snapshot) }
  }

  claim if succeeds { result.rests_on(snapshots) }
  claim if succeeds {
    every key: K {
      result.has_listed(key) == any snapshot in snapshots { lists(snapshot.items, key, old key_of) }
    }
  }

  claim if succeeds {
    if result.latest is some(latest) {
      (any snapshot in snapshots { snapshot.time == latest })
        and every snapshot in snapshots { snapshot.time <= latest }
    } else {
      snapshots.is_empty()
    }
  }

  // Only a shared time or a repeated key can be refused.
  spec has_no_ties = snapshots.all_distinct(snapshot => snapshot.time)
    and every snapshot in snapshots { has_distinct_keys(snapshot.items, old key_of) }

  claim if has_no_ties { succeeds }

  // Ties are accepted where they agree, and a refusal names a key and a time where they don't.
  claim if every snapshot in snapshots {
    every key: K {
      agree_on(snapshots, key, snapshot.time, old key_of, old is_same)
    }
  } {
    succeeds
  }

  claim if fails {
    fails :conflict(key, time) and not agree_on(snapshots, key, time, old key_of, old is_same)
  }

  // Sorting the snapshots themselves would copy every item.
  var order = List.filled_by(snapshots.size, at => at)
  order.sort_with((a, b) => snapshots[a].time < snapshots[b].time)

  var history = History<K, Item, Time>.new(key_of, is_same), done = 0
  while done < order.size {
    decreases order.size - done
    invariant every added in order[..done] { history.reproduces(snapshots[added]) }
    invariant if done == 0 {
      history.latest is none
    } else {
      history.latest == snapshots[order[done - 1]].time
    }

    time = snapshots[order[done]].time
    end = order.partition_point(at => snapshots[at].time <= time)
    history.add_tied(snapshots, order[done..end], time)
    done = end
  }

  history
}

// Adds all the snapshots of one time, given their positions.
fn History.add_tied(edit self, snapshots: [Snapshot<K, Item, Time>], tied: [Int], time: Time)
    fails Refusal<K, Time> {
  require not tied.is_empty() and not (@latest is some(latest) and latest >= time)
  require every at in tied { 0 <= at < snapshots.size and snapshots[at].time == time }

  claim identical(@key_of, old @key_of) and identical(@is_same, old @is_same)
  claim if succeeds {
    @latest == time and every at in tied { @reproduces(snapshots[at]) }
  }

  claim every key: K { periods.only_grew((old self).known(key), @known(key)) }
  claim if (old self).rests_on(snapshots) { @rests_on(snapshots) }
  claim if fails and tied.all_distinct(at => at) {
    fails :conflict(key, given)
      and given == time
      and not agree_on(snapshots, key, time, @key_of, @is_same)
  }

  // Their changes go in first. With a tolerance, one listing could otherwise extend the old period,
  // and leave no room for its twin to begin a new one.
  if tied.size > 1 {
    changes = Snapshot<K, Item, Time> {
      time,
      items: @changes_in(snapshots, tied),
      scope: :keys(Set()),
    }

    @add(changes)
    prove every kept in changes.items {
      @known(@key_of(kept)).size > (old self).known(@key_of(kept)).size
    }

    prove every kept in changes.items {
      @known(@key_of(kept)).last()?.item is some(item) and identical(item, kept)
    }

    // Without this step, the next one needs a long search.
    prove every key: K {
      every at, period in @known(key) {
        if at >= (old self).known(key).size {
          any other in tied {
            @first_differs(snapshots[other].items, key, @known(key).get(at - 1)?.item, period.item)
          }
        }
      }
    }

    prove if (old self).rests_on(snapshots) { @rests_on(snapshots) }
  }

  for done, at in tied {
    invariant every added in tied[..done] { @reproduces(snapshots[added]) }
    invariant @latest == time or (done == 0 and @is_before(time))
    invariant tied.size > 1 or done > 0 or @is_before(time)
    invariant every key: K { periods.only_grew((old self).known(key), @known(key)) }
    invariant if (old self).rests_on(snapshots) { @rests_on(snapshots) }

    // Listings that agree are the same as what's kept.
    invariant every other in tied {
      every item in snapshots[other].items {
        if tied.size > 1
            and @is_same(item, item)
            and agree_on(snapshots, @key_of(item), time, @key_of, @is_same) {
          @continues(item)
        }
      }
    }

    // So a sighting that conflicts with the history also disagrees with another.
    invariant every key: K {
      if @known(key).last() is some(last) and last.last_seen == time {
        (any added in tied[..done] { @was_seen(snapshots[added], key, last.item) })
          or any other in tied {
            any item in snapshots[other].items { @key_of(item) == key and @is_same(item, item) }
          }
      }
    }

    prove if tied.all_distinct(other => other) {
      every added in tied[..done] { added != at }
    }

    prove every key: K {
      if tied.all_distinct(other => other) and @conflicts(snapshots[at], key) {
        not agree_on(snapshots, key, time, @key_of, @is_same)
      }
    }

    spec before = self
    @add(snapshots[at])

    // Without this step, `rests_on` needs a long search.
    prove every key: K {
      every place, period in @known(key) {
        if place >= before.known(key).size {
          @first_differs(snapshots[at].items, key, @known(key).get(place - 1)?.item, period.item)
        } else {
          identical(@known(key).get(place - 1)?.item, before.known(key).get(place - 1)?.item)
        }
      }
    }
  }
}

// Returns each key's first change in the snapshots at some positions. An item that differs from
// itself is left out, since it would conflict with the listing that it came from.
fn History.changes_in(self, snapshots: [Snapshot<K, Item, Time>], tied: [Int]) -> List<Item> {
  require every at in tied { 0 <= at < snapshots.size }

  claim has_distinct_keys(result, @key_of)
  claim every change in result {
    not @continues(change)
      and @is_same(change, change)
      and any at in tied { @changes_to(snapshots[at].items, @key_of(change), change) }
  }

  claim every at in tied {
    every item in snapshots[at].items {
      @continues(item) or lists(result, @key_of(item), @key_of) or any other in tied {
        any twin in snapshots[other].items {
          @key_of(twin) == @key_of(item) and not @is_same(twin, twin)
        }
      }
    }
  }

  var changes = Map<K, Item>()
  for done, at in tied {
    invariant every key, change in changes {
      @key_of(change) == key
        and not @continues(change)
        and any other in tied { @changes_to(snapshots[other].items, key, change) }
    }

    invariant every other in tied[..done] {
      every item in snapshots[other].items { @continues(item) or changes.has(@key_of(item)) }
    }

    for item in snapshots[at].items {
      if @is_change(item) and not changes.has(@key_of(item)) { changes[@key_of(item)] = item }
    }
  }

  changes.values().filter(item => @is_same(item, item))
}

// Makes an empty history. `is_same(kept, new)` says whether a new sighting continues the period
// that began with `kept`.
pub fn History.new(
  take key_of: fn(Item) -> K,
  take is_same: fn(Item, Item) -> Bool,
) -> History<K, Item, Time> {
  claim identical(result.key_of, old key_of) and identical(result.is_same, old is_same)
  claim result.latest is none and every key: K { result.known(key).is_empty() }

  History { key_of, is_same, timelines: Map(), coverage: [], latest: none }
}

// Adds the next snapshot. It may have the same time as the last one, and may list a key twice, as
// long as each key has one state at that time. If it's refused, the history is left as it was.
pub fn History.add(edit self, snapshot: Snapshot<K, Item, Time>) fails Refusal<K, Time> {
  // Only an old time or a repeated key can be refused.
  claim if (old self).is_before(snapshot.time) and has_distinct_keys(snapshot.items, @key_of) {
    succeeds
  }

  // At a new time, a key is only refused if its own listings disagree, whatever came before.
  claim if (old self).is_before(snapshot.time) and fails :conflict(key, _) {
    not agree_on([snapshot], key, snapshot.time, @key_of, @is_same)
  }

  // It's refused exactly when it's out of order or some key conflicts, and the refusal says which.
  claim succeeds
    == ((old self).is_up_to(snapshot.time)
      and every key: K { not (old self).conflicts(snapshot, key) })

  claim (fails :out_of_order(_, _)) == not (old self).is_up_to(snapshot.time)
  claim if fails :out_of_order(given, newest) { given == snapshot.time and old @latest == newest }
  claim if fails :conflict(key, given) {
    given == snapshot.time and (old self).conflicts(snapshot, key)
  }

  claim if fails { identical(self, old self) }
  claim identical(@key_of, old @key_of) and identical(@is_same, old @is_same)
  claim if succeeds { @latest == snapshot.time and @reproduces(snapshot) }

  // A key that's outside the scope and isn't listed is left alone.
  claim every key: K {
    if not snapshot.scope.includes(key) and not lists(snapshot.items, key, @key_of) {
      identical(@known(key), (old self).known(key))
    }
  }

  claim if succeeds {
    every key: K {
      @has_listed(key) == ((old self).has_listed(key) or lists(snapshot.items, key, @key_of))
    }
  }

  // Whatever an earlier snapshot showed can still be read.
  claim every key: K { periods.only_grew((old self).known(key), @known(key)) }

  claim every key: K { @known(key).size <= (old self).known(key).size + 1 }

  // A period only begins or ends at this time if the snapshot saw its state.
  claim every key: K {
    every at, period in @known(key) {
      (at < (old self).known(key).size or period.first_seen == snapshot.time)
        and ((period.last_seen == snapshot.time and @was_seen(snapshot, key, period.item))
          or ((old self).known(key).get(at) is some(before) and identical(period, before)))
    }
  }

  // A new period keeps the very item that first differed, and not just one that's the same.
  claim every key: K {
    every at, period in @known(key) {
      if at >= (old self).known(key).size {
        (old self).changes_to(snapshot.items, key, period.item)
      }
    }
  }

  time = snapshot.time
  if @latest is some(latest) and time < latest { fail :out_of_order(time, latest) }

  steps = @plan(snapshot)
  for key, step in steps {
    invariant every other: K {
      if steps.has(other) and not _rest.has(other) {
        @timelines.get(other) is some(timeline)
          and periods.is_after_step((old self).known(other), steps[other], time, timeline)
      } else {
        identical(@timelines.get(other), (old @timelines).get(other))
      }
    }

    edit timeline = @timelines.get_or_insert_by(key, () => absence<K, Item, Time>(@coverage, key))
    periods.take_step(edit timeline, step, time)
  }

  if snapshot.scope is not :keys(_) { @coverage.push(Coverage { time, scope: snapshot.scope }) }
  @latest = time
}

// Works out what a snapshot does to each key, before anything is changed.
fn History.plan(self, snapshot: Snapshot<K, Item, Time>) -> Map<K, Step<Item>>
    fails Refusal<K, Time> {
  claim if @is_before(snapshot.time) and has_distinct_keys(snapshot.items, @key_of) { succeeds }
  claim if succeeds {
    every key: K { not @conflicts(snapshot, key) }
  }

  claim if fails {
    fails :conflict(key, time) and time == snapshot.time and @conflicts(snapshot, key)
  }

  claim if succeeds and @is_up_to(snapshot.time) {
    every key, step in result { periods.can_take(@known(key), step, snapshot.time, @is_same) }
  }

  claim if succeeds {
    every item in snapshot.items {
      result.get(@key_of(item)) is some(step)
        and periods.stands_for(periods.state_after(@known(@key_of(item)), step), item, @is_same)
    }
  }

  claim if succeeds {
    every key, step in result {
      lists(snapshot.items, key, @key_of)
        or (snapshot.scope.includes(key) and periods.state_after(@known(key), step) is none)
    }
  }

  claim if succeeds {
    every key: K {
      if snapshot.scope.includes(key) and (snapshot.scope is :keys(_) or @timelines.has(key)) {
        result.has(key)
      }
    }
  }

  claim if succeeds {
    every key, step in result {
      if step is :begin(state) { @changes_to(snapshot.items, key, state) }
    }
  }

  var steps = Map<K, Step<Item>>()
  for at, item in snapshot.items {
    invariant every done in snapshot.items[..at] {
      steps.get(@key_of(done)) is some(step) and (step is :begin(_) or @continues(done))
    }

    invariant every key, _ in steps { lists(snapshot.items[..at], key, @key_of) }
    invariant every done in snapshot.items[..at] {
      not @contradicts(@key_of(done), done, snapshot.time)
    }

    invariant every key, step in steps {
      if step is :begin(state) { @changes_to(snapshot.items, key, state) }
    }

    invariant steps.size <= at
    invariant steps.size < at or has_distinct_keys(snapshot.items[..at], @key_of)

    key = @key_of(item)
    step = @step_for(key, item, snapshot.time)
    if steps.get(key) is not some(:begin(_)) { steps[key] = step }
  }

  has_repeats = steps.size < snapshot.items.size
  if has_repeats and @find_bad_repeat(snapshot.items) is some(at) {
    fail :conflict(@key_of(snapshot.items[at]), snapshot.time)
  }

  prove every at in 0..snapshot.items.size { not @is_bad_repeat(snapshot.items, at) }
  prove every item in snapshot.items {
    steps.get(@key_of(item)) is some(step)
      and periods.stands_for(periods.state_after(@known(@key_of(item)), step), item, @is_same)
  }

  missing = match snapshot.scope {
    :keys(keys) => keys.filter_map(key => if steps.has(key) { none } else { some(key) })
    else => @timelines.filter_map((key, _) => {
      if snapshot.scope.covers(key) and not steps.has(key) { some(key) } else { none }
    })
  }

  prove every key in missing {
    snapshot.scope.includes(key) and not lists(snapshot.items, key, @key_of)
  }

  prove every key: K {
    if snapshot.scope.includes(key) and (snapshot.scope is :keys(_) or @timelines.has(key)) {
      steps.has(key) or missing.has(key)
    }
  }

  for key in missing { steps[key] = @step_for(key, none, snapshot.time) }
  prove every key in missing { not @contradicts(key, none, snapshot.time) }
  steps
}

// Finds an item that isn't the same as its key's first change, which is the one that would be kept.
fn History.find_bad_repeat(self, items: [Item]) -> Int? {
  claim if result is some(at) {
    @is_bad_repeat(items, at)
  } else {
    every at in 0..items.size { not @is_bad_repeat(items, at) }
  }

  var changes = Map<K, Int>()
  for at, item in items {
    invariant every key, first in changes {
      @is_first_change(items, first) and @key_of(items[first]) == key
    }

    invariant every done in items[..at] { @continues(done) or changes.has(@key_of(done)) }

    if @is_change(item) and not changes.has(@key_of(item)) { changes[@key_of(item)] = at }
  }

  for at, item in items {
    first = changes.get(@key_of(item)) else continue
    if first != at and not @is_same(items[first], item) { return at }
  }

  none
}

fn History.is_change(self, item: Item) -> Bool {
  claim result == not @continues(item)

  @with_periods(
    @key_of(item),
    known => not (known.last() is some(last) and periods.agrees(last.item, item, @is_same)),
  )
}

fn History.step_for(self, key: K, seen: read Item?, time: Time) -> Step<Item>
    fails Refusal<K, Time> {
  claim if succeeds and @is_up_to(time) { periods.can_take(@known(key), result, time, @is_same) }
  claim if succeeds {
    match result {
      :extend =>
        @known(key).last() is some(last) and periods.is_same_state(last.item, seen, @is_same)
      :begin(item) => identical(item, seen)
    }
  }

  claim if @is_before(time) { succeeds }
  claim fails == @contradicts(key, seen, time)
  claim if fails {
    fails :conflict(found, given) and found == key and given == time
  }

  step = @with_periods(key, known => periods.next_step(known, seen, time, @is_same))
  step else fail :conflict(key, time)
}

// Returns the periods of a key that has no timeline: one of absence if any snapshot covered it.
fn absence<K: Key + Owned, Item: Owned, Time: Owned + Copy>(
  coverage: [Coverage<K, Time>],
  key: K,
) -> List<Period<Item, Time>> {
  claim identical(result[..], absence_in<K, Item, Time>(coverage, key))

  first = coverage.first_where(past => past.scope.covers(key)) else return []
  last = coverage.last_where(past => past.scope.covers(key)) else return []
  [Period { item: none, first_seen: first.time, last_seen: last.time }]
}

// Returns every key that a snapshot has listed, including those that have since disappeared.
pub fn History.keys(self) -> List<K> {
  claim every key: K { result.has(key) == @has_listed(key) }
  claim result.all_distinct(key => key)

  @timelines.filter_map((key, timeline) => {
    if timeline.any(period => period.item is not none) { some(key) } else { none }
  })
}

// Returns a key's periods, oldest first, including those in which it was absent. There are none if
// no snapshot has listed or covered it.
pub fn History.periods(self, key: K) -> List<Period<Item, Time>> {
  claim identical(result[..], @known(key))
  claim periods.never_overlap(result) and periods.are_joined(result, @is_same)

  @with_periods(key, known => copy known)
}

// Returns a key's appearance, and then its changes, disappearances and returns, oldest first.
pub fn History.boundaries(self, key: K) -> List<Boundary<Item, Time>> {
  claim boundaries.are_times_of(result, @known(key))
  claim boundaries.are_changes_of(result, @known(key))

  @with_periods(key, known => boundaries.boundaries_of(known))
}

// Reads one key at any time, whether or not that's a snapshot's.
pub fn History.at(self, key: K, time: Time) -> Reading<Item, Time> {
  claim every period in @known(key) {
    if periods.spans(period, time) { periods.shows(result, period.item) }
  }

  claim (result is :unknown(_, _))
    == every period in @known(key) { not periods.spans(period, time) }

  claim if result is :unknown(before, after) {
    periods.is_last_before(before, @known(key), time)
      and periods.is_first_after(after, @known(key), time)
  }

  @with_periods(key, known => periods.reading_at(known, time))
}

// Reads each of `keys()`. It returns readings and not a list of items, since a list would make an
// item whose state is unknown look removed.
pub fn History.all_at(self, time: Time) -> Map<K, Reading<Item, Time>> {
  claim every key: K { result.has(key) == @has_listed(key) }
  claim every key, reading in result { identical(reading, @at(key, time)) }

  Map.of(@keys(), key => (key, @at(key, time)))
}

// Calls `use` with a key's periods, without copying them.
fn History.with_periods<K, Item, Time, R: Owned>(
  self,
  key: K,
  use: fn([Period<Item, Time>]) -> R,
) -> R {
  if @timelines.get(key) is some(timeline) {
    use(timeline)
  } else {
    use(absence<K, Item, Time>(@coverage, key))
  }
}

// The claims are written in terms of these definitions, which are never compiled. They state their
// conditions with `if` and not `proved require`, which every importer would have to prove again.

// What a scope means. It's kept apart from `covers`, so that one slip can't change both the code
// and its claims.
pub spec fn Scope.includes(self, key: K) -> Bool {
  self is :everything
    or (self is :keys(keys) and keys.has(key))
    or (self is :matching(matches) and matches(key))
    or (self is :named(_, matches) and matches(key))
}

// A key's periods.
pub spec fn History.known(self, key: K) -> [Period<Item, Time>] {
  if @timelines.get(key) is some(timeline) {
    timeline
  } else {
    absence_in<K, Item, Time>(@coverage, key)
  }
}

spec fn absence_in<K: Key + Owned, Item: Owned, Time: Owned + Copy>(
  coverage: [Coverage<K, Time>],
  key: K,
) -> [Period<Item, Time>] {
  first = coverage.find_where(past => past.scope.includes(key)) else return []
  last = coverage.find_last_where(past => past.scope.includes(key)) else return []
  [Period { item: none, first_seen: coverage[first].time, last_seen: coverage[last].time }]
}

// Whether a key was ever present. `add` and `condense` claim that some snapshot then listed it.
pub spec fn History.has_listed(self, key: K) -> Bool {
  any period in @known(key) { period.item is not none }
}

// Whether no snapshot so far is later than a time.
pub spec fn History.is_up_to(self, time: Time) -> Bool {
  if @latest is some(latest) { latest <= time } else { true }
}

// Whether the history holds each item that a snapshot listed, and the absence of each other key in
// its scope.
pub spec fn History.reproduces(self, snapshot: Snapshot<K, Item, Time>) -> Bool {
  (every item in snapshot.items {
    any period in @known(@key_of(item)) {
      periods.spans(period, snapshot.time) and periods.stands_for(period.item, item, @is_same)
    }
  })
    and every key: K {
      if snapshot.scope.includes(key) and not lists(snapshot.items, key, @key_of) {
        any period in @known(key) { periods.spans(period, snapshot.time) and period.item is none }
      }
    }
}

pub spec fn lists<K: Key + Owned, Item: Owned>(
  items: [Item],
  key: K,
  key_of: fn(Item) -> K,
) -> Bool {
  any item in items { key_of(item) == key }
}

// Whether every snapshot so far is earlier than a time.
pub spec fn History.is_before(self, time: Time) -> Bool {
  if @latest is some(latest) { latest < time } else { true }
}

pub spec fn has_distinct_keys<K: Key + Owned, Item: Owned>(
  items: [Item],
  key_of: fn(Item) -> K,
) -> Bool {
  every later in 0..items.size {
    every earlier in 0..later { key_of(items[earlier]) != key_of(items[later]) }
  }
}

// Whether all the sightings of a key at one time agree. If a snapshot lists it, so does each one
// that covers it. If it's listed more than once, each listing is the same as all of them, itself
// included. A key that's only sighted once always agrees.
pub spec fn agree_on<K: Key + Owned, Item: Owned, Time: Ordered + Key + Owned>(
  snapshots: [Snapshot<K, Item, Time>],
  key: K,
  time: Time,
  key_of: fn(Item) -> K,
  is_same: fn(Item, Item) -> Bool,
) -> Bool {
  every a, one in snapshots {
    every b, other in snapshots {
      if one.time == time and other.time == time and lists(one.items, key, key_of) {
        (lists(other.items, key, key_of) or not other.scope.includes(key))
          and every i, item in one.items {
            every j, twin in other.items {
              if key_of(item) == key and key_of(twin) == key and (a != b or i != j) {
                is_same(item, twin) and is_same(item, item)
              }
            }
          }
      }
    }
  }
}

// Whether a snapshot would give a key two states at one time.
pub spec fn History.conflicts(self, snapshot: Snapshot<K, Item, Time>, key: K) -> Bool {
  if not lists(snapshot.items, key, @key_of) {
    return snapshot.scope.includes(key) and @contradicts(key, none, snapshot.time)
  }

  any at, item in snapshot.items {
    @key_of(item) == key
      and (@contradicts(key, item, snapshot.time) or @is_bad_repeat(snapshot.items, at))
  }
}

// Whether a key was already seen at this time, and the state that's kept for it is different.
spec fn History.contradicts(self, key: K, seen: Item?, time: Time) -> Bool {
  @known(key).last() is some(last)
    and last.last_seen == time
    and not periods.is_same_state(last.item, seen, @is_same)
}

// Whether an item differs from another that's its key's first change.
spec fn History.is_bad_repeat(self, items: [Item], at: Int) -> Bool {
  item = items.get(at) else return false
  any first, kept in items {
    first != at
      and @is_first_change(items, first)
      and @key_of(kept) == @key_of(item)
      and not @is_same(kept, item)
  }
}

// Whether a state is a key's first change among some items, or none if they don't list the key.
pub spec fn History.changes_to(self, items: [Item], key: K, state: Item?) -> Bool {
  kept = state else return not lists(items, key, @key_of)
  @key_of(kept) == key
    and any at, item in items { @is_first_change(items, at) and identical(item, kept) }
}

// Whether an item is the first with its key that doesn't continue the last period.
spec fn History.is_first_change(self, items: [Item], at: Int) -> Bool {
  item = items.get(at) else return false
  not @continues(item) and every earlier in 0..at {
    @key_of(items[earlier]) != @key_of(item) or @continues(items[earlier])
  }
}

// Whether an item is the same as the one that's kept for its key's last period.
spec fn History.continues(self, item: Item) -> Bool {
  @known(@key_of(item)).last()?.item is some(kept) and @is_same(kept, item)
}

// Whether a snapshot saw a key in some state. Absence is only seen inside its scope.
pub spec fn History.was_seen(
  self,
  snapshot: Snapshot<K, Item, Time>,
  key: K,
  state: Item?,
) -> Bool {
  if state is none {
    return snapshot.scope.includes(key) and not lists(snapshot.items, key, @key_of)
  }

  any item in snapshot.items {
    @key_of(item) == key and periods.stands_for(state, item, @is_same)
  }
}

// Whether a state is the very item that's the first under a key to differ from the state before, or
// none if the key isn't listed.
pub spec fn History.first_differs(
  self,
  items: [Item],
  key: K,
  before: Item?,
  state: Item?,
) -> Bool {
  kept = state else return not lists(items, key, @key_of)
  @key_of(kept) == key
    and not periods.is_same_state(before, state, @is_same)
    and any at, item in items {
      identical(item, kept) and every earlier in 0..at {
        @key_of(items[earlier]) != key or periods.is_same_state(before, items[earlier], @is_same)
      }
    }
}

// Whether every period begins and ends at one of these snapshots, which saw its state. Its item is
// the first change from the period before, among that first snapshot's listings of the key.
pub spec fn History.rests_on(self, snapshots: [Snapshot<K, Item, Time>]) -> Bool {
  every key: K {
    every at, period in @known(key) {
      (any first in snapshots {
        first.time == period.first_seen
          and @was_seen(first, key, period.item)
          and @first_differs(first.items, key, @known(key).get(at - 1)?.item, period.item)
      })
        and any last in snapshots {
          last.time == period.last_seen and @was_seen(last, key, period.item)
        }
    }
  }
}
