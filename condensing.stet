// Makes a history from a list of snapshots, in any order.
part of histories

// Makes the history of some snapshots, which may be in any order. Where several list a change at
// one time, the first is kept. If they don't all fit in memory, use `History.new` and `add`.
pub fn condense<K: Key + Owned + Copy, Item: Owned + Copy, Time: Ordered + Key + Owned + Copy>(
  snapshots: [Snapshot<K, Item, Time>],
  take key_of: fn(Item) -> K,
  take is_same: fn(Item, Item) -> Bool,
) -> History<K, Item, Time> fails Refusal<K, Time> {
  claim if succeeds {
    identical(result.key_of, old key_of) and identical(result.is_same, old is_same)
  }

  claim if succeeds {
    every snapshot in snapshots { result.reproduces(snapshot) }
  }

  claim if succeeds { result.rests_on(snapshots) }
  claim if succeeds {
    every key: K {
      result.has_listed(key) == any snapshot in snapshots { lists(snapshot.items, key, old key_of) }
    }
  }

  claim if succeeds {
    if result.latest is some(latest) {
      (any snapshot in snapshots { snapshot.time == latest })
        and every snapshot in snapshots { snapshot.time <= latest }
    } else {
      snapshots.is_empty()
    }
  }

  // Snapshots that agree are accepted, and a refusal names a key and a time where they don't.
  claim if every snapshot in snapshots {
    every key: K {
      agree_on(snapshots, key, snapshot.time, old key_of, old is_same)
    }
  } {
    succeeds
  }

  claim if fails {
    fails :conflict(key, time) and not agree_on(snapshots, key, time, old key_of, old is_same)
  }

  // Sorting the snapshots themselves would copy every item.
  var order = List.filled_by(snapshots.size, at => at)
  order.sort_with((a, b) => snapshots[a].time < snapshots[b].time)

  var history = History<K, Item, Time>.new(key_of, is_same), done = 0
  while done < order.size {
    decreases order.size - done
    invariant every added in order[..done] { history.reproduces(snapshots[added]) }
    invariant if done == 0 {
      history.latest is none
    } else {
      history.latest == snapshots[order[done - 1]].time
    }

    time = snapshots[order[done]].time
    end = order.partition_point(at => snapshots[at].time <= time)
    history.add_tied(snapshots, order[done..end], time)
    done = end
  }

  history
}

// Adds all the snapshots of one time, given their positions.
fn History.add_tied(edit self, snapshots: [Snapshot<K, Item, Time>], tied: [Int], time: Time)
    fails Refusal<K, Time> {
  require not tied.is_empty() and not (@latest is some(latest) and latest >= time)
  require every at in tied { 0 <= at < snapshots.size and snapshots[at].time == time }

  claim identical(@key_of, old @key_of) and identical(@is_same, old @is_same)
  claim if succeeds {
    @latest == time and every at in tied { @reproduces(snapshots[at]) }
  }

  claim every key: K { periods.only_grew((old self).known(key), @known(key)) }
  claim if (old self).rests_on(snapshots) { @rests_on(snapshots) }
  claim if fails and tied.all_distinct(at => at) {
    fails :conflict(key, given)
      and given == time
      and not agree_on(snapshots, key, time, @key_of, @is_same)
  }

  // Their changes go in first. With a tolerance, one listing could otherwise extend the old period,
  // and leave no room for its twin to begin a new one.
  if tied.size > 1 {
    changes = Snapshot<K, Item, Time> {
      time,
      items: @changes_in(snapshots, tied),
      scope: :keys(Set()),
    }

    @add(changes)
    prove every kept in changes.items {
      @known(@key_of(kept)).size > (old self).known(@key_of(kept)).size
    }

    prove every kept in changes.items {
      @known(@key_of(kept)).last()?.item is some(item) and identical(item, kept)
    }

    proof @keeps_resting_on(snapshots, old self)
    prove if (old self).rests_on(snapshots) { @rests_on(snapshots) }
  }

  for done, at in tied {
    invariant every added in tied[..done] { @reproduces(snapshots[added]) }
    invariant @latest == time or (done == 0 and @is_before(time))
    invariant tied.size > 1 or done > 0 or @is_before(time)
    invariant every key: K { periods.only_grew((old self).known(key), @known(key)) }
    invariant if (old self).rests_on(snapshots) { @rests_on(snapshots) }

    // Listings that agree are the same as what's kept.
    invariant every other in tied {
      every item in snapshots[other].items {
        if tied.size > 1
            and @is_same(item, item)
            and agree_on(snapshots, @key_of(item), time, @key_of, @is_same) {
          @continues(item)
        }
      }
    }

    // So a sighting that conflicts with the history also disagrees with another.
    invariant every key: K {
      if @known(key).last() is some(last) and last.last_seen == time {
        (any added in tied[..done] { @was_seen(snapshots[added], key, last.item) })
          or any other in tied {
            any item in snapshots[other].items { @key_of(item) == key and @is_same(item, item) }
          }
      }
    }

    prove if tied.all_distinct(other => other) {
      every added in tied[..done] { added != at }
    }

    prove every key: K {
      if tied.all_distinct(other => other) and @conflicts(snapshots[at], key) {
        not agree_on(snapshots, key, time, @key_of, @is_same)
      }
    }

    spec before = self
    @add(snapshots[at])
    proof @keeps_resting_on(snapshots, before)
  }
}

// Returns each key's first change in the snapshots at some positions. An item that differs from
// itself is left out, since it would conflict with the listing that it came from.
fn History.changes_in(self, snapshots: [Snapshot<K, Item, Time>], tied: [Int]) -> List<Item> {
  require every at in tied { 0 <= at < snapshots.size }

  claim has_distinct_keys(result, @key_of)
  claim every change in result {
    not @continues(change)
      and @is_same(change, change)
      and any at in tied { @changes_to(snapshots[at].items, @key_of(change), change) }
  }

  claim every at in tied {
    every item in snapshots[at].items {
      @continues(item) or lists(result, @key_of(item), @key_of) or any other in tied {
        any twin in snapshots[other].items {
          @key_of(twin) == @key_of(item) and not @is_same(twin, twin)
        }
      }
    }
  }

  lists_of_items = tied.map(at => snapshots[at].items[..])
  @first_changes(lists_of_items).filter_map((_, (which, at)) => {
    item = lists_of_items[which][at]
    if @is_same(item, item) { some(item) } else { none }
  })
}
