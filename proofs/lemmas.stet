// Lemmas for the proofs in other parts.
part of histories

// A history that has grown still rests on some snapshots, if they saw each new start and end.
proof fn History.keeps_resting_on(
  self,
  snapshots: [Snapshot<K, Item, Time>],
  before: History<K, Item, Time>,
) {
  require identical(@key_of, before.key_of) and identical(@is_same, before.is_same)
  require every key: K { periods.only_grew(before.known(key), @known(key)) }
  require every key: K {
    every at, period in @known(key) {
      at < before.known(key).size
        or @begins_at_one_of(snapshots, key, @known(key).get(at - 1)?.item, period)
    }
  }

  require every key: K {
    every at, period in @known(key) {
      before.known(key).get(at)?.last_seen == period.last_seen
        or @ends_at_one_of(snapshots, key, period)
    }
  }

  claim if before.rests_on(snapshots) { @rests_on(snapshots) }
}
