// Compares the package with a slow model that keeps every sighting, and checks the spec's rules
// directly. The model calls nothing in the package.
import histories { Boundary, Change, History, Period, Refusal, Snapshot }

// With so few values, snapshots often share keys, prices and times.
type Sku = Int where 0 <= it <= 3
type Cents = Int where 0 <= it <= 3
type Day = Int where 0 <= it <= 11

data Product { sku: Int, cents: Int }

// The sameness tests. Only the first is an equivalence, and by the last two an item can differ from
// itself.
type Sameness = same_price | within_a_cent | no_dearer | nothing_is_same | three_is_nan

// A case for each kind of scope, under the package's name for it. The two that are functions cover
// every SKU from the lowest up.
type Portion = everything | keys(List<Sku>) | matching(lowest: Sku) | named(lowest: Sku)

data Night { day: Day, prices: List<(Sku, Cents)>, portion: Portion }
data Sighting { day: Int, product: Product? }

type Catalog = History<Int, Product, Int>

const skus: List<Int> = [0, 1, 2, 3]

fn sku_of(product: Product) -> Int { product.sku }
fn is_at_least(sku: Int, lowest: Int) -> Bool { sku >= lowest }

fn is_same(kept: Product, new: Product, sameness: Sameness) -> Bool {
  match sameness {
    :same_price => kept.cents == new.cents
    :within_a_cent => (kept.cents - new.cents).abs() <= 1
    :no_dearer => new.cents <= kept.cents
    :nothing_is_same => false
    :three_is_nan => kept.cents != 3 and new.cents != 3 and (kept.cents - new.cents).abs() <= 1
  }
}

fn is_same_state(kept: Product?, new: Product?, sameness: Sameness) -> Bool {
  if kept is some(a) and new is some(b) {
    is_same(a, b, sameness)
  } else {
    kept is none and new is none
  }
}

fn snapshot_of(night: Night) -> Snapshot<Int, Product, Int> {
  Snapshot {
    time: night.day,
    items: night.prices.map(((sku, cents)) => Product { sku, cents }),
    scope: match night.portion {
      :everything => :everything
      :keys(keys) => :keys(Set.of(keys.map(sku => Int(sku))))
      :matching(lowest) => :matching(is_at_least(_, lowest))
      :named(lowest) => :named("from {lowest}", is_at_least(_, lowest))
    },
  }
}

fn is_covered(sku: Int, portion: Portion) -> Bool {
  match portion {
    :everything => true
    :keys(keys) => keys.any(key => key == sku)
    :matching(lowest) | :named(lowest) => sku >= lowest
  }
}

fn sightings_of(nights: [Night], sku: Int) -> List<Sighting> {
  var sightings = List<Sighting>()
  for night in nights {
    for (listed, cents) in night.prices {
      if listed == sku {
        sightings.push(Sighting { day: night.day, product: Product { sku, cents } })
      }
    }

    if is_covered(sku, night.portion) and night.prices.all(((listed, _)) => listed != sku) {
      sightings.push(Sighting { day: night.day, product: none })
    }
  }

  sightings
}

// Splits sightings into runs that are the same as their first. A day's first change is read before
// its other sightings.
fn runs_of(sightings: [Sighting], sameness: Sameness) -> List<Period<Product, Int>> {
  var runs = List<Period<Product, Int>>()
  for tied in sightings.chunks_by(sighting => sighting.day) {
    first = tied.find_where(sighting => not continues(runs, sighting.product, sameness)) else 0
    for Sighting { day, product } in [tied[first]] + tied[..first] + tied[first + 1..] {
      if continues(runs, product, sameness) {
        runs[runs.size - 1].last_seen = day
      } else {
        runs.push(Period { item: product, first_seen: day, last_seen: day })
      }
    }
  }

  runs
}

fn continues(runs: [Period<Product, Int>], product: Product?, sameness: Sameness) -> Bool {
  runs.last() is some(last) and is_same_state(last.item, product, sameness)
}

// Returns a conflict for each day that two of a product's runs would share.
fn conflicts_of(nights: [Night], sameness: Sameness) -> List<Refusal<Int, Int>> {
  var conflicts = List<Refusal<Int, Int>>()
  for sku in skus {
    runs = runs_of(sightings_of(nights, sku), sameness)
    for at in 1..runs.size {
      day = runs[at].first_seen
      if runs[at - 1].last_seen == day { conflicts.push(:conflict(sku, day)) }
    }
  }

  conflicts
}

// Returns each reason for which a night may be refused, after some that were accepted.
fn refusals_of(night: Night, accepted: [Night], sameness: Sameness) -> List<Refusal<Int, Int>> {
  if accepted.last() is some(last) and night.day < last.day {
    return [:out_of_order(night.day, last.day)]
  }

  // Once `add` has settled a product's state on some day, a later call can't change it.
  var refusals = conflicts_of(accepted + [night], sameness)
  for sku in skus {
    runs = runs_of(sightings_of(accepted, sku), sameness)
    differs = sightings_of([night], sku).any(seen => not continues(runs, seen.product, sameness))
    if differs and runs.last()?.last_seen == night.day { refusals.push(:conflict(sku, night.day)) }
  }

  refusals
}

fn boundaries_of(runs: [Period<Product, Int>]) -> List<Boundary<Product, Int>> {
  var boundaries = List<Boundary<Product, Int>>()
  var last_product: Product? = none, was_present = false, old_last_seen: Int? = none
  for run in runs {
    change: Change<Product>? = match (last_product, run.item) {
      (none, none) => none
      (none, some(new)) => :appeared(new)
      (some(kept), none) => :disappeared(kept)
      (some(kept), some(new)) => if was_present {
        :changed(kept, new)
      } else {
        :returned(kept, new)
      }
    }

    if change is some(found) {
      boundaries.push(Boundary { change: found, old_last_seen, new_first_seen: run.first_seen })
    }

    last_product = run.item else last_product
    was_present = run.item is not none
    old_last_seen = run.last_seen
  }

  boundaries
}

fn expect_agreement(catalog: Catalog, nights: [Night], sameness: Sameness) {
  for sku in skus {
    sightings = sightings_of(nights, sku)
    runs = runs_of(sightings, sameness)
    expect catalog.periods(sku) == runs
    expect catalog.boundaries(sku) == boundaries_of(runs)
    was_listed = sightings.any(sighting => sighting.product is not none)
    expect catalog.keys().count(key => key == sku) == if was_listed { 1 } else { 0 }

    for day in -1..=12 {
      reading = catalog.at(sku, day)
      expect catalog.all_at(day).get(sku) == if was_listed { some(reading) } else { none }
      if runs.first_where(run => run.first_seen <= day <= run.last_seen) is some(run) {
        expect reading == if run.item is some(product) { :present(product) } else { :absent }
      } else {
        before = copy runs.last_where(run => run.last_seen < day)
        expect reading == :unknown(before, copy runs.first_where(run => run.first_seen > day))
      }
    }

    // The spec's first rule, without the model's runs.
    for sighting in sightings {
      reading = catalog.at(sku, sighting.day)
      if sighting.product is some(seen) {
        expect reading is :present(kept) and (kept == seen or is_same(kept, seen, sameness))
      } else {
        expect reading == :absent
      }
    }
  }
}

// Adds each night, and expects it to be refused exactly when the model has a reason, and for one.
fn add_and_compare(nights: [Night], sameness: Sameness) {
  var catalog = Catalog.new(sku_of, is_same(_, _, sameness)), accepted = List<Night>()
  for night in nights {
    refusals = refusals_of(night, accepted, sameness)
    if refusals.is_empty() {
      catalog.add(snapshot_of(night))
      accepted.push(night)
    } else {
      before = catalog
      expect catalog.add(snapshot_of(night)) fails refusal and refusals.has(refusal)
      expect catalog == before
    }
  }

  expect_agreement(catalog, accepted, sameness)
  latest_first = accepted.sorted_by(night => -night.day).map(snapshot_of)
  expect histories.condense(latest_first, sku_of, is_same(_, _, sameness)) == catalog
}

test "nights in any order agree with the model" (nights: List<Night>, sameness: Sameness) {
  add_and_compare(nights, sameness)
}

// Most nights above are refused. These are in order and list no key twice, so histories get long.
test "orderly nights agree with the model" (nights: List<Night>, sameness: Sameness) {
  var orderly = nights.sorted_by(night => night.day)
  for edit night in orderly { night.prices = Map.of_pairs(night.prices).into_list() }
  add_and_compare(orderly, sameness)
}

test "condense takes ties in the order given, and refuses only a conflict" (
  nights: List<Night>,
  sameness: Sameness,
) {
  in_order = nights.sorted_by(night => night.day)
  snapshots = nights.map(snapshot_of)
  conflicts = conflicts_of(in_order, sameness)
  if conflicts.is_empty() {
    expect_agreement(
      histories.condense(snapshots, sku_of, is_same(_, _, sameness)),
      in_order,
      sameness,
    )
  } else {
    expect histories.condense(snapshots, sku_of, is_same(_, _, sameness)) fails refusal
      and conflicts.has(refusal)
  }
}

// Each portion is cut from the one true catalog of its day, so they agree wherever they overlap.
test "partial snapshots of one catalog are accepted, however many share a day" (
  saves: List<(Day, Portion)>,
  catalogs: [[Cents?; 4]; 3],
) {
  // Under a sameness test by which an item differs from itself, the overlaps needn't agree.
  sameness: Sameness = each(:same_price, :within_a_cent, :no_dearer)
  var nights = List<Night>()
  for (number, portion) in saves {
    day = number % catalogs.size
    var prices = List<(Sku, Cents)>()
    for sku, price in catalogs[day] {
      if is_covered(sku, portion) and price is some(cents) { prices.push((sku, cents)) }
    }

    nights.push(Night { day, prices, portion })
  }

  catalog = histories.condense(nights.map(snapshot_of), sku_of, is_same(_, _, sameness))
  expect_agreement(catalog, nights.sorted_by(night => night.day), sameness)
}

// Each listing is its day's price or a cent more, so any two are within a cent of each other.
test "ties within a tolerance are accepted, in one snapshot or several" (
  saves: List<(Day, List<(Sku, Bool)>)>,
  catalogs: [[Cents; 4]; 3],
) {
  var nights = List<Night>()
  for (number, listings) in saves {
    day = number % catalogs.size
    var prices = List<(Sku, Cents)>()
    for (sku, is_dearer) in listings {
      cents = catalogs[day][sku]
      prices.push((sku, if is_dearer and cents < 3 { cents + 1 } else { cents }))
    }

    nights.push(Night { day, prices, portion: :keys([]) })
  }

  catalog = histories.condense(nights.map(snapshot_of), sku_of, is_same(_, _, :within_a_cent))
  expect_agreement(catalog, nights.sorted_by(night => night.day), :within_a_cent)
}

test "every short history of one product agrees with the model" {
  sameness = each(Sameness.all)
  days: List<Day> = each([1, 3, 5, 7], [1, 3, 3, 5])
  choices: List<(List<(Sku, Cents)>, Portion)> = [
    ([], :everything),
    ([], :keys([0])),
    ([], :matching(1)),
    ([(0, 0)], :everything),
    ([(0, 1)], :keys([])),
    ([(0, 2)], :matching(0)),
  ]

  for number in 0..choices.size.pow(days.size) {
    var nights = List<Night>()
    for at, day in days {
      (prices, portion) = choices[number / choices.size.pow(at) % choices.size]
      nights.push(Night { day, prices, portion })
    }

    add_and_compare(nights, sameness)
  }
}

fn reloaded(catalog: Catalog, sameness: Sameness) -> Catalog {
  var scopes = Map<Text, fn(Int) -> Bool>()
  for lowest in skus { scopes["from {lowest}"] = is_at_least(_, lowest) }

  saved = catalog.save()
  loaded = Catalog.load(saved, sku_of, is_same(_, _, sameness), scopes)
  expect loaded.save() == saved
  loaded
}

fn refusal_on_adding(edit catalog: Catalog, night: Night) -> Refusal<Int, Int>? {
  catalog.add(snapshot_of(night)) catch refusal { return refusal }
  none
}

test "a history that's saved and loaded every night is like one that never was" (
  nights: List<Night>,
  sameness: Sameness,
  is_orderly: Bool,
) {
  var savable = if is_orderly { nights.sorted_by(night => night.day) } else { nights }
  for edit night in savable {
    if night.portion is :matching(lowest) { night.portion = :named(lowest) }
    if is_orderly { night.prices = Map.of_pairs(night.prices).into_list() }
  }

  var original = Catalog.new(sku_of, is_same(_, _, sameness))
  var loaded = reloaded(original, sameness), accepted = List<Night>()
  for night in savable {
    refusal = refusal_on_adding(edit original, night)
    expect refusal_on_adding(edit loaded, night) == refusal
    if refusal is none { accepted.push(night) }

    loaded = reloaded(loaded, sameness)
    expect loaded == original and loaded.keys() == original.keys()
  }

  expect_agreement(loaded, accepted, sameness)
}

test "loading with another sameness test is refused just when it would join two periods" (
  prices: List<Cents?>,
  sameness: Sameness,
  other: Sameness,
) {
  var nights = List<Night>()
  for day, price in prices.first_items(12) {
    nights.push(Night {
      day,
      prices: if price is some(cents) { [(0, cents)] } else { [] },
      portion: :everything,
    })
  }

  saved = histories.condense(nights.map(snapshot_of), sku_of, is_same(_, _, sameness)).save()
  runs = runs_of(sightings_of(nights, 0), sameness)
  var joined = List<Int>()
  for at in 1..runs.size {
    if is_same_state(runs[at - 1].item, runs[at].item, other) { joined.push(runs[at].first_seen) }
  }

  if joined.is_empty() {
    expect Catalog.load(saved, sku_of, is_same(_, _, other)).periods(0) == runs
  } else {
    expect Catalog.load(saved, sku_of, is_same(_, _, other)) fails :unchanged(0, day)
      and joined.has(day)
  }
}

// The new price goes by the old one and by whether the period began on an odd day. One product may
// also be given another SKU, in the period that began on one day.
data Correction { prices: [[Cents; 4]; 2], moved: (Sku, Day)? }

fn Correction.price_of(self, product: Product, first_seen: Int) -> Cents {
  @prices[first_seen % 2][product.cents]
}

fn Correction.apply(self, product: Product, first_seen: Int) -> Product {
  is_moved = @moved is some((sku, day)) and sku == product.sku and day == first_seen
  Product {
    sku: if is_moved { product.sku + 1 } else { product.sku },
    cents: @price_of(product, first_seen),
  }
}

// Returns the nights as if each listing had been its run's corrected item.
fn relisted(nights: [Night], correction: Correction, sameness: Sameness) -> List<Night> {
  nights.map(night => Night {
    ..night,
    prices: night.prices.map(((sku, _)) => {
      runs = runs_of(sightings_of(nights, sku), sameness)
      run = runs.last_where(found => found.first_seen <= night.day) else panic("it was sighted")
      (sku, correction.price_of(run.item else panic("it was listed"), run.first_seen))
    }),
  })
}

// Makes a correction, checks its rules by what reads back, and returns whether it was accepted.
fn correct_and_check(edit catalog: Catalog, correction: Correction, sameness: Sameness) -> Bool {
  before = catalog
  if correction.moved is some((sku, day))
      and before.periods(sku).any(run => run.first_seen == day and run.item is not none) {
    expect catalog.correct((product, start) => correction.apply(product, start)) fails refusal
      and refusal == :moves_item(sku, day)
    expect catalog == before and catalog.keys() == before.keys()
    return false
  }

  catalog.correct((product, start) => correction.apply(product, start))
  expect catalog.keys() == before.keys() and catalog.latest == before.latest
  for sku in skus {
    for run in before.periods(sku) {
      for day in run.first_seen..=run.last_seen {
        if run.item is some(product) {
          right = correction.apply(product, run.first_seen)
          expect catalog.at(sku, day) is :present(kept)
            and (kept == right or is_same(kept, right, sameness))
        } else {
          expect catalog.at(sku, day) == :absent
        }
      }
    }

    runs = catalog.periods(sku)
    for at in 1..runs.size {
      expect not is_same_state(runs[at - 1].item, runs[at].item, sameness)
    }
  }

  true
}

test "a corrected history goes on as if the corrected items had been listed" (
  steps: List<(Night, Correction?)>,
) {
  // Under a sameness test by which an item differs from itself, relisting it would split its run.
  sameness: Sameness = each(:same_price, :within_a_cent, :no_dearer)
  var catalog = Catalog.new(sku_of, is_same(_, _, sameness)), accepted = List<Night>()
  for (given, maybe_correction) in steps.sorted_by(step => step.0.day) {
    night = Night { ..given, prices: Map.of_pairs(given.prices).into_list() }
    refusals = refusals_of(night, accepted, sameness)
    if refusal_on_adding(edit catalog, night) is some(refusal) {
      expect refusals.has(refusal)
    } else {
      expect refusals.is_empty()
      accepted.push(night)
    }

    correction = maybe_correction else continue
    if correct_and_check(edit catalog, correction, sameness) {
      accepted = relisted(accepted, correction, sameness)
    }

    // This also compares the functions and the past scopes.
    expect catalog == histories.condense(accepted.map(snapshot_of), sku_of, is_same(_, _, sameness))
  }

  expect_agreement(catalog, accepted, sameness)
}

test "corrections keep their rules under any sameness test, and the history still loads" (
  prices: [Cents?; 12],
  corrections: [Correction; 3],
) {
  sameness = each(Sameness.all)
  var catalog = Catalog.new(sku_of, is_same(_, _, sameness))
  for day, price in prices {
    listed: List<(Sku, Cents)> = if price is some(cents) { [(0, cents)] } else { [] }
    catalog.add(snapshot_of(Night { day, prices: listed, portion: :named(0) }))
  }

  for correction in corrections {
    _ = correct_and_check(edit catalog, correction, sameness)
    expect reloaded(catalog, sameness) == catalog
  }
}
