import file_details
import sim
import server/scenarios {
  main_host, move_clock, power_loss, read_file, read_file_bytes, remove_file, run_command,
  write_file,
}

// A full listing for March 1 with just the saw, and one of the garden for March 2 with the hose.
const saw_night =
  `{"date":"2026-03-01","is_garden_only":false,"products":[{"sku":"tools/saw","dollars":20}]}`

const hose_night =
  `{"date":"2026-03-02","is_garden_only":true,"products":[{"sku":"garden/hose","dollars":9}]}`

// Points in a run, counted in file operations. By the first the job has moved the listing. Until
// then it hasn't read it either, and a download just replaces it. At the second it has read the
// listing and is writing the save, so it has yet to remove the listing.
const first_with_listing = 10
const while_saving = 16
const past_the_last_operation = 40

fn march(day: Int) -> Date { Date.of(2026, 3, day) else panic("March has that day") }

fn listing_of(date: Date, products: List<Product>, is_garden_only: Bool = false) -> Text {
  json.encode(Listing { date, is_garden_only, products })
}

fn saw_at(dollars: Int, date: Date) -> Text {
  listing_of(date, [Product { sku: "tools/saw", dollars }])
}

fn download(listing: Str) { write_file("tonight.json", listing) }

fn set_clock(to: Moment) { move_clock(to - Clock.now()) }

fn saved_catalog() -> Catalog {
  saved = read_file_bytes("catalog.history") else return Catalog.new(sku_of, has_same_price)
  Catalog.load(saved, sku_of, has_same_price, Map.of_pairs([("garden", is_garden)]))
}

// Returns what's in each file apart from the save, by the file's name.
fn other_files() -> Map<Text, Text> {
  main_host().edit_disk(disk => {
    Map.of_pairs(disk.files.filter_map((name, contents) => {
      if name == "catalog.history" { none } else { some((name, contents.utf8_lossy())) }
    }))
  })
}

fn expect_both_nights() {
  catalog = saved_catalog()
  expect catalog.at("tools/saw", march(1)) == :present(Product { sku: "tools/saw", dollars: 20 })
  expect catalog.at("garden/hose", march(1)) == :absent
  expect catalog.at("garden/hose", march(2)) == :present(Product { sku: "garden/hose", dollars: 9 })
  expect other_files().is_empty()
}

test "the job starts a history on its first night, and carries on from it on the next"
    with scenarios {
  scenarios.run(main, autostart: false, () => {
    // Only the saved scope of the first night can say that the hose was absent then.
    empty_garden = listing_of(march(1), [], is_garden_only: true)
    with_hose = listing_of(march(2), [Product { sku: "garden/hose", dollars: 9 }])
    for listing in [empty_garden, with_hose] {
      download(listing)
      expect run_command("").exit_code == 0 and other_files().is_empty()
    }

    expect saved_catalog().periods("garden/hose").map(period => period.item?.dollars) == [none, 9]
  })
}

test "a damaged history stops the job, which keeps both files" with scenarios {
  scenarios.run(main, autostart: false, () => {
    write_file("catalog.history", "junk")
    download(hose_night)
    expect run_command("").exit_code == 1
    expect read_file("catalog.history") == "junk"
    expect other_files() == Map.of_pairs([("waiting-1.json", hose_night)])
  })
}

test "a listing that arrives during a run is added by the next run" with scenarios {
  scenarios.run(main, autostart: false, () => {
    download(saw_night)
    (first, arrival) = sim.pause_at_file_operation(
      while_saving,
      1m,
      () => run_command(""),
      _ => download(hose_night),
    )
    expect first.exit_code == 0 and arrival is not none
    expect run_command("").exit_code == 0
    expect_both_nights()
  })
}

type Mishap = nothing_else | second_job | killed

test "a listing that arrives at any point of a run is added, even by a second job or after a kill"
    with scenarios {
  scenarios.run(main, autostart: false, () => {
    operation = each(first_with_listing..=past_the_last_operation)
    mishap = each(Mishap.all)
    download(saw_night)

    // The pause runs out if the second job waits for the first. A much longer one fails a sync.
    (first, arrival) = sim.pause_at_file_operation(
      operation,
      5s,
      () => run_command(""),
      job => {
        download(hose_night)
        match mishap {
          :nothing_else => {}
          :second_job => _ = run_command("")
          :killed => sim.kill(job)
        }
      },
    )

    if arrival is none { return }
    expect operation < past_the_last_operation
    expect first.exit_code == 0 or mishap is :killed

    if mishap is not :second_job { expect run_command("").exit_code == 0 }
    expect_both_nights()
    expect run_command("").exit_code == 1
    expect_both_nights()
  })
}

test "whatever stops a run, its listing outlasts the next download and is then added"
    with scenarios {
  scenarios.run(main, autostart: false, () => {
    download(saw_night)
    _ = simulate(() => run_command(""))

    // A run that never reached the listing has left it where it was.
    if read_file("tonight.json") == saw_night { expect run_command("").exit_code == 0 }
    download(hose_night)
    expect run_command("").exit_code == 0
    power_loss()
    expect_both_nights()
  })
}

test "listings wait while the history is damaged, and are then added in order" with scenarios {
  scenarios.run(main, autostart: false, () => {
    write_file("catalog.history", "junk")
    for day in 1..=12 {
      download(saw_at(day, march(day)))
      expect run_command("").exit_code == 1
    }

    remove_file("catalog.history")
    expect run_command("").exit_code == 0 and other_files().is_empty()
    expect saved_catalog().periods("tools/saw").map(period => period.item?.dollars else 0)
      == List.filled_by(12, at => at + 1)
  })
}

test "a listing that's refused is kept and named, and doesn't hold up the next" with scenarios {
  scenarios.run(main, autostart: false, () => {
    download(saw_night)
    expect run_command("").exit_code == 0

    refused = each(copy hose_night[..30], saw_at(24, march(1)))
    download(refused)
    expect run_command("").exit_code == 1

    download(hose_night)
    next = run_command("")
    expect next.exit_code == 1 and next.stderr.contains("waiting-1.json")
    expect other_files() == Map.of_pairs([("waiting-1.json", refused)])

    remove_file("waiting-1.json")
    expect_both_nights()
  })
}

test "a mended listing is added, unless a later night has been" with scenarios {
  scenarios.run(main, autostart: false, () => {
    set_clock(march(6).start_of_day())
    download(saw_at(1, march(1)))
    expect run_command("").exit_code == 0

    in_time = saw_at(2, march(2))
    download(in_time[..30])
    expect run_command("").exit_code == 1 and other_files().keys() == ["waiting-1.json"]
    write_file("waiting-1.json", in_time)
    download(saw_at(3, march(3)))
    expect run_command("").exit_code == 0 and other_files().is_empty()

    too_late = saw_at(4, march(4))
    download(too_late[..30])
    expect run_command("").exit_code == 1
    download(saw_at(5, march(5)))
    expect run_command("").exit_code == 1
    write_file("waiting-1.json", too_late)
    last = run_command("")
    expect last.exit_code == 1 and last.stderr.contains("older than the one at 2026-03-05")
    expect other_files() == Map.of_pairs([("waiting-1.json", too_late)])
    expect saved_catalog().periods("tools/saw").map(period => period.item?.dollars) == [1, 2, 3, 5]
  })
}

test "the same listing may arrive twice" with scenarios {
  scenarios.run(main, autostart: false, () => {
    for _ in 0..2 {
      download(saw_night)
      expect run_command("").exit_code == 0 and other_files().is_empty()
      expect saved_catalog()
          .periods("tools/saw")
          .map(period => (period.item?.dollars, period.first_seen, period.last_seen))
        == [(20, march(1), march(1))]
    }
  })
}

test "tonight.json may be a link, and only the link is thrown away" with scenarios {
  scenarios.run(main, autostart: false, () => {
    write_file("downloaded.json", saw_night)
    file_details.make_symlink("downloaded.json", "tonight.json")
    expect run_command("").exit_code == 0 and saved_catalog().keys() == ["tools/saw"]
    expect other_files().keys() == ["downloaded.json"]
      and not io.exists("tonight.json")
      and not io.exists("waiting-1.json")
  })
}

test "a listing that's dated after tomorrow is refused, and doesn't stop the real ones"
    with scenarios {
  scenarios.run(main, autostart: false, () => {
    set_clock(march(5).start_of_day() + 3h)
    download(saw_at(20, march(4)))
    expect run_command("").exit_code == 0
    saved = read_file_bytes("catalog.history")

    for date in [Date { ..march(5), year: 2062 }, march(7)] {
      download(saw_at(24, date))
      refused = run_command("")
      expect refused.exit_code == 1 and refused.stderr.contains("{date}")
      expect read_file_bytes("catalog.history") == saved
      expect other_files() == Map.of_pairs([("waiting-1.json", saw_at(24, date))])
      remove_file("waiting-1.json")
    }

    download(saw_at(24, march(6)))
    expect run_command("").exit_code == 0 and saved_catalog().latest == march(6)
  })
}

test "a listing that's left waiting for its date is added, and shuts out the nights before it"
    with scenarios {
  scenarios.run(main, autostart: false, () => {
    set_clock(march(5).start_of_day())
    download(saw_at(24, march(7)))
    expect run_command("").exit_code == 1 and other_files().keys() == ["waiting-1.json"]

    set_clock(march(6).start_of_day())
    download(saw_at(20, march(6)))
    next = run_command("")
    expect next.exit_code == 1 and next.stderr.contains("older than the one at 2026-03-07")
    expect saved_catalog().latest == march(7)
    expect other_files() == Map.of_pairs([("waiting-2.json", saw_at(20, march(6)))])
  })
}

test "at any hour, a listing is added just when it's dated no later than tomorrow" with scenarios {
  scenarios.run(main, autostart: false, () => {
    today = each(march(5), march(31), Date { year: 2026, month: 12, day: 31 })
    set_clock(today.start_of_day() + each(0s, 12h, 24h - 1s))
    days_ahead = each(-400, -1, 0, 1, 2, 31, 365)
    date = today.plus_days(days_ahead) else panic("it's near today")
    download(saw_at(20, date))
    exit_code = run_command("").exit_code

    if days_ahead <= 1 {
      expect exit_code == 0 and saved_catalog().latest == date
    } else {
      expect exit_code == 1 and read_file_bytes("catalog.history") is none
      expect other_files().values() == [saw_at(20, date)]
    }
  })
}
