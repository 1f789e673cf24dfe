import sim
import server/scenarios {
  main_host, power_loss, read_file, read_file_bytes, run_command, write_file,
}

const first_night = `{"date":"2026-03-01","is_garden_only":true,"products":[]}`

const second_night =
  `{"date":"2026-03-02","is_garden_only":false,"products":[{"sku":"garden/hose","dollars":9}]}`

const saw_night =
  `{"date":"2026-03-01","is_garden_only":false,"products":[{"sku":"tools/saw","dollars":20}]}`

const hose_night =
  `{"date":"2026-03-02","is_garden_only":true,"products":[{"sku":"garden/hose","dollars":9}]}`

fn march(day: Int) -> Date { Date.of(2026, 3, day) else panic("March has that day") }

fn download(listing: Str) { write_file("tonight.json", listing) }

fn saved_catalog() -> Catalog {
  saved = read_file_bytes("catalog.history") else return Catalog.new(sku_of, has_same_price)
  Catalog.load(saved, sku_of, has_same_price, Map.of_pairs([("garden", is_garden)]))
}

// Returns what's in each file apart from the save, by the file's name.
fn other_files() -> Map<Text, Text> {
  main_host().edit_disk(disk => {
    Map.of_pairs(disk.files.filter_map((name, contents) => {
      if name == "catalog.history" { none } else { some((name, contents.utf8_lossy())) }
    }))
  })
}

fn expect_both_nights() {
  catalog = saved_catalog()
  expect catalog.at("tools/saw", march(1)) == :present(Product { sku: "tools/saw", dollars: 20 })
  expect catalog.at("garden/hose", march(1)) == :absent
  expect catalog.at("garden/hose", march(2)) == :present(Product { sku: "garden/hose", dollars: 9 })
  expect other_files().is_empty()
}

test "the job starts a history on its first night, and carries on from it on the next"
    with scenarios {
  scenarios.run(main, autostart: false, () => {
    for listing in [first_night, second_night] {
      download(listing)
      expect run_command("").exit_code == 0 and other_files().is_empty()
    }

    expect saved_catalog().periods("garden/hose").map(period => period.item?.dollars) == [none, 9]
  })
}

test "a damaged history stops the job, which keeps both files" with scenarios {
  scenarios.run(main, autostart: false, () => {
    write_file("catalog.history", "junk")
    download(second_night)
    expect run_command("").exit_code == 1
    expect read_file("catalog.history") == "junk"
    expect other_files() == Map.of_pairs([("tonight.json", second_night)])
  })
}

test "a listing that arrives during a run is added by the next run" with scenarios {
  scenarios.run(main, autostart: false, () => {
    download(saw_night)
    (first, arrival) =
      sim.pause_at_file_operation(8, 1m, () => run_command(""), _ => download(hose_night))
    expect first.exit_code == 0 and arrival is not none
    expect run_command("").exit_code == 0
    expect_both_nights()
  })
}

// By this file operation the job has the listing. Before that, a download just replaces it.
const first_with_listing = 2
const past_the_last_operation = 40

type Mishap = nothing_else | second_job | killed

test "a listing that arrives at any point of a run is added, even by a second job or after a kill"
    with scenarios {
  scenarios.run(main, autostart: false, () => {
    operation = each(first_with_listing..=past_the_last_operation)
    mishap = each(Mishap.all)
    download(saw_night)
    (first, arrival) = sim.pause_at_file_operation(
      operation,
      1m,
      () => run_command(""),
      job => {
        download(hose_night)
        match mishap {
          :nothing_else => {}
          :second_job => _ = run_command("")
          :killed => sim.kill(job)
        }
      },
    )

    if arrival is none { return }
    expect operation < past_the_last_operation
    expect first.exit_code == 0 or mishap is :killed

    if mishap is not :second_job { expect run_command("").exit_code == 0 }
    expect_both_nights()
    expect run_command("").exit_code == 1
    expect_both_nights()
  })
}

test "whatever stops a run, its listing outlasts the next download and is then added"
    with scenarios {
  scenarios.run(main, autostart: false, () => {
    download(saw_night)
    _ = simulate(() => run_command(""))

    // A run that never reached the listing has left it where it was.
    if read_file("tonight.json") == saw_night { expect run_command("").exit_code == 0 }
    download(hose_night)
    expect run_command("").exit_code == 0
    power_loss()
    expect_both_nights()
  })
}
