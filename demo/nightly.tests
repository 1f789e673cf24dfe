import system { FakeDisk, FakeLog }

with Fs, Disk, FileInfo, FileControl = FakeDisk.new(), Log = FakeLog.new()

const first_night = `{"date":"2026-03-01","is_garden_only":true,"products":[]}`

const second_night =
  `{"date":"2026-03-02","is_garden_only":false,"products":[{"sku":"garden/hose","dollars":9}]}`

test "the job starts a history on its first night, and carries on from it on the next" {
  for listing in [first_night, second_night] {
    io.save("tonight.json", listing)
    expect main() == 0 and not io.exists("tonight.json")
  }

  expect load_catalog().periods("garden/hose").map(period => period.item?.dollars) == [none, 9]
}

test "a damaged history stops the job, which keeps both files" {
  io.save("catalog.history", "junk")
  io.save("tonight.json", second_night)
  expect main() == 1
  expect io.read_text("catalog.history") == "junk" and io.exists("tonight.json")
}
