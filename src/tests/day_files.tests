// Which files are read as a store's days. paths.tests has the ones that are links.
import server/scenarios { read_file_bytes, write_file }
import ./helpers { four_days, silo, table, with_tool }

test "a stray copy of a day's file isn't counted" with scenarios {
  with_tool(() => {
    _ = silo("add in")
    before = silo("history a")
    name = each("2027-01-01.day.bak", "2027-1-1.day", "20270101.day", "+2027-01-01.day")
    write_file("db/{name}", read_file_bytes("db/2027-01-01.day") else panic("it was just added"))
    expect silo("history a") == before
  })
}

// The first release wrote these, one in each tier, so never write them again. A change to both the
// writer and the reader would keep every round trip, and still misread the stores that people have.
const first_release_files = embed "../golden/"

test "the first release's files still have their readings and times" with scenarios {
  with_tool(() => {
    for (name, contents) in first_release_files { write_file("db/{name}", contents) }
    expect silo("history a") == table([
      "a,day,2027-01-01T00:00:00Z,4,75.3125,-1.25,35.5,18.8281",
      "a,hour,2027-01-02T00:00:00Z,3,39.8125,-1.25,21.0625,13.2708",
      "a,hour,2027-01-02T23:00:00Z,1,35.5,35.5,35.5,35.5",
      "a,reading,2027-01-03T00:00:00Z,1,20,20,20,20",
      "a,reading,2027-01-03T00:10:00Z,1,-1.25,-1.25,-1.25,-1.25",
      "a,reading,2027-01-03T00:20:00Z,1,21.0625,21.0625,21.0625,21.0625",
      "a,reading,2027-01-03T23:59:59.999999Z,1,35.5,35.5,35.5,35.5",
    ])

    readings = ["00:00:00Z,20", "00:10:00Z,-1.25", "00:20:00Z,21.0625", "23:59:59.999999Z,35.5"]
    for date in four_days[..3] {
      expect silo("add", readings.map(reading => "a,{date}T{reading}\n").join(""))
        == "added 0 readings, 4 already stored\n"
    }
  })
}
