// The rows of `history` and `hot-spots`.
import server/scenarios
import ./helpers { header, rollups, silo, table, with_tool }

test "history shows a sensor by reading, hour or day" with scenarios {
  with_tool(() => {
    _ = silo("add in")
    expect silo("history b") == table(["b,reading,2027-01-01T09:00:00Z,1,30,30,30,30"])
    expect silo("history a --by hour --to 2027-01-01") == table([
      "a,hour,2027-01-01T08:00:00Z,2,55.5,20,35.5,27.75",
      "a,hour,2027-01-01T09:00:00Z,1,21,21,21,21",
    ])
    expect silo("history a --by day") == table([
      "a,day,2027-01-01T00:00:00Z,3,76.5,20,35.5,25.5",
      "a,day,2027-01-02T00:00:00Z,1,-1.25,-1.25,-1.25,-1.25",
    ])
    expect silo("history b --from 2027-01-02") == header
    expect silo("history nobody") == header
  })
}

test "odd names and the ends of the calendar come back as they were sent" with scenarios {
  with_tool(() => {
    _ = silo(
      "add",
      "\"../ü, 2\",9999-12-31T23:59:59.999999Z,0\n\"../ü, 2\",0000-01-01T00:00:00Z,100\n",
    )
    expect silo("history '../ü, 2'") == table([
      `"../ü, 2",reading,0000-01-01T00:00:00Z,1,100,100,100,100`,
      `"../ü, 2",reading,9999-12-31T23:59:59.999999Z,1,0,0,0,0`,
    ])
  })
}

test "a day with a hot spot is reported in every tier" with scenarios {
  with_tool(() => {
    _ = silo("add in")
    _ = silo("rollup --today {each("2027-01-02", "2027-02-01", "2028-01-01")}")
    hot_a = "a,day,2027-01-01T00:00:00Z,3,76.5,20,35.5,25.5"
    expect silo("hot-spots --above 29.9999")
      == table([hot_a, "b,day,2027-01-01T00:00:00Z,1,30,30,30,30"])
    expect silo("hot-spots --above 30") == table([hot_a])
    expect silo("hot-spots --above 35.5") == header
    expect silo("hot-spots --above -2 --from 2027-01-02")
      == table(["a,day,2027-01-02T00:00:00Z,1,-1.25,-1.25,-1.25,-1.25"])
  })
}

test "every hot sensor of a day is reported, in order of name" with scenarios {
  sensors = List.filled_by(40, depth => "bin/{depth.zero_pad(2)}")
  with_tool(() => {
    _ = silo("add", sensors.reversed().map(name => "{name},2027-01-01T08:00:00Z,40\n").join(""))
    _ = silo(each(rollups))
    expect silo("hot-spots --above 30")
      == table(sensors.map(name => "{name},day,2027-01-01T00:00:00Z,1,40,40,40,40"))
  })
}

test "a hot spot can be narrowed down as far as its tier allows" with scenarios {
  with_tool(() => {
    _ = silo("add in")
    expect silo("hot-spots --above 30 --by reading")
      == table(["a,reading,2027-01-01T08:40:00Z,1,35.5,35.5,35.5,35.5"])
    _ = silo("rollup --today 2027-02-01")
    expect silo("hot-spots --above 30 --by reading")
      == table(["a,hour,2027-01-01T08:00:00Z,2,55.5,20,35.5,27.75"])
  })
}
