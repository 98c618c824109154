// What each command does with a day whose file is damaged, or can't be read or saved.
import file_details
import server/scenarios {
  CommandResult, main_host, read_file, read_file_bytes, remove_file, run_command, set_disk_fault,
  write_file,
}
import ../day { mislabeled_day, partly_damaged_day }
import ./helpers { add_four_days, details, four_days, header, rise_table, silo, table, with_tool }
import ./warming { add_trial_season, not_compared, nothing_to_compare }

fn replace_with_folder(path: Str) {
  remove_file(path)
  write_file("{path}/inside", "")
}

fn deny(paths: [Text]) {
  main_host().edit_disk(disk => { disk.denied = paths })
}

fn make_read_only(path: Path) { file_details.chmod(path, 0o444) }

// The row for one of the days that `add_four_days` adds.
fn day_row(date: Text) -> Text { "a,day,{date}T00:00:00Z,1,40,40,40,40" }

test "add doesn't write over a damaged day" with scenarios {
  with_tool(() => {
    _ = silo("add in")
    write_file("db/2027-01-02.day", "junk")
    expect run_command("db add in") == CommandResult {
      exit_code: 3,
      stderr: "silo: nothing was added: 2027-01-02.day is damaged\n",
    }

    expect read_file("db/2027-01-02.day") == "junk"
  })
}

test "add doesn't take a day that can't be read for an empty one" with scenarios {
  with_tool(() => {
    add_four_days()
    before = silo(details)
    deny(["db/2027-01-02.day"])
    expect run_command("db add in")
      == CommandResult { exit_code: 3, stderr: "silo: \"db/2027-01-02.day\": access is denied\n" }
    deny([])
    expect silo(details) == before
  })
}

test "a rollup or a query names a damaged day, and does the others" with scenarios {
  with_tool(() => {
    _ = silo("add in")
    write_file("db/2027-01-01.day", "junk")
    stderr = "silo: these files are damaged, and were left out: 2027-01-01.day\n"
    expect run_command("db rollup --today 2028-01-01") == CommandResult {
      exit_code: 3,
      stdout: "folded 0 days into hourly summaries and 1 into daily ones\n",
      stderr,
    }

    expect read_file("db/2027-01-01.day") == "junk"

    stdout = table(["a,day,2027-01-02T00:00:00Z,1,-1.25,-1.25,-1.25,-1.25"])
    query = each("history a", "hot-spots --above -5")
    expect run_command("db {query}") == CommandResult { exit_code: 3, stdout, stderr }
    expect silo("{query} --from 2027-01-02") == stdout
  })
}

test "however many days are damaged, each is named and the others are done" with scenarios {
  var damaged = List<Text>(), sound = List<Text>()
  for date in four_days {
    if each(false, true) { damaged.push(date) } else { sound.push(date) }
  }

  if damaged.is_empty() { return }
  with_tool(() => {
    add_four_days()
    for date in damaged { write_file("db/{date}.day", "junk") }
    names = damaged.map(date => "{date}.day").join(", ")
    stderr = "silo: these files are damaged, and were left out: {names}\n"
    expect run_command("db rollup --today 2028-01-01") == CommandResult {
      exit_code: 3,
      stdout: "folded 0 days into hourly summaries and {sound.size} into daily ones\n",
      stderr,
    }

    expect damaged.all(date => read_file("db/{date}.day") == "junk")
    for query in ["history a", "hot-spots --above 30"] {
      expect run_command("db {query}")
        == CommandResult { exit_code: 3, stdout: table(sound.map(day_row)), stderr }
    }
  })
}

test "a day that has a good checksum but doesn't unpack is damaged to every command"
    with scenarios {
  file = mislabeled_day().encode()
  with_tool(() => {
    expect run_command("db add", input: "a,2027-01-02T00:00:00Z,40\n").exit_code == 0
    write_file("db/2027-01-01.day", file)
    stderr = "silo: these files are damaged, and were left out: 2027-01-01.day\n"
    expect run_command("db rollup --today 2028-01-01") == CommandResult {
      exit_code: 3,
      stdout: "folded 0 days into hourly summaries and 1 into daily ones\n",
      stderr,
    }

    stdout = table([day_row("2027-01-02")])
    for query in ["history a", "hot-spots --above 30"] {
      expect run_command("db {query}") == CommandResult { exit_code: 3, stdout, stderr }
    }

    expect run_command("db add", input: "a,2027-01-01T00:00:00Z,40\n") == CommandResult {
      exit_code: 3,
      stderr: "silo: nothing was added: 2027-01-01.day is damaged\n",
    }

    expect read_file_bytes("db/2027-01-01.day") == file
  })
}

test "a day that can't be read is named and left out, as a damaged one is" with scenarios {
  has_damage = each(false, true)
  with_tool(() => {
    add_four_days()
    replace_with_folder("db/2027-01-01.day")
    deny(["db/2027-01-03.day"])
    var sound: List<Text> = ["2027-01-02", "2027-01-04"]
    var stderr = """
      silo: this file can't be read, and was left out: "db/2027-01-01.day": it's a folder
      silo: this file can't be read, and was left out: "db/2027-01-03.day": access is denied

      """
    if has_damage {
      write_file("db/{sound.remove(0)}.day", "junk")
      stderr.add("silo: these files are damaged, and were left out: 2027-01-02.day\n")
    }

    for query in ["history a", "hot-spots --above 30"] {
      expect run_command("db {query} --by day")
        == CommandResult { exit_code: 3, stdout: table(sound.map(day_row)), stderr }
    }

    expect run_command("db rollup --today 2028-01-01") == CommandResult {
      exit_code: 3,
      stdout: "folded 0 days into hourly summaries and {sound.size} into daily ones\n",
      stderr,
    }

    deny([])
    expect silo("history a --from 2027-01-03") == table([
      "a,reading,2027-01-03T08:00:00Z,1,40,40,40,40",
      "a,day,2027-01-04T00:00:00Z,1,40,40,40,40",
    ])
  })
}

test "a period whose only day is damaged or unreadable has that day named" with scenarios {
  file = each("2027-02-01.day", "2027-02-01.day/inside")
  with_tool(() => {
    _ = silo("add in")
    write_file("db/{file}", "junk")
    outcome = run_command("db hot-spots --above 5 --from 2027-02-01")
    expect outcome.exit_code == 3 and outcome.stdout == header
    expect outcome.stderr.contains("2027-02-01.day") and not outcome.stderr.contains("no readings")
  })
}

test "a read-only day doesn't keep a rollup from later days, or hide a damaged one" with scenarios {
  with_tool(() => {
    add_four_days()
    write_file("db/2027-01-01.day", "junk")
    make_read_only("db/2027-01-02.day")
    expect run_command("db rollup --today 2028-01-01") == CommandResult {
      exit_code: 3,
      stdout: "folded 0 days into hourly summaries and 2 into daily ones\n",
      stderr: """
        silo: this file can't be saved: "db/2027-01-02.day": access is denied
        silo: these files are damaged, and were left out: 2027-01-01.day

        """,
    }
  })
}

type Trouble = untroubled | damaged | unreadable | read_only

test "a rollup folds each day that it can, and names each other" (troubles: [Trouble; 4])
    with scenarios {
  with_tool(() => {
    add_four_days()
    for i, date in four_days {
      match troubles[i] {
        :untroubled => {}
        :damaged => write_file("db/{date}.day", "junk")
        :unreadable => replace_with_folder("db/{date}.day")
        :read_only => make_read_only("db/{date}.day")
      }
    }

    outcome = run_command("db rollup --today 2028-01-01")
    folded = troubles.count(trouble => trouble == :untroubled)
    expect outcome.stdout == "folded 0 days into hourly summaries and {folded} into daily ones\n"
    expect outcome.exit_code == if folded == 4 { 0 } else { 3 }

    history = run_command("db history a").stdout
    for i, date in four_days {
      expect outcome.stderr.contains(date) == (troubles[i] != :untroubled)
      expect history.contains("a,day,{date}T00:00:00Z,1,40,") == (troubles[i] == :untroubled)
      expect history.contains("a,reading,{date}T08:00:00Z,1,40,") == (troubles[i] == :read_only)
    }
  })
}

test "a rollup on a full disk names each day, and changes none" with scenarios {
  with_tool(() => {
    add_four_days()
    before = silo(details)
    set_disk_fault(:full)
    expect run_command("db rollup --today 2028-01-01") == CommandResult {
      exit_code: 3,
      stdout: "folded 0 days into hourly summaries and 0 into daily ones\n",
      stderr: four_days
        .map(date => "silo: this file can't be saved: \"db/{date}.day\": the disk is full\n")
        .join(""),
    }

    set_disk_fault(:ok)
    expect silo(details) == before
  })
}

test "warming names a bad day in its range, and still compares the others" with scenarios {
  is_damaged = each(false, true)
  with_tool(() => {
    add_trial_season()
    _ = silo("add", "bin1/3m,2026-03-02T05:00:00Z,8\n")
    if is_damaged {
      write_file("db/2026-02-24.day", "junk\n")
    } else {
      write_file("db/2026-02-24.day/inside", "")
    }

    outcome = run_command("db warming --rise 2 --from 2026-03-03 --to 2026-03-03")
    expect outcome.exit_code == 3 and outcome.stderr.count("2026-02-24.day") == 1
    expect outcome.stdout == rise_table(["bin1/3m,2026-03-03,13,13,2026-03-02,10,3"])

    // It's a day too early for this range, and the other is a day too late.
    write_file("db/2026-03-05.day", "junk\n")
    expect silo("warming --rise 8 --from 2026-03-04 --to 2026-03-04")
      == rise_table(["bin1/top,2026-03-04,9.5,18.5,2026-03-03,1,8.5"])
  })
}

test "warming uses none of a day that's partly damaged" with scenarios {
  with_tool(() => {
    input = "a,2026-12-31T00:00:00Z,-10\na,2027-01-02T00:00:00Z,40\n"
    expect run_command("db add", input: input).exit_code == 0
    write_file("db/2027-01-01.day", partly_damaged_day().encode())

    // Sensor a's part of that day would have been a row, 6 degrees above its base.
    expect run_command("db warming --rise 2") == CommandResult {
      exit_code: 3,
      stdout: rise_table(["a,2027-01-02,40,40,2026-12-31,-10,50"]),
      stderr: "silo: these files are damaged, and were left out: 2027-01-01.day\n",
    }
  })
}

test "with nothing to compare, warming still names the days that it left out" with scenarios {
  with_tool(() => {
    add_four_days()
    for date in four_days[..2] { write_file("db/{date}.day", "junk") }
    deny(["db/2027-01-03.day"])
    left_out = """
      silo: this file can't be read, and was left out: "db/2027-01-03.day": access is denied
      silo: these files are damaged, and were left out: 2027-01-01.day, 2027-01-02.day

      """
    expect run_command("db warming --rise 2")
      == CommandResult { exit_code: 3, stderr: not_compared(["a"]) + left_out + nothing_to_compare }
  })
}
