// What `add` acknowledges and what it refuses. fault_codes.tests and zones.tests have its options.
import server/scenarios { CommandResult, read_file_bytes, run_command, write_file }
import ./helpers { details, has_made_folder, input_header, rollups, silo, two_days, with_tool }

test "add acknowledges new readings and repeats" with scenarios {
  with_tool(() => {
    expect silo("add in") == "added 5 readings, 0 already stored\n"
    expect silo("add", two_days + "b,2027-01-01T09:00:01Z,30\n")
      == "added 1 reading, 5 already stored\n"
    expect silo("add", input_header) == "added 0 readings, 0 already stored\n"
    expect silo("add -", two_days) == "added 0 readings, 5 already stored\n"

    many = List.filled_by(1000, sensor => "{sensor},2027-01-01T00:00:00Z,20\n").join("")
    expect silo("add", many) == "added 1000 readings, 0 already stored\n"
  })
}

test "a batch with a bad line or a conflict adds nothing" with scenarios {
  with_tool(() => {
    _ = silo("add in")
    fresh = "a,2026-12-31T00:00:00Z,20\n"
    expect run_command("db add", input: fresh + "a,20\n") == CommandResult {
      exit_code: 1,
      stderr: "silo: nothing was added: line 2: expected sensor,time,temperature\n",
    }

    expect run_command("db add", input: fresh + "b,2027-01-01T10:00:00+01:00,31\n")
      == CommandResult {
        exit_code: 1,
        stderr: "silo: nothing was added: b has another temperature at 2027-01-01T09:00:00Z\n",
      }

    expect read_file_bytes("db/2026-12-31.day") is none
  })
}

test "a batch that contradicts itself or the store is refused in every tier" with scenarios {
  // The hour and the day already range from 20 to 35.5, and 08:10 has 20.
  (contradiction, minute) = each(
    ("a,2027-01-01T08:20:00Z,21\na,2027-01-01T08:20:00Z,35\n", 20),
    ("a,2027-01-01T08:20:00Z,50\na,2027-01-01T08:10:00Z,45\n", 10),
  )
  with_tool(() => {
    _ = silo("add in")
    _ = silo(each(rollups))
    before = silo(details)
    expect run_command("db add", input: contradiction) == CommandResult {
      exit_code: 1,
      stderr: "silo: nothing was added: a has another temperature at 2027-01-01T08:{minute}:00Z\n",
    }

    expect silo(details) == before
  })
}

const empty_input = CommandResult {
  exit_code: 1,
  stderr: "silo: nothing was added: the input is empty\n",
}

test "an add that took its file's name for a fault code doesn't acknowledge" with scenarios {
  with_tool(() => {
    write_file("r.csv", "bin1/3m,2026-03-02T08:00:00Z,47\n")
    expect run_command("db add --fault r.csv") == empty_input
    expect not has_made_folder()
    expect silo("add", "\nsensor,time,temperature\n") == "added 0 readings, 0 already stored\n"
  })
}

// What input may have in it, and still be empty.
table Filler | text: Str {
  newline    | "\n"
  crlf       | "\r\n"
  space      | " "
  tab        | "\t"
  mark       | "\u{feff}"
}

test "an add is refused as empty unless it has a reading, a skipped line or a header" (
  fillers: [Filler],
  is_from_file: Bool,
) with scenarios {
  filler = fillers.map(each => "{each.text}").join("")
  (input, counts) = each(
    ("{filler}", ""),
    ("{filler}\n\"\"\n", ""),
    ("{filler}sensor,time,temperature\n", "0 readings, 0 already stored, 0 skipped"),
    ("{filler}a,2027-01-01T08:00:00Z,ERR\n", "0 readings, 0 already stored, 1 skipped"),
    ("a,2027-01-01T08:00:00Z,20\n{filler}\n", "1 reading, 0 already stored, 0 skipped"),
  )
  with_tool(() => {
    write_file("r.csv", input)
    outcome = if is_from_file {
      run_command("db add --fault ERR r.csv")
    } else {
      run_command("db add --fault ERR", input: input)
    }

    if counts == "" {
      expect outcome == empty_input and not has_made_folder()
    } else {
      expect outcome.exit_code == 0 and outcome.stdout == "added {counts}\n" and has_made_folder()
    }
  })
}
