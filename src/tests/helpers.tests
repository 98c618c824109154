// The tests in this folder run the real main on a simulated machine, and each file has one subject.
// This one has the helpers that several of them use.
import io
import time
import server/scenarios { CommandResult, checkpoint, move_clock, read_file_bytes, run_command }
import ../main as tool

// Running the tool

// The machine starts with `two_days` in the file "in", and its clock about a year after them.
pub fn with_tool(scene: fn()) {
  scenarios.run(tool.main, autostart: false, files: [("in", two_days)], () => {
    set_clock("2028-01-01T09:00:00Z")
    scene()
  })
}

pub fn set_clock(to: Str) {
  moment = time.parse(to) else panic("it's a time")
  move_clock(moment - Moment.from_ms(checkpoint().at))
}

// Runs a command that has to succeed on the store "db", and returns what it printed.
pub fn silo(command: Str, input: Str = "") -> Text {
  outcome = run_command("db {command}", input: input)
  expect outcome.exit_code == 0 and outcome.stderr == ""
  outcome.stdout
}

// Filling a store

pub const input_header = "sensor,time,temperature\n"

pub const two_days = """
  a,2027-01-01T08:10:00Z,20
  a,2027-01-01T08:40:00Z,35.5
  a,2027-01-01T09:00:00Z,21
  b,2027-01-01T09:00:00Z,30
  a,2027-01-02T00:00:00Z,-1.25

  """

// With these, the first of `two_days` stays raw, is folded into hours, or is folded into a day.
pub const rollups: List<Text> = [
  "rollup --today 2027-01-02",
  "rollup --today 2027-01-09",
  "rollup --today 2027-04-02",
]

pub const four_days: List<Text> = ["2027-01-01", "2027-01-02", "2027-01-03", "2027-01-04"]

pub fn add_four_days() {
  _ = silo("add", four_days.map(date => "a,{date}T08:00:00Z,40\n").join(""))
}

// Looking at a store

// Every reading is above absolute zero, so these print the whole store.
pub const totals = "hot-spots --above -273.15"
pub const details = "hot-spots --above -273.15 --by reading"

pub fn has_made_folder() -> Bool { io.exists("db") }

// Each of `four_days` has to have the same bytes in both stores, or be in neither.
pub fn expect_same_files(store: Str, other: Str) {
  for date in four_days {
    expect read_file_bytes("{store}/{date}.day") == read_file_bytes("{other}/{date}.day")
  }
}

// What the tool should print

pub const header = "sensor,span,start,count,sum,min,max,mean\n"

// The output of `history` or `hot-spots`.
pub fn table(rows: [Text]) -> Text { header + lines_of(rows) }

// The output of `warming`.
pub fn rise_table(rows: [Text]) -> Text {
  "sensor,date,mean,max,base_date,base_mean,rise\n" + lines_of(rows)
}

fn lines_of(rows: [Text]) -> Text { rows.map(row => "{row}\n").join("") }

pub const no_readings = CommandResult {
  exit_code: 3,
  stderr: "silo: \"db\" has no readings: there's no day's file in it\n",
}
