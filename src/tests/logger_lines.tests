// Lines of a logger's export, for the tests of `--fault` and `--zone` to generate.

// A temperature cell as it's written, and the code that matches it.
pub table Cell | written: Str | code: Str {
  hot          | "48"         | "48"
  reset        | "85"         | "85"
  padded       | " 85\t"      | "85"
  longer       | "85.0"       | "85.0"
  quoted       | ` "-127" `   | "-127"
  word         | "ERR"        | "ERR"
  empty        | ""           | ""
}

pub data Line { is_deep: Bool, is_next_day: Bool, minute: u8, cell: Cell }

pub fn csv_of(lines: [Line]) -> Text {
  lines
    .map(line => {
      taken =
        "2027-01-0{if line.is_next_day { 2 } else { 1 }}T08:{(line.minute % 60).zero_pad(2)}:00Z"
      "{if line.is_deep { "b" } else { "a" }},{taken},{line.cell.written}\n"
    })
    .join("")
}
