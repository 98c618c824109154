// A run of days, as `--from` and `--to` give it.
import cli
import time

// Both ends are included, and one that's none is open. The comments beside them are in `--help`.
pub data Period {
  from: time.Date?,  // the first day
  to: time.Date?,    // the last day
}

pub Period is cli.Cli { from as "--from DATE", to as "--to DATE" }

pub const all_days = Period { from: none, to: none }

pub fn Period.has(self, date: time.Date) -> Bool { (@from else date) <= date <= (@to else date) }

pub fn Period.is_in_order(self) -> Bool {
  if @from is some(first) and @to is some(last) { first <= last } else { true }
}
