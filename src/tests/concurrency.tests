// Two commands that run at the same time.
import server/scenarios { check_concurrent, write_file }
import ./helpers { details, silo, with_tool }

table Concurrent | arguments: Str {
  add_late       | "db add late"
  add_overlap    | "db add overlap"
  rollup         | "db rollup --today 2027-04-02"
  query          | "db hot-spots --above 0 --by reading"
}

test "two commands at once act as if one ran after the other" with scenarios {
  first = each(Concurrent.all)
  second = each(Concurrent.all)
  with_tool(() => {
    _ = silo("add in")
    write_file("late", "a,2027-01-01T08:20:00Z,50\na,2027-01-02T08:20:00Z,51\n")
    write_file("overlap", "a,2027-01-01T08:20:00Z,50\nb,2027-01-02T08:20:00Z,52\n")
    check_concurrent(first.arguments, second.arguments, reads: ["db {details}"])
  })
}

test "warming sees all of an add that runs at the same time, or none of it" with scenarios {
  with_tool(() => {
    _ = silo("add in")

    // Each half of this batch alone would give another rise than the whole does.
    write_file("late", "a,2027-01-01T08:20:00Z,-60\na,2027-01-02T08:20:00Z,51\n")
    check_concurrent("db add late", "db warming --rise 0", reads: ["db {details}"])
  })
}
