test "the files are read when one is finished, or when changes may have been missed" {
  (kind, name, expected) = each(
    (unix.ChangeKind.closed_after_write, "north.csv", true),
    (unix.ChangeKind.moved_here, "weather.csv", true),
    (unix.ChangeKind.events_lost, "", true),
    (unix.ChangeKind.watch_ended, "", true),
    (unix.ChangeKind.created, "north.csv", false),
    (unix.ChangeKind.written, "north.csv", false),
    (unix.ChangeKind.moved_here, "north.fan", false),
  )
  expect is_refresh(unix.Change { id: 0, kind, name: name.bytes }) == expected
}
