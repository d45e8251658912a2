test "a margin that's exactly at a threshold switches nothing" {
  thresholds = Thresholds { on: 1.5, off: 1 }
  expect Switch.of(false, 1.5, thresholds) == :stays_off
  expect Switch.of(false, 1.51, thresholds) == :starts
  expect Switch.of(true, 1, thresholds) == :stays_on
  expect Switch.of(true, 0.99, thresholds) == :stops
}

test "a command to run ends by itself" {
  end = Moment.epoch() + 15m
  expect Command.on(end).runs_at(end) and not Command.on(end).runs_at(end + 1us)
  expect not Command.off.runs_at(end)
}

test "a command reads back exactly" (seconds: u32, micros: u32) {
  command = each(Command.off, Command.on(Moment.from_seconds(seconds) + Int(micros) * 1us))
  expect Command.parse("{command}") == command
}

expect Command.parse("on") is none and Command.parse("on until 2027-03-01T09:1") is none
