// Runs the advisor on the simulated machine, and reads back what it did. The machine's clock starts
// at 09:00 on 2027-03-01.
import io
import time
import server/scenarios { HostProcess, main_host, power_loss, read_file, start_command, wait }

pub const arguments = "--farm farm.json --readings readings --commands commands --log log"

// Returns once the advisor has had time to decide on every bin.
pub fn start_advisor(readings: Str = "readings") -> HostProcess {
  process = start_command(arguments.replace("--readings readings", "--readings {readings}"))
  wait(1s)
  process
}

pub fn kill_advisor(process: HostProcess, is_power_cut: Bool = false) {
  if is_power_cut { power_loss() } else { process.signal(:kill) }
  _ = process.wait_for_exit(1s)
}

pub fn restart_advisor(process: HostProcess, is_power_cut: Bool = false) -> HostProcess {
  kill_advisor(process, is_power_cut)
  start_advisor()
}

pub fn command(bin: Str) -> Text { read_file("commands/{bin}.fan") else "none" }
pub fn is_on(bin: Str) -> Bool { command(bin).starts_with("on until ") }

// When the controller would stop the north fan, or none if it isn't running.
pub fn run_end() -> Moment? {
  end = try time.parse(try command("north").trim().strip_prefix("on until "))
  if end < Clock.now() { none } else { end }
}

pub fn log_lines() -> List<Text> {
  (read_file("log/2027-03-01.jsonl") else "").lines().map(line => Text(line))
}

pub fn last_logged() -> Text { log_lines().last() else panic("it was decided") }

// The latest line that was shown for north, without its time and its name.
pub fn last_shown(process: HostProcess) -> Text {
  shown = process.stdout()
  shown.lines().filter_map(line => line.cut_text(" north ").1).last() else panic("it was decided")
}

// The latest line as far as its reason, such as "OFF (storing)".
pub fn last_heading(process: HostProcess) -> Text { last_shown(process).cut(':').0 }

// Parts of lines that several subjects look for.
pub const would_dry = "the air would dry the grain, and the margin of"
pub const too_cold = "the air is too cold, so the fan"
pub const mend_it = "Unless it's mended"

// The first line of a scene that has the default setup.
pub const starts_on_60 = "ON: {would_dry} 3.10 is above 1.50, so the fan starts "
  + "(grain 16.00% at 20.0 C, equilibrium 12.90% at 20.0 C)"

pub fn expect_unbroken_run(process: HostProcess) {
  expect run_end() is not none and not process.stdout().contains("north OFF")
}

pub const nine = Moment.from_seconds(1_803_891_600)

// These times are counted from 09:00:00, plus a little, as the advisor takes some milliseconds to
// start. src/decision.tests tries the end of a minimum to the microsecond.
pub fn wait_until(time: Duration) { wait(nine + 50ms + time - Clock.now()) }

pub table Pause | length: Duration {
  brief         | 20s
  short         | 70s
  long          | 8m
}

pub type Tenths = Int where 1 <= it <= 40

// Time passes in steps of 7 s, so that no event falls just as a minimum run ends.
pub type Steps = Int where 1 <= it <= 12

// This moves a change about among the times at which the advisor would look anyway.
pub type Offset = Int where 0 <= it < 350
pub fn wait_offset(offset: Offset) { wait(offset * 100ms) }

pub fn change_disk(change: fn() fails io.Error) {
  main_host().run_function(() => change() catch e { panic("the disk wasn't changed: {e}") })
}

// Returns once the advisor has had time to notice.
pub fn lose_commands_folder(is_replaced: Bool = false) {
  change_disk(() => {
    io.remove_tree("commands")
    if is_replaced { io.make_folders("commands") }
  })

  wait(31s)
}

// Holds the lock that a backup, or another advisor, would take on the day's log.
pub fn with_log_locked(scene: fn()) {
  change_disk(() => {
    _lock = io.lock("log/2027-03-01.jsonl")
    scene()
  })
}
