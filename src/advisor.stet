// Advises on each bin in turn, whenever the readings may have changed.
import io
import logging
import serving
import tasks
import ./commands
import ./decision { Decision, Readings, decide }
import ./fan { Command, Run }
import ./farm { Bin, Farm }
import ./folder_lock { FolderLock }
import ./journal { Journal }
import ./logger_files { LoggerFiles }
import ./plan { Stage }
import ./refreshes { Refreshes, Round }
import ./runs { Runs }
import ./sightings { Sightings }
import ./stages { Stages }
import ./wording

pub data Folders { readings: Path, commands: Path, log: Path }

// `latest` has the last decision that was carried out for each bin, by the bin's name.
type Advisor {
  farm: Farm,
  folders: Folders,
  logger_files: LoggerFiles,
  journal: Journal,
  stages: Stages,
  commands_lock: FolderLock,
  runs: Runs = Runs(),
  latest: Map<Text, Decision> = Map(),
}

fn Advisor.new(take farm: Farm, take folders: Folders) -> Advisor {
  Advisor {
    farm,
    folders,
    logger_files: LoggerFiles(folders.readings, Sightings(folders.commands)),
    journal: Journal(folders.log),
    stages: Stages(folders.commands),
    commands_lock: FolderLock(folders.commands),
  }
}

pub fn run(take farm: Farm, take folders: Folders) {
  // No file that it reads whole can take more than 1 MB of memory.
  claim before io.read(_, max_bytes) { max_bytes <= 1 << 20 }
  claim before io.File.read_all(_, max_bytes) { max_bytes <= 1 << 20 }

  // The fans come first: output that nobody reads is dropped, and doesn't stop the program.
  _serving = serving.begin()

  var advisor = Advisor(farm, folders)
  advisor.commands_lock.hold()
  var refreshes = Refreshes.watch(folders.readings)
  while not tasks.is_canceled() {
    round = advisor.advise_all()
    refreshes.wait(round)
  }
}

// A bin that fails keeps its last command, which ends by itself.
fn Advisor.advise_all(edit self) -> Round {
  var was_held_up = false
  for bin in copy @farm.bins {
    @advise(bin) catch io.Error(e) {
      if e.reason is :busy { was_held_up = true }
      logging.error("the fan's command wasn't updated", [("bin", "{bin.name}"), ("cause", "{e}")])
    }
  }

  Round { reads: @logger_files.take_reads(), was_held_up }
}

fn Advisor.advise(edit self, bin: Bin) {
  // Unless this fails, the bin is left with the command that was decided, so no "off" is skipped.
  claim if succeeds {
    last decide returned made
      and (commands.write returned _
        or (last commands.current returned some(held) and "{held}" == "{made.command}"))
  }

  @commands_lock.hold()
  state = @state_of(bin)
  previous = state.command else :off
  decision = decide(@farm, bin, state.readings, previous, Clock.now(), state.stage, state.run)
  if @is_carried_out(decision, state) { return }

  @carry_out(decision, state)
  Console.print(wording.summary(decision, @farm.thresholds))
  @latest[bin.name] = decision
}

// How a bin stands just before it's decided. `command` is none if its file is missing or damaged.
// `run` is as of `monotonic_now`.
data BinState {
  stage: Stage?,
  readings: Readings,
  command: Command?,
  monotonic_now: MonotonicTime,
  run: Run?,
}

fn Advisor.state_of(edit self, bin: Bin) -> BinState {
  stage = @stages.current_and_repaired(bin)

  // The weather is read for each bin, since the ones before it may have waited for the disk.
  readings = Readings {
    cable: @logger_files.read_cable(bin),
    air: @logger_files.read_air(@farm.weather_fresh_minutes),
  }

  command = commands.current(@folders.commands, bin)
  monotonic_now = Clock.monotonic()
  BinState { stage, readings, command, monotonic_now, run: @runs.current(bin, monotonic_now) }
}

// The order of these steps matters, and src/main.stet has claims on it.
fn Advisor.carry_out(edit self, decision: Decision, state: BinState) {
  // Nothing changes until its readings have been logged.
  @journal.record(decision, @farm.thresholds)

  // The stage is next, or a crash could leave a fan stopped by a stage that's then forgotten.
  if decision.stage != state.stage { @stages.change(decision) }

  // A write that fails may or may not have taken effect, so the count spans both writes.
  if decision.reason is :judged(_, :starts) { @runs.begin(decision, state.monotonic_now) }
  tasks.limit_waits(
    time_to_write(decision, state.command),
    () => commands.write(@folders.commands, decision),
  )
  if decision.command is :off { @runs.end(decision.bin) }
}

// A run has to be renewed before it ends. Any later, the command would start a fan that has
// stopped, on a margin that may only be enough to keep one going.
fn time_to_write(decision: Decision, previous: Command?) -> Duration {
  if decision.reason is :judged(_, :stays_on) | :kept_on(_, _) and previous is some(:on(end)) {
    end - Clock.now()
  } else {
    forever
  }
}

// Without this, every bin would be logged again whenever any file changed.
fn Advisor.is_carried_out(self, decision: Decision, state: BinState) -> Bool {
  // The texts are compared, since a very distant end doesn't read back exactly.
  is_written = state.command is some(command) and "{command}" == "{decision.command}"
  is_written and @is_same_as_latest(decision)
}

fn Advisor.is_same_as_latest(self, decision: Decision) -> Bool {
  latest = @latest.get(decision.bin.name) else return false

  // On the same readings, a fan that "starts" goes on to "stay on", which is no news.
  is_same_reason = latest.reason == decision.reason
    or (latest.reason.rests_on_good_readings() and decision.reason.rests_on_good_readings())
  latest.readings.are_same_as(decision.readings)
    and latest.stage == decision.stage
    and latest.command == decision.command
    and is_same_reason
}
