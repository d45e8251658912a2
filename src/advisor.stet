// Advises on each bin in turn, whenever the readings may have changed.
import io
import logging
import serving
import tasks
import ./commands
import ./decision { Decision, Readings, decide }
import ./fan { Command }
import ./farm { Bin, Farm }
import ./folder_lock { FolderLock }
import ./journal { Journal }
import ./logger_files { LoggerFiles }
import ./refreshes { Refreshes, Round }
import ./runs { Runs }
import ./sightings { Sightings }
import ./stages { Stages }
import ./wording

pub data Folders { readings: Path, commands: Path, log: Path }

// `latest` has the last decision that was carried out for each bin, by the bin's name.
type Advisor {
  farm: Farm,
  folders: Folders,
  logger_files: LoggerFiles,
  journal: Journal,
  stages: Stages,
  commands_lock: FolderLock,
  runs: Runs = Runs(),
  latest: Map<Text, Decision> = Map(),
}

fn Advisor.new(take farm: Farm, take folders: Folders) -> Advisor {
  Advisor {
    farm,
    folders,
    logger_files: LoggerFiles(folders.readings, Sightings(folders.commands)),
    journal: Journal(folders.log),
    stages: Stages(folders.commands),
    commands_lock: FolderLock(folders.commands),
  }
}

pub fn run(take farm: Farm, take folders: Folders) {
  // No file that it reads whole can take more than 1 MB of memory.
  claim before io.read(_, max_bytes) { max_bytes <= 1 << 20 }
  claim before io.File.read_all(_, max_bytes) { max_bytes <= 1 << 20 }

  // The fans come first: output that nobody reads is dropped, and doesn't stop the program.
  _serving = serving.begin()

  var advisor = Advisor(farm, folders)
  advisor.commands_lock.hold()
  var refreshes = Refreshes.watch(folders.readings)
  while not tasks.is_canceled() {
    round = advisor.advise_all()
    refreshes.wait(round)
  }
}

// A bin that fails keeps its last command, which ends by itself.
fn Advisor.advise_all(edit self) -> Round {
  var was_held_up = false
  for bin in copy @farm.bins {
    @advise(bin) catch io.Error(e) {
      if e.reason is :busy { was_held_up = true }
      logging.error("the fan's command wasn't updated", [("bin", "{bin.name}"), ("cause", "{e}")])
    }
  }

  Round { reads: @logger_files.take_reads(), was_held_up }
}

fn Advisor.advise(edit self, bin: Bin) {
  // Unless this fails, the bin is left with the command that was decided, so no "off" is skipped.
  claim if succeeds {
    last decide returned made
      and (commands.write returned _
        or (last commands.current returned some(held) and "{held}" == "{made.command}"))
  }

  @commands_lock.hold()
  stage = @stages.current(bin)
  @stages.record(bin)  // An earlier try may have failed.

  // The weather is read for each bin, since the ones before it may have waited for the disk.
  readings = Readings {
    cable: @logger_files.read_cable(bin),
    air: @logger_files.read_air(@farm.weather_fresh_minutes),
  }

  previous = commands.current(@folders.commands, bin)
  monotonic_now = Clock.monotonic()
  run_so_far = @runs.current(bin, monotonic_now)
  decision = decide(@farm, bin, readings, previous else :off, Clock.now(), stage, run_so_far)

  // The texts are compared, since a very distant end doesn't read back exactly.
  is_written = previous is some(command) and "{command}" == "{decision.command}"
  if is_written and @has_carried_out(decision) { return }

  @journal.record(decision, @farm.thresholds)

  // The stage goes first, or a crash could leave a fan stopped by a stage that's then forgotten.
  if decision.stage != stage { @stages.change(decision) }

  // A write that fails may or may not have taken effect, so the count spans both writes.
  if decision.reason is :judged(_, :starts) { @runs.begin(decision, monotonic_now) }
  tasks.limit_waits(
    time_to_write(decision, previous),
    () => commands.write(@folders.commands, decision),
  )
  if decision.command is :off { @runs.end(bin) }

  Console.print(wording.summary(decision, @farm.thresholds))
  @latest[bin.name] = decision
}

// A run has to be renewed before it ends. Any later, the command would start a fan that has
// stopped, on a margin that may only be enough to keep one going.
fn time_to_write(decision: Decision, previous: Command?) -> Duration {
  if decision.reason is :judged(_, :stays_on) | :kept_on(_, _) and previous is some(:on(end)) {
    end - Clock.now()
  } else {
    forever
  }
}

// Without this, every bin would be logged again whenever any file changed.
fn Advisor.has_carried_out(self, decision: Decision) -> Bool {
  latest = @latest.get(decision.bin.name) else return false

  // On the same readings, a fan that "starts" goes on to "stay on", which is no news.
  is_same_reason = latest.reason == decision.reason
    or (latest.reason.rests_on_good_readings() and decision.reason.rests_on_good_readings())
  latest.readings.are_same_as(decision.readings)
    and latest.stage == decision.stage
    and latest.command == decision.command
    and is_same_reason
}
