// aeration --farm FILE --readings FOLDER --commands FOLDER --log FOLDER
//
// It runs until a signal ends it. That needs no cleanup, since each command to run ends by itself.
import cli
import io
import settings
import ./advisor { Folders }
import ./commands
import ./decision
import ./farm { Farm }
import ./folder_lock { FolderLock, InUse }
import ./journal { Journal }
import ./logger_files { LoggerFiles }
import ./runs { Runs }
import ./sightings { Sightings }
import ./stages { Stages }

// A command is written only once its decision, which holds the readings, has been logged.
claim before commands.write(_, commanded) {
  last Journal.record(_, logged, _) returned _ and logged == commanded
}

// It comes from the latest decision.
claim before commands.write(_, commanded) {
  last decision.decide returned made and made == commanded
}

// It isn't written if the latest try to lock the commands folder has failed.
claim before commands.write(_, _) { last FolderLock.hold returned _ }

// A decision goes by what was last read from that bin's own files, the weather's and the clock.
claim before decision.decide(_, bin, readings, _, _) {
  last LoggerFiles.read_cable(_, probed) returned cable
    and probed == bin
    and readings.cable == cable
}

claim before decision.decide(_, bin, _, previous, _) {
  last commands.current(_, asked) returned held and asked == bin and previous == (held else :off)
}

claim before decision.decide(_, _, readings, _, _) {
  last LoggerFiles.read_air returned air and readings.air == air
}

claim before decision.decide(_, _, _, _, now) { last Clock.now returned told and now == told }

// It goes on from that bin's own stage.
claim before decision.decide(_, bin, _, _, _, stage) {
  last Stages.current(_, asked) returned known and asked == bin and stage == known
}

// It goes on from that bin's own run, whose count is begun by a logged start and nothing else.
claim before decision.decide(_, bin, _, _, _, _, so_far) {
  last Runs.current(_, asked, _) returned known and asked == bin and so_far == known
}

claim before Runs.begin(_, starting, _) {
  last Journal.record(_, logged, _) returned _
    and logged == starting
    and starting.reason is :judged(_, :starts)
}

// A stage changes only once its decision has been logged, and before its command is written.
claim before Stages.change(_, changed) {
  last Journal.record(_, logged, _) returned _ and logged == changed
}

claim before commands.write(_, commanded) {
  (last Stages.current returned known and known == commanded.stage)
    or (last Stages.change(_, changed) returned _ and changed == commanded)
}

claim before Stages.record(_, _) { last FolderLock.hold returned _ }

// Nothing else writes a file.
claim never uses files except [
  files.read,
  Journal.record,
  commands.write,
  Sightings.keep_refusal_saved,
  Stages.record,
  io.make_folders,
  FolderLock.hold,
]

// Decides when to run each grain bin's aeration fans.
data Options {
  farm: cli.File,      // the JSON file that lists the bins
  readings: cli.File,  // where the loggers write their files
  commands: cli.File,  // where to write commands for the fan controller
  log: cli.File,       // where to log the decisions, in a file for each day
}

Options is cli.Cli {
  farm as "--farm FILE"
  readings as "--readings FOLDER"
  commands as "--commands FOLDER"
  log as "--log FOLDER"
}

fn run(take farm: Farm, take folders: Folders) -> u8 {
  io.make_folders(folders.log)
  advisor.run(farm, folders) catch InUse(_) {
    return io.report(1, "aeration: another advisor is using {folders.commands.display()}")
  }

  0
}

fn main() -> u8 {
  options = cli.read<Options>("aeration") catch e { return cli.report(e) }
  farm = settings.json_file<Farm>(options.farm.path()) catch e {
    return io.report(2, "aeration: {e}")
  }

  folders = Folders {
    readings: options.readings.path(),
    commands: options.commands.path(),
    log: options.log.path(),
  }

  run(farm, folders) catch e { io.report(1, "aeration: {e}") }
}
