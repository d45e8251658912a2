// Advises on each bin in turn.
import logging
import ./commands
import ./decision { Found, Readings, decide }
import ./farm { Bin, Farm }
import ./journal
import ./logger_files
import ./readings { Air }
import ./wording

pub data Folders { readings: Path, commands: Path, log: Path }

pub type Advisor { farm: Farm, folders: Folders }

pub fn Advisor.new(take farm: Farm, take folders: Folders) -> Advisor { Advisor { farm, folders } }

// A bin that fails keeps its last command, which ends by itself.
pub fn Advisor.advise_all(edit self) {
  air = logger_files.read_air(@folders.readings)
  for bin in copy @farm.bins {
    @advise(bin, air) catch e {
      logging.error("the fan's command wasn't updated", [("bin", "{bin.name}"), ("cause", "{e}")])
    }
  }
}

fn Advisor.advise(edit self, bin: Bin, air: Found<Air>) {
  readings = Readings { cable: logger_files.read_cable(@folders.readings, bin), air }
  previous = commands.current(@folders.commands, bin)
  decision = decide(@farm, bin, readings, previous else :off, Clock.now())

  journal.record(@folders.log, decision, @farm.thresholds)
  commands.write(@folders.commands, decision)
  Console.print(wording.summary(decision, @farm.thresholds))
}
