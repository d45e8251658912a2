// Advises on each bin in turn.
import io
import ./decision { Readings, decide }
import ./farm { Farm }
import ./journal
import ./logger_files
import ./wording

pub data Folders { readings: Path, log: Path }

pub fn run(farm: Farm, folders: Folders) {
  io.make_folders(folders.log)
  air = logger_files.read_air(folders.readings)
  for bin in farm.bins {
    readings = Readings { cable: logger_files.read_cable(folders.readings, bin), air }
    decision = decide(farm, bin, readings, :off, Clock.now())
    journal.record(folders.log, decision, farm.thresholds)
    Console.print(wording.summary(decision, farm.thresholds))
  }
}
