// Advises on each bin in turn.
import ./decision { Readings, decide }
import ./farm { Farm }
import ./logger_files
import ./wording

pub data Folders { readings: Path }

pub fn run(farm: Farm, folders: Folders) {
  air = logger_files.read_air(folders.readings)
  for bin in farm.bins {
    readings = Readings { cable: logger_files.read_cable(folders.readings, bin), air }
    decision = decide(farm, bin, readings, :off, Clock.now())
    Console.print(wording.summary(decision, farm.thresholds))
  }
}
