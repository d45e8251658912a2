// The folder that the fan controller reads. It has a file for each bin, with one command in it.
//
// Those files are also the advisor's only record of which fans are running, so it can't disagree
// with the controller about that, even after a crash.
import io
import ./decision { Decision }
import ./fan { Command }
import ./farm { Bin }

// Returns none if the bin's file is missing or isn't a command, which a controller takes as off.
pub fn current(folder: Path, bin: Bin) -> Command? {
  contents = io.read(file(folder, bin)) catch io.Error { reason: :missing, .. } { return none }
  Command.parse((try contents.utf8()).trim())
}

// The controller sees either the old command or the new one, and never part of one.
pub fn write(folder: Path, decision: Decision) {
  claim before io.save(_, contents, _) { contents == "{decision.command}\n".bytes }

  io.save(file(folder, decision.bin), "{decision.command}\n")
}

fn file(folder: Path, bin: Bin) -> Path { "{folder}/{bin.name}.fan" }
