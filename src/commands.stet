// The folder that the fan controller reads. It has a file for each bin, with one command in it.
//
// Those files are also the advisor's only record of which fans are running, so it can't disagree
// with the controller about that, even after a crash.
import io
import ./decision { Decision }
import ./fan { Command, says_on_until }
import ./farm { Bin }
import ./small_files

// A larger file is damaged, whatever it begins with.
const max_file_bytes = 1 << 20

// Returns none if the bin's file is missing or isn't a command, which a controller takes as off.
pub fn current(folder: Path, bin: Bin) -> Command? {
  // A fan only counts as running if its own file says so.
  claim if succeeds and result is some(:on(until)) {
    any io.read(path, _) returned contents {
      path == file(folder, bin)
        and contents.utf8() is some(text)
        and says_on_until(text.trim(), until)
    }
  }

  // Whatever command the file has is the one that's returned.
  claim if succeeds {
    every io.read(_, _) returned contents {
      if contents.utf8() is some(text) { result == Command.parse(text.trim()) }
    }
  }

  // A file that can't be read says nothing about the fan, so it isn't taken for a missing one.
  claim if succeeds {
    io.read returned _ or io.read failed io.Error { reason: :missing | :too_large, .. }
  }

  // Only a file that's over 1 MB is too large.
  claim before io.read(_, max_bytes) { max_bytes == 1 << 20 }

  text = try small_files.read(file(folder, bin), max_file_bytes)
  Command.parse(text.trim())
}

// The controller sees either the old command or the new one, and never part of one.
pub fn write(folder: Path, decision: Decision) {
  claim before io.save(path, contents, _) {
    path == file(folder, decision.bin) and contents == "{decision.command}\n".bytes
  }

  claim if succeeds { io.save returned _ }
  claim never uses files except [io.save]

  io.save(file(folder, decision.bin), "{decision.command}\n")
}

fn file(folder: Path, bin: Bin) -> Path { "{folder}/{bin.name}.fan" }
