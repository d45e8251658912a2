// Remembers the stage of each bin that has a plan.
//
// It's also recorded, so that a restart can't forget it. The record goes in the commands folder,
// since that's this advisor's alone, and nobody clears it out.
import io
import logging
import ./decision { Decision }
import ./farm { Bin }
import ./plan { Stage }
import ./small_files

// Both go by the bin's name. `unsaved` has the bins whose last save failed, since such a record may
// look right and still not outlast a power cut.
pub type Stages { folder: Path, known: Map<Text, Stage>, unsaved: Set<Text> }

// This is far more than a record takes.
const max_record_bytes = 1024

pub fn Stages.new(take folder: Path) -> Stages { Stages { folder, known: Map(), unsaved: Set() } }

// Returns the bin's stage, and puts its record right if that's lost or an earlier save failed.
pub fn Stages.current_and_repaired(edit self, bin: Bin) -> Stage? {
  stage = @current(bin)
  @record(bin)
  stage
}

// Returns none for a bin without a plan, or while its record can't be read.
fn Stages.current(edit self, bin: Bin) -> Stage? {
  if bin.plan is none { return none }
  if @known.get(bin.name) is some(stage) { return stage }

  stage = @recorded(bin) catch e {
    logging.error("the bin's stage couldn't be read", [("bin", "{bin.name}"), ("cause", "{e}")])
    return none
  }

  @known[bin.name] = stage
  stage
}

// The decision has to have been logged.
pub fn Stages.change(edit self, decision: Decision) {
  if decision.stage is some(stage) { @known[decision.bin.name] = stage }
  @record(decision.bin)
}

// It goes by what's on the disk, so it makes up for a folder that was removed. A failure is only
// reported, so that it can't hold up the fan's command.
fn Stages.record(edit self, bin: Bin) {
  claim before io.save(path, contents, _) {
    path == (old self).file(bin)
      and (old @known).get(bin.name) is some(stage)
      and contents == "{stage.name}\n".bytes
  }

  claim never uses files except [files.read, io.save]

  stage = @known.get(bin.name) else return
  is_recorded = (@recorded(bin) == stage) catch _ { false }
  if is_recorded and not @unsaved.has(bin.name) { return }

  io.save(@file(bin), "{stage.name}\n") catch e {
    logging.error("the bin's stage wasn't recorded", [("bin", "{bin.name}"), ("cause", "{e}")])
    @unsaved.add(bin.name)
    return
  }

  @unsaved.swap_remove(bin.name)
}

// A record that's missing or damaged means drying. One that can't be read may say either, so that
// fails.
fn Stages.recorded(self, bin: Bin) -> Stage {
  text = small_files.read_if_regular(@file(bin), max_record_bytes) else return :drying
  Stage.from_name(text.trim()) else :drying
}

fn Stages.file(self, bin: Bin) -> Path { "{@folder}/.{bin.name}.stage" }
