// The farmer's settings, which are read from a JSON file.
import json { Json }
import ./grain { Grain }
import ./margin { Thresholds }
import ./plan { Plan }

pub data Farm is Json {
  bins: Bins,
  thresholds: Thresholds = Thresholds {},
  weather_fresh_minutes: Minutes = 15,
}

pub data Bin {
  name: BinName,
  grain: Grain,
  probes: ProbeCount,
  fresh_minutes: Minutes = 15,
  plan: Plan? = none,
  min_run_minutes: MinRunMinutes = 0,
}

pub Bin is Json { null_is_none = false }

pub type Bins = List<Bin>
  where are_named_apart(it), "has to list at least one bin, and no name twice"

// A bin's name is also that of its files, which share a folder with the weather's.
pub type BinName = Text
  where is_bin_name(it), "has to be made of a-z, 0-9, - and _, and can't be weather"

pub type ProbeCount = Int where it >= 1
pub type Minutes = Int where it >= 1
pub type MinRunMinutes = Int where 0 <= it <= 120

pub const weather_file = "weather.csv"
pub fn Bin.probe_file(self) -> Text { "{@name}.csv" }

fn is_bin_name(name: Str) -> Bool {
  name != "" and name != "weather" and name.bytes.all(c => c is 'a'..='z' | '0'..='9' | '-' | '_')
}

fn are_named_apart(bins: [Bin]) -> Bool {
  not bins.is_empty() and Set.of(bins.map(bin => bin.name)).size == bins.size
}
