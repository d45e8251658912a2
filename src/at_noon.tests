// The moment, the bin and the readings that tests of a single decision begin with.
import ./decision { Decision, Readings, decide }
import ./fan { Command }
import ./farm { Bin, Farm }
import ./found { Found, Seen }
import ./readings { Air, Cable, Probe }

pub const noon = Moment.from_seconds(1_799_323_200)
pub const north = Bin { name: "north", grain: :corn, probes: 1 }
pub const running = Command.on(noon + 5m)

// In air at 15 C, its margin is 2.65 at 60% humidity, 1.24 at 68% and 0.86 at 70%.
pub const damp_corn = Probe { moisture: 16, temperature: 15 }

// A file that has these readings and this date, and was first seen at `earliest`.
pub fn file_with<T: Owned>(
  take value: T,
  modified: Moment = noon,
  earliest: Moment = noon,
) -> Found<T> {
  :parsed(value, modified, Seen { earliest })
}

// The decision is for the farm's first bin.
pub fn decided(
  cable: Found<Cable>,
  air: Found<Air>,
  previous: Command = :off,
  now: Moment = noon,
  farm: Farm = Farm { bins: [north] },
) -> Decision {
  decide(farm, farm.bins[0], Readings { cable, air }, previous, now)
}
