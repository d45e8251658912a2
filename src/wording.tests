import ./at_noon { damp_corn, decided, file_with, noon, north, running }
import ./fan { Command }
import ./found { Found }
import ./readings { Air, Cable, Probe }

fn cable_of(modified: Moment) -> Found<Cable> { file_with([damp_corn], modified) }

const dry_air = Air { temperature: 15, humidity: 60 }

test "a summary has the time, the bin, the command and the figures" {
  expect summary(decided(cable_of(noon), file_with(dry_air), :off), Thresholds {})
    == "2027-01-07T12:00:00Z north ON: the air would dry the grain, and the margin of 2.65 is above "
      + "1.50, so the fan starts (grain 16.00% at 15.0 C, equilibrium 13.35% at 15.0 C)"
}

fn reason_in(air: Air, previous: Command) -> Text {
  reason(decided(cable_of(noon), file_with(air), previous), Thresholds {})
}

test "a reason says what the air would do, and which threshold counts" {
  expect reason_in(Air { temperature: 10, humidity: 60 }, running)
    .starts_with("the air would dry and cool the grain, and the margin of 3.14 isn't below 1.00")
  expect reason_in(Air { temperature: 15, humidity: 75 }, running)
    .starts_with("the air would wet the grain, and the margin of -0.14 is below 1.00")
  expect reason_in(Air { temperature: 15, humidity: 70 }, :off)
    .starts_with("the air would dry the grain, and the margin of 0.86 isn't above 1.50")
}

// The grain is at 15 C, and has just the moisture that the air would leave it at.
fn reason_with_no_drying(air: Air, previous: Command) -> Text {
  probe = Probe {
    moisture: north.grain.equilibrium(air.temperature, air.humidity),
    temperature: 15,
  }

  reason(decided(file_with([probe]), file_with(air), previous), Thresholds {})
}

test "air that wouldn't dry the grain isn't said to" {
  expect reason_with_no_drying(Air { temperature: 10, humidity: 60 }, running)
    == "the air would cool the grain, and the margin of 1.00 isn't below 1.00, so the fan stays on "
      + "(grain 13.86% at 15.0 C, equilibrium 13.86% at 10.0 C)"
  expect reason_with_no_drying(dry_air, running)
    == "the air would neither dry nor cool the grain, and the margin of 0.00 is below 1.00, so the "
      + "fan stops (grain 13.35% at 15.0 C, equilibrium 13.35% at 15.0 C)"
  expect reason_with_no_drying(dry_air, :off)
    .contains("0.00 isn't above 1.50, so the fan stays off")
}

fn reason_for(cable: Found<Cable>, previous: Command) -> Text {
  reason(decided(cable, file_with(dry_air), previous), Thresholds {})
}

test "a reason says what's wrong with a file" {
  expect reason_for(cable_of(noon - 1h), :off)
    == "the probe file is stale (last written 2027-01-07T11:00:00Z)"
  expect reason_for(cable_of(noon + 1h), :off)
    == "the probe file is dated in the future (2027-01-07T13:00:00Z)"
  expect reason_for(file_with([damp_corn], earliest: noon - 1h), :off)
    == "the probe file was dated in the future (2027-01-07T12:00:00Z)"
  expect reason_for(:unreadable("torn"), :off) == "the probe file can't be used: torn"
  expect reason_for(:unreadable("torn"), running)
    == "the probe file can't be used: torn. Unless it's mended, the fan stops at 2027-01-07T12:01:00Z"
}

test "a summary says ON just when the command does, and names the weather file if it's at fault" {
  (air, previous, expected) = each(
    (file_with(dry_air, noon - 1h), running, "OFF: the weather file is stale"),
    (file_with(dry_air, noon + 1h), running, "OFF: the weather file is dated in the future"),
    (Found<Air>.unreadable("torn"), Command.off, "OFF: the weather file can't be used: torn"),
    (Found<Air>.unreadable("torn"), running, "ON: the weather file can't be used: torn"),
  )
  decision = decided(cable_of(noon), air, previous)
  expect summary(decision, Thresholds {}).starts_with("2027-01-07T12:00:00Z north {expected}")
}
