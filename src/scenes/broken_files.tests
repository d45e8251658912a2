// A file that's missing or doesn't parse starts no fan, and leaves a running one a minute.
import sim
import server/scenarios { consistently, set_disk_fault, wait, write_file }
import /src/fan { Command }
import /src/main { on_the_farm }
import ./support/loggers { Breakage, break_file, humidity_at, point_link, refresh }
import ./support/machine {
  Offset, command, is_on, last_shown, log_lines, mend_it, nine, run_end, start_advisor,
  starts_on_60, wait_offset, wait_until,
}
import ./support/setups {
  Setup, air_at, bin_entry, marginal_air, north_probes, probes, torn_probes, two_bins, usual_probes,
}

test "a probe file that doesn't parse affects only its own bin" with scenarios {
  on_the_farm(two_bins, () => {
    refresh("south", "moisture_pct,temp_c\nERR,15\n")
    shown = start_advisor().stdout()
    expect shown.contains("north ON")
    expect shown.contains("south OFF: the probe file can't be used: line 2: moisture_pct isn't")
  })
}

test "a probe file that ends between two rows starts no fan" with scenarios {
  on_the_farm(two_bins, () => {
    refresh("north", probes([15.5], at: [15]))
    expect start_advisor()
      .stdout()
      .contains("north OFF: the probe file can't be used: it has 1 row")
  })
}

test "a probe file may have a byte-order mark, CR LF and quotes" with scenarios {
  contents = "\u{feff}moisture_pct,temp_c\r\n\"16\",\"20\"\r\n16,20\r\n"
  on_the_farm(Setup { north: contents }, () => {
    expect last_shown(start_advisor()) == starts_on_60 and is_on("north")
  })
}

fn expect_probes_unusable(why: Str) {
  shown = last_shown(start_advisor())
  expect shown.starts_with("OFF: the probe file can't be used: ") and shown.contains(why)
  expect command("north") == "off\n"
}

test "a probe file may have 1 MB, and not a byte more" with scenarios {
  size = each(1 << 20, (1 << 20) + 1)
  on_the_farm(() => {
    refresh("north", "moisture_pct,temp_c,note\n16,20,\n16,20,".pad_end(size - 1, 'x') + "\n")
    if size == 1 << 20 {
      expect last_shown(start_advisor()) == starts_on_60 and is_on("north")
    } else {
      expect_probes_unusable("it's too large")
    }
  })
}

test "no two columns may have the same name, even if they aren't used" with scenarios {
  on_the_farm(Setup { north: "moisture_pct,temp_c,note,note\n16,20,a,b\n16,20,a,b\n" }, () => {
    expect_probes_unusable("two columns have the same name")
  })
}

test "a link that leads out of the readings folder can't be used" with scenarios {
  on_the_farm(() => {
    write_file("outside.csv", usual_probes)
    point_link("readings/north.csv", "../outside.csv")
    expect_probes_unusable("access is denied")
  })
}

test "if both files are broken, the probe file is the reason" with scenarios {
  on_the_farm(Setup { north: probes([], at: []), weather: air_at(20, 60).trim_end() }, () => {
    expect_probes_unusable("can't be used: it has 0 rows of readings, not 2")
  })
}

test "a half-written file doesn't cycle a fan, but one that stays broken stops it" with scenarios {
  on_the_farm(two_bins, () => {
    _ = start_advisor()
    refresh("weather", marginal_air)
    refresh("north", torn_probes)
    wait(50s)
    refresh("north", north_probes)
    expect consistently(2m, () => is_on("north"))

    refresh("north", torn_probes)
    wait(90s)
    expect command("north") == "off\n"
  })
}

test "a dead humidity sensor starts no fan, and stops a running one in a minute" with scenarios {
  sim.set_max_delay(0ms)
  dead = each("0", "0.98", "1.0", "1.99")
  on_the_farm(() => {
    write_file("readings/weather.csv", air_at(20, 100))
    process = start_advisor()
    refresh("weather", "temp_c,humidity_pct\n20,{dead}\n")
    expect command("north") == "off\n"
    expect last_shown(process).starts_with("OFF: the weather file can't be used")

    humidity_at(10s, 2)
    expect last_shown(process).contains("the margin of 14.12 is above 1.50, so the fan starts")
    humidity_at(20s, 0)
    expect last_shown(process).ends_with("{mend_it}, the fan stops at 2027-03-01T09:01:20Z")
    wait_until(81s)
    expect run_end() is none
  })
}

test "files that haven't changed add no lines or log entries, good or bad" with scenarios {
  sim.set_max_delay(0ms)
  breakage = each(Breakage.torn(:left_open), Breakage.removed, Breakage.folder_away)
  on_the_farm(Setup { bins: [bin_entry("north"), bin_entry("south")] }, () => {
    process = start_advisor()
    break_file(breakage, "north", () => {
      wait(2m)
      before = (process.stdout(), process.stderr(), log_lines())
      wait(5m)
      expect (process.stdout(), process.stderr(), log_lines()) == before
    })
  })
}

test "a fan stops within 65 s of a file going missing or being left half written" with scenarios {
  sim.set_max_delay(0ms)
  (breakage, name) = each(
    (Breakage.removed, "north"),
    (Breakage.renamed_away, "weather"),
    (Breakage.torn(:left_open), "north"),
  )
  on_the_farm(() => {
    process = start_advisor()
    break_file(breakage, name, () => {
      wait_until(6s)
      expect last_shown(process).contains(mend_it)
      expect run_end() is some(end) and end <= nine + 66s
    })
  })
}

type BinNumber = Int where 0 <= it < 12

// With no bin's number, it's the weather's file that breaks. Each sync takes as long as it would on
// a spinning disk.
test "however a file breaks among a dozen bins, it's found in 5 s and its fans have a minute" (
  broken: BinNumber?,
  breakage: Breakage,
  offset: Offset,
) with scenarios {
  sim.set_max_delay(0ms)
  names = List.filled_by(12, number => "bin-{number}")
  on_the_farm(Setup { bins: names.map(name => bin_entry(name)) }, () => {
    for name in names { write_file("readings/{name}.csv", usual_probes) }
    process = start_advisor()
    set_disk_fault(:slow(30ms), optional: true)
    wait_offset(offset)
    broken_at = Clock.now()
    break_file(breakage, if broken is some(number) { names[number] } else { "weather" }, () => {
      wait(broken_at + 5s - Clock.now())
      shown = process.stdout()
      for number, name in names {
        is_affected = broken is none or broken == number or breakage is :folder_away
        latest = shown.lines().last_where(line => line.contains(" {name} ")) else panic("no line")
        expect latest.contains(" ON: ") and latest.contains(mend_it) == is_affected
        if is_affected {
          some(:on(end)) = Command.parse(command(name).trim()) else panic("it has a minute")
          expect broken_at + 1m <= end <= broken_at + 65s
        }
      }
    })
  })
}
