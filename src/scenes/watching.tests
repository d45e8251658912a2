// The readings folder is watched, wherever it has gone.
import file_details
import io
import sim
import system
import server/scenarios { wait, write_file }
import /src/main { on_the_farm }
import ./support/loggers { point_link, refresh }
import ./support/machine { change_disk, command, is_on, start_advisor }
import ./support/setups { damp_air, dry_air, north_probes, two_bins }

// An advisor that only looked every second could pass one check after this long, but not two.
const at_once = 300ms

fn expect_refreshes_are_noticed_at_once() {
  for weather in [damp_air, dry_air, damp_air, dry_air] {
    write_file("readings/weather.csv", weather)
    wait(at_once)
    expect is_on("north") == (weather == dry_air)
  }
}

test "a readings folder that goes missing is watched again once it's back" with scenarios {
  (is_moved, absence) = (each(true, false), each(0s, 10s, 5m))
  on_the_farm(two_bins, () => {
    process = start_advisor()
    for outage in 1..=2 {
      change_disk(() => if is_moved {
        io.rename("readings", "old-{outage}")
      } else {
        io.remove_tree("readings")
      })

      wait(absence)
      if absence > 90s { expect command("north") == "off\n" }

      refresh("north", north_probes)
      refresh("weather", dry_air)
      wait(31s)
      expect_refreshes_are_noticed_at_once()
      expect process.stderr().count("lost the watch on the readings") == outage
    }
  })
}

// Unlike `refresh`, this follows links.
fn save_readings(folder: Path, weather: Str) {
  change_disk(() => {
    io.make_folders(folder)
    io.save("{folder}/north.csv", north_probes)
    io.save("{folder}/weather.csv", weather)
  })

  wait(at_once)
}

test "a readings folder is watched again after its link is pointed elsewhere" with scenarios {
  on_the_farm(two_bins, () => {
    save_readings("first", dry_air)
    save_readings("second", dry_air)
    point_link("link", "first")
    _ = start_advisor(readings: "link")
    point_link("link", "second")
    wait(31s)
    for weather in [damp_air, dry_air, damp_air, dry_air] {
      save_readings("link", weather)
      expect is_on("north") == (weather == dry_air)
    }
  })
}

// The ways that site/readings can come to name another folder.
type Move = relinked | parent_replaced | folder_moved | folder_removed
type Moves = List<Move> where it.size <= 4

test "wherever the readings have moved to, refreshes are soon noticed at once" (moves: Moves)
    with scenarios {
  sim.set_max_delay(0ms)
  on_the_farm(two_bins, () => {
    save_readings("site/readings", dry_air)
    _ = start_advisor(readings: "site/readings")
    for number, move in moves {
      change_disk(() => match move {
        :relinked => {
          io.make_folders("site/new-{number}")
          io.rename("site/readings", "old-{number}")
          file_details.make_symlink(system.any_path("new-{number}"), "site/readings")
        }
        :parent_replaced => io.rename("site", "old-{number}")
        :folder_moved => io.rename("site/readings", "old-{number}")
        :folder_removed => io.remove_tree("site/readings")
      })

      save_readings("site/readings", dry_air)
      wait(31s)
      for weather in [damp_air, dry_air, damp_air, dry_air] {
        save_readings("site/readings", weather)
        expect is_on("north") == (weather == dry_air)
      }
    }
  })
}
