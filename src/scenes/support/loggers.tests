// What loggers and people do to the files in the readings folder.
import file_details
import io
import system { FileTime }
import server/scenarios { main_host, remove_file, wait, write_file }
import /src/units { Humidity }
import ./machine { Steps, Tenths, change_disk, wait_until }
import ./setups { air_at, good_file }

pub fn refresh(name: Str, contents: Str) {
  write_file("readings/{name}.csv", contents)
  wait(1s)
}

// Unlike `refresh`, this dates the file by the machine's clock, even after that has been changed.
pub fn refresh_now(name: Str) {
  rename_in(name, good_file(name), Clock.now())
  wait(1s)
}

pub fn humidity_at(time: Duration, humidity: Humidity) {
  wait_until(time)
  refresh("weather", air_at(20, humidity))
}

// The fake disk's clock is a little behind the machine's.
pub fn date_of(name: Str) -> Moment {
  stat = main_host().run_function(() => io.stat("readings/{name}.csv") catch _ { none })
  (stat else panic("the file has been written")).modified.moment()
}

pub fn set_date(name: Str, date: Moment, folder: Path = "readings") {
  stamp = FileTime.of(date)
  change_disk(() => file_details.set_times("{folder}/{name}.csv", stamp, stamp))
}

// The file is dated before it's put in place, so that it's never seen with another date.
pub fn rename_in(name: Str, contents: Str, date: Moment) {
  write_file("new.csv", contents)
  set_date("new", date, folder: ".")
  change_disk(() => io.rename("new.csv", "readings/{name}.csv"))
}

pub fn point_link(name: Path, target: Path) {
  change_disk(() => {
    io.remove(name)
    file_details.make_symlink(target, name)
  })
}

// Writes as a logger does that never closes its file, which stays open until the scene is over.
pub fn with_open_file(path: Path, scene: fn(io.File) fails io.Error) {
  change_disk(() => scene(io.open_to_write(path)))
}

pub fn rewrite(file: io.File, contents: Str) {
  file.resize(0)
  file.write_at(0, contents)
}

// The ways that new contents can come to be under a logger's file's name.
pub type Delivery =
  | closed
  | renamed_in
  | left_open
  | linked
  | linked_and_left_open
  | hard_linked
  | in_new_folder

// Delivers the contents, and then plays the rest of the scene. `spare` is a name that's unused.
pub fn deliver(way: Delivery, name: Str, contents: Str, spare: Str, rest: fn()) {
  path: Path = "readings/{name}.csv"
  beside: Path = "readings/{spare}.dat"
  if way is :renamed_in | :linked | :hard_linked { change_disk(() => io.save(beside, contents)) }
  if way is :linked | :linked_and_left_open { point_link(path, system.any_path("{spare}.dat")) }
  match way {
    :closed => {
      with_open_file(path, file => rewrite(file, contents))
      _ = date_of(name)  // The fake disk doesn't report a close until it's next used.
    }
    :renamed_in => change_disk(() => io.rename(beside, path))
    :linked => {}
    :hard_linked => change_disk(() => {
      io.remove(path)
      file_details.make_hard_link(beside, path)
    })
    :in_new_folder => change_disk(() => {
      io.make_folders("new")
      for kept in io.list_names("readings") { io.copy_file("readings/{kept}", "new/{kept}") }
      io.save("new/{name}.csv", contents)
      io.rename("readings", "./{spare}")
      io.rename("new", "readings")
    })
    :left_open | :linked_and_left_open => {
      with_open_file(if way is :left_open { path } else { beside }, file => {
        rewrite(file, contents)
        rest()
      })

      return
    }
  }

  rest()
}

// The ways that a logger's file can stop being usable.
pub type Breakage = torn(Delivery) | removed | renamed_away | made_a_folder | folder_away

pub fn break_file(breakage: Breakage, name: Str, rest: fn()) {
  path: Path = "readings/{name}.csv"
  match breakage {
    :torn(way) => return deliver(way, name, "temp_c,", "torn", rest)
    :removed => change_disk(() => io.remove(path))
    :renamed_away => change_disk(() => io.rename(path, "readings/{name}.old"))
    :made_a_folder => change_disk(() => {
      io.remove(path)
      io.make_folders(path)
    })
    :folder_away => change_disk(() => io.rename("readings", "away"))
  }

  rest()
}

// What can happen under the name of a file that has been refused or found stale.
pub type Shuffle =
  | stand_in(are_bytes_same: Bool, is_old: Bool)
  | torn
  | removed
  | renamed_back
  | copied_back(Tenths)  // Its date is put back after this many tenths of a second.
  | time_passes(Steps)

// Returns whether that file is in place afterward, given whether it was before.
pub fn shuffle(name: Str, date: Moment, change: Shuffle, was_in_place: Bool) -> Bool {
  match change {
    :stand_in(are_bytes_same, is_old) => {
      ending = if are_bytes_same { "\n" } else { "\r\n" }
      rename_in(
        name,
        good_file(name).replace("\n", ending),
        Clock.now() - if is_old { 5m } else { 0s },
      )
    }
    :torn => write_file("readings/{name}.csv", "temp_c,")
    :removed => remove_file("readings/{name}.csv")
    :renamed_back => rename_in(name, good_file(name), date)
    :copied_back(pause) => {
      write_file("readings/{name}.csv", good_file(name))
      wait(pause * 100ms)
      set_date(name, date)
    }
    :time_passes(steps) => wait(steps * 7s)
  }

  wait(5s)
  change is :renamed_back | :copied_back(_) or (change is :time_passes(_) and was_in_place)
}
