const cable_file = "depth_m,moisture_pct,temp_c\n1,17.25,12.5\n3,16,-2\n"
const air_file = "temp_c,humidity_pct\r\n10.5,62\r\n"

test "columns are found by name, and others are ignored" {
  expect parse_cable(cable_file, 2)
    == [Probe { moisture: 17.25, temperature: 12.5 }, Probe { moisture: 16, temperature: -2 }]
  expect parse_air(air_file) == Air { temperature: 10.5, humidity: 62 }
}

test "spaces are ignored, and extra digits are rounded" {
  expect parse_air("humidity_pct, temp_c\n 61.97, 10.4375\n")
    == Air { temperature: 10.4, humidity: 62 }
}

test "each reading is rounded to the nearest" {
  expect parse_cable("moisture_pct,temp_c\n17.254,12.54\n17.256,12.56\n", 2)
    == [Probe { moisture: 17.25, temperature: 12.5 }, Probe { moisture: 17.26, temperature: 12.6 }]
  expect parse_air("temp_c,humidity_pct\n-2.06,61.94\n")
    == Air { temperature: -2.1, humidity: 61.9 }
}

test "the ends of each range are accepted" {
  expect parse_cable("moisture_pct,temp_c\n1,-45\n50,80\n", 2).size == 2
  expect parse_air("temp_c,humidity_pct\n0,{each(2, 100)}\n").temperature == 0
}

test "a file that's only partly written is refused" {
  for size in 0..cable_file.size {
    expect parse_cable(cable_file[..size], 2) fails Malformed { .. }
  }

  for size in 0..air_file.size { expect parse_air(air_file[..size]) fails Malformed { .. } }
}

fn why_refused(contents: [u8]) -> Text {
  _ = parse_cable(contents, 1) catch e { return e.why }
  "accepted"
}

test "a refusal says what's wrong" {
  expect why_refused([0xff, '\n']) == "it isn't text"
  expect why_refused("moisture_pct,temp_c\n17,1") == "it doesn't end in a line break"
  expect why_refused("moisture_pct,temp_f\n17,50\n") == "it has no temp_c column"
  expect why_refused("moisture_pct,temp_c\n17,1\n17,1\n") == "it has 2 rows of readings, not 1"
  expect why_refused("moisture_pct,temp_c\n17,1,1\n")
    == "a row has a different number of cells than the header, on line 2"
}

test "one bad probe spoils the file" {
  moisture = each("", "ERR", "nan", "inf", "0", "50.01", "-17", "1e400")
  expect parse_cable("moisture_pct,temp_c\n17,1\n{moisture},1\n", 2) fails Malformed {
    why: "line 3: moisture_pct isn't a number from 1 to 50",
  }
}

test "impossible weather is refused" {
  row = each("-45.1,50", "85,50", "-127,50", "10,100.1", "10,-1", "10,nan")
  expect parse_air("temp_c,humidity_pct\n{row}\n") fails Malformed { .. }
}

test "a humidity is accepted just if it's from 2% to 100% before it's rounded" {
  for hundredths in 0..=10_100 {
    file = "temp_c,humidity_pct\n20,{Points.units(hundredths)}\n"
    if 200 <= hundredths <= 10_000 {
      expect (parse_air(file).humidity.units * 10 - hundredths).abs() <= 5
    } else {
      expect parse_air(file) fails Malformed {
        why: "line 2: humidity_pct isn't a number from 2 to 100",
      }
    }
  }
}

test "a damaged file never causes a panic" (position: u8, inserted: List<u8>) {
  at = Int(position) % cable_file.size
  _ = why_refused(concat([cable_file.bytes[..at], inserted, cable_file.bytes[at + 1..]]))
}
