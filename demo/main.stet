// Logs three raised beds for a season, and compares how they dry out.

import soilcurve { History, BedLog, Settings }
import ./garden { day }

const days = 180

// A reading each hour, kept to within 1%. A rise of more than 3% is a watering.
const settings = Settings {
  start: 0,
  interval: 3600,
  tolerance: 10,
  watering_threshold: 30,
  dry: garden.dry,
}

fn main() {
  for soil in garden.soils {
    var log = BedLog<320>.new(settings)
    for reading in garden.season(soil, days, settings.interval, 1) {
      log.record(reading.time, reading.moisture) catch :full { break }
    }

    // The bytes are all that has to leave the logger.
    history = soilcurve.read(log.bytes())
    Console.print("{soil.name}: {history.readings().count()} readings in {log.bytes().size} bytes")
    print_report(history)
  }
}

fn print_report(history: History) {
  if history.is_full { Console.print("  the log filled up before the season ended") }
  half_lives = history.half_lives()
  Console.print("  drains by half in {in_units(half_lives.draining, 3600)} hours")
  Console.print("  dries by half in {in_units(half_lives.drying, day)} days")
  Console.print("  watered {history.waterings().count()} times")
  if history.waterings().last() is some(last) {
    Console.print(
      "  last on day {last.time / day} at {last.time % day / 3600}:00, from {percent(last.previous_moisture)} to {percent(last.peak)}"
    )
  }

  Console.print("  last 16 days: {chart(history, (days - 16) * day, days * day)}\n")
}

// Draws one bar for each six hours, from dry soil to 50%. A missing reading is a space.
fn chart(history: History, from: Int, to: Int) -> Text {
  bars = "▁▂▃▄▅▆▇█".char_list()
  var line = ""
  for time in from..to by day / 4 {
    if history.moisture_at(u32(time)) is some(moisture) {
      line.push_char(
        bars[
          ((Int(moisture) - garden.dry) * bars.size / (500 - garden.dry)).clamp(0, bars.size - 1)
        ]
      )
    } else {
      line.push(' ')
    }
  }

  line
}

fn in_units(seconds: Int?, unit: Int) -> Text {
  known = seconds else return "an unknown number of"
  (F64(known) / F64(unit)).to_fixed(1)
}

fn percent(moisture: u16) -> Text { "{moisture / 10}.{moisture % 10}%" }
