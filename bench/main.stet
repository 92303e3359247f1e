// Times recording and reproducing a season.

import soilcurve { BedLog, Reading, Settings }
import extra/timing
import ../demo/garden

const settings = Settings {
  start: 0,
  interval: 900,
  tolerance: 10,
  watering_threshold: 30,
  dry: garden.dry,
}

fn recorded(readings: [Reading]) -> List<u8> {
  var log = BedLog<512>.new(settings)
  for reading in readings {
    log.record(reading.time, reading.moisture) catch e { panic("a season fits, but {e}") }
  }

  copy log.bytes()
}

fn total_moisture(bytes: [u8]) -> Int {
  history = soilcurve.read(bytes) catch e { panic("a log was just made, but {e}") }
  var total = 0
  for reading in history.readings() { total += reading.moisture }
  total
}

fn main() {
  seasons = garden.soils.map(soil => garden.season(soil, 180, settings.interval, 1))
  Console.print("Each call handles 180 days, or about {seasons[0].size} readings.")
  saved = timing.inputs(seasons.map(season => recorded(season)))
  readings = timing.inputs(seasons)
  report = timing.run((edit bench) => {
    bench.time("record", readings, season => recorded(season))
    bench.time("reproduce", saved, bytes => total_moisture(bytes))
  })

  Console.print(report.text())
}
