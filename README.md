# soilcurve
Stores a garden bed's soil moisture as waterings and learned drying curves, so that a whole season fits in a few hundred bytes. It uses only integers and needs no heap.

Add it to a Stet program with `stet add PATH/TO/soilcurve garden/soilcurve`.

```stet
import garden/soilcurve { BedLog, Settings }

fn main() {
  // A reading each hour, in tenths of a percent, kept to within 1%. A rise of over 3% is a watering.
  settings = Settings { start: 0, interval: 3600, tolerance: 10, watering_threshold: 30, dry: 80 }
  var log = BedLog<320>.new(settings)

  // The sensor gave nothing in hour 2, so that hour is left out.
  for (hour, moisture) in [(0, 212), (1, 210), (3, 207), (4, 395), (5, 371), (6, 356)] {
    log.record(u32(hour * 3600), u16(moisture)) catch :full {
      Console.print("the log is full")
      break
    }
  }

  // `log.bytes()` is all that has to be saved or sent.
  history = soilcurve.read(log.bytes())
  for reading in history.readings() { Console.print("{reading.time}: {reading.moisture}") }
  for watering in history.waterings() { Console.print("watered at {watering.time}") }
}
```

| Call | What it does |
|-|-|
| `BedLog<capacity>.new(settings)` | Starts one bed's log. Times are u32 seconds. Moisture is a u16 in any unit where higher is wetter |
| `log.record(time, moisture)` | Stores a reading, or fails with `:full`, `:too_early` or `:off_schedule`. Pass the time that it was due, which is `start` plus a whole number of intervals |
| `log.bytes()`, `log.is_full()` | The whole log up to the latest reading, and whether it has run out of room |
| `BedLog<capacity>.resume(bytes)` | Goes on after a restart. Between ordinary readings, keep the BedLog in memory |
| `soilcurve.read(bytes)`, `log.history()` | Give a History. It has `is_full` and `settings`, and the calls below |
| `readings()`, `moisture_at(time)` | The stored readings, within the tolerance. A missing one is left out, or is none |
| `waterings()` | Each rise above the threshold, with its exact time and how the bed dried after it |
| `half_lives()` | How fast the bed drains and dries, to compare with other beds |

A save that's cut off by a power failure leaves bytes that `read` refuses, so save to two places in turn.

## The demo
`stet build demo/main.stet -o tmp/demo && tmp/demo` logs three simulated beds for 180 days. Here's one:

```text
loam: 4290 readings in 225 bytes
  drains by half in 2.7 hours
  dries by half in 4.8 days
  watered 37 times
  last on day 179 at 20:00, from 21.1% to 38.0%
  last 16 days: ▃▃▃▆▅▅▅▅▄▄▄▄▄▄▄▄▄▄▄▄▃▃▃▃▃▃▃▃▅▅▅▅▄▄▄▄▄▃▄▄▃▃▃▆▅▅▅▅▄▄▄▄▄▄▄▄▃▃▃▃▃▃▃▃
```

## How it works
A curve is water that drains in hours, plus water that dries in days, plus a daily wave for the temperature. The log keeps all the candidate curves that match the readings so far, and stores the one that differs least from the bed's earlier curves. A watering, a gap or a reading that no candidate matches starts a new curve. fit.stet has the fitting, and layout.stet the bytes.

## How much room it needs
These are mean sizes in bytes for 180 days, over ten simulated seasons. No real sensor has been tried.

| Readings | Tolerance | Sandy | Loam | Clay |
|-|-|-:|-:|-:|
| Hourly | 2% | 203 | 167 | 132 |
| Hourly | 1% | 261 | 232 | 181 |
| Hourly | 0.5% | 465 | 396 | 290 |
| Every 15 minutes | 1% | 333 | 307 | 235 |

Keep the tolerance well above the sensor's noise, or most readings will need a correction. A BedLog takes about 190 bytes more than its capacity, so a `BedLog<320>` is 512. On a server's core, bench/main.stet records a reading in about 150 ns and reproduces one in 11.

Half-lives are estimates. At a tolerance of 1%, the drying ones were within 20% of the simulated soils' own. The draining ones needed 0.5% to tell loam from clay.

## What's proved
The first three are about the curves that a log fits. Writing those as bytes and reading them back is only tested.
- Each reading that `record` accepts ends the open curve, and is within the tolerance of it. That curve stays within the tolerance of the earlier readings that it took, until it's closed. After a restart, that covers the readings taken since.
- A curve only grows by a reading that's one interval after its last, so it never spans a missing one.
- A reading starts a watering exactly when it's more than the threshold above the real reading before it.
- `log.is_full()` becomes true exactly when a reading is refused as `:full`, and stays true. Otherwise a reading is refused only for a wrong time.
- `record` and `read` never panic, allocate or hang, whatever the reading or the bytes. A log's size never exceeds its capacity.

## What's only tested
- That the bytes give those same curves back, and so that a History has the right readings and waterings, that it says when the log was full, and that a full or resumed log keeps what it had. Generated readings and settings are compared with a plain list, and the fit with a plain search.
- That a log is only full when a reading really doesn't fit.
- That damaged bytes are refused. The checksum has 16 bits, so about one badly damaged log in 65,536 could pass.
- The sizes, the half-lives, and the learning of rates and the wobble.

A History checks at run time that its bytes still parse, and would panic if they didn't.
