# Notes

## Open questions
- **Does one sensor serve several beds?** The spec doesn't say. A log holds one bed, so a logger with three probes keeps three logs, and each learns its own rates.
- **Is there a thermometer?** None is assumed. The temperature wobble is learned from the moisture readings, as a wave that repeats every 24 hours.
- **Is a rise across missing readings a watering?** Here it is, since hiding one seemed worse. It has the time of the first reading that shows it, and also gives the time of the reading before.
- **May readings come at any time?** Here they follow a fixed schedule, because a few hundred bytes can't hold a time for each one. A reading that's off the schedule is refused, since storing it would move its time.

## Rules that must always hold
1. Every reading that the log took comes back at its own time, and within my tolerance.
2. A reading that I never took never comes back as a measurement.
3. Every rise above my watering threshold is listed at its exact time, and nothing else is.
4. A full log says so, and keeps all that it had. No reading is dropped in silence.
5. The log stays inside the bytes that I gave it, and no reading can crash my logger.
6. Bytes that were cut short or damaged are refused, and not shown to me as readings.
