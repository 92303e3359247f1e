part of ramp

proof fn is_in_between(band: Band, from: Steps, least: Int, slope: Int, most: Int, at: Int) {
  require 0 <= at, least <= slope <= most, is_in(band, from, least, at), is_in(band, from, most, at)
  claim is_in(band, from, slope, at)
}

// A ramp that has grown still reproduces the readings that it had, and the old top's.
pub proof fn still_keeps(
  settings: Settings,
  curve: Curve,
  slack: Slack,
  top_moisture: u16,
  grown: Growing,
  longer: Curve,
  moisture: u16,
  reading: Reading,
) {
  require grown.follows(settings, curve, slack, top_moisture), grown.makes(settings, curve, longer)
  require slack.keeps(settings, curve, top_moisture, reading)
  claim grown.slack.keeps(settings, longer, moisture, reading)
  claim reading.time < curve.start
    or (reading.time < longer.top and longer.reproduces(settings, reading))

  if reading.time >= curve.start {
    count = curve.ramp_count(settings)
    at = (reading.time - curve.start) / settings.interval
    band = curve.band_for(settings, reading.time, reading.moisture)
    (from, slope) = (grown.ramp.from, grown.ramp.slope(count + 1))
    (least, most) = (slope - grown.slack.below, slope + grown.slack.above)
    prove longer.ramp_count(settings) == count + 1
    if reading.time == curve.top {
      prove at == count
    } else if count > 1 {
      old_slope = curve.ramp.slope(count)
      is_in_between(band, from, old_slope - slack.below, least, old_slope + slack.above, at)
      is_in_between(band, from, old_slope - slack.below, most, old_slope + slack.above, at)
    } else {
      prove at == 0
    }

    prove is_in(band, from, least, at) and is_in(band, from, most, at)
    is_in_between(band, from, least, slope, most, at)
    prove band.has(longer.water_at(settings, reading.time))
    water_in_band_is_near(settings, longer, reading)
  }
}
