// What the meeting can work out about broken turns. It's given nothing but public records, so it
// can't say more than the gauges do.
//
// A gauge checks the stretch between it and the next gauge upstream, or the dam. Each hour's water
// is followed down that stretch as if every gate were shut and nobody had ever cleared any silt.
// Honest farmers can't leave less than that, unless the water passed one of them in her turn, and
// then the hour isn't judged. Nor is one whose water was diverted away from the gauge.
import json { Json }
import ./canal { uncleared_silt }
import ./layout { Flow, Layout, Silt }
import ./rotation { Hour, hours_per_week }
import ./village { Name, Village }
import ./week { Gauge, Week }

pub data Finding is Json {
  gauge: Name,
  measured_from: Name?,  // The gauge upstream, or none for the dam.
  farms: List<Name>,     // The gates between the two, which these gauges can't tell apart.
  hours_judged: Size,
  short_hours: List<Hour>,  // When the shortfall reached this gauge.
  missing_liters: Size,     // At least this much would have arrived if the turns had been kept.
  is_turn_broken: Bool,
}

// Water that set out late in the week `before` is judged when it arrives in this one. There's a
// finding for each gauge, and then a second for each one whose stretch a new gauge has shortened.
pub fn findings(village: Village, before: Week?, week: Week) -> List<Finding> {
  layout = Layout(village)
  records = Records {
    village,
    layout,
    before,
    week,
    diverted_to_before: before?.rotation.diverted_to_by_hour(village.farms),
    diverted_to: week.rotation.diverted_to_by_hour(village.farms),
  }

  var found = List<Finding>(), carried_over = List<Finding>()
  for gauge in week.gauges {
    stretch = stretch_above(layout, week, gauge.farm)
    found.push(records.judge(gauge, stretch, until: hours_per_week))

    // The water that had already passed the new gauge was measured further up.
    former = stretch_above(layout, before else continue, gauge.farm)
    if former != stretch {
      carried_over.push(records.judge(gauge, former, until: records.hours_along(stretch)))
    }
  }

  found + carried_over
}

// The reaches from the next gauge upstream, or the dam, down to the gate of `farm`.
fn stretch_above(layout: Layout, week: Week, farm: Size) -> List<Size> {
  require farm < layout.reaches.size

  // It's an unbroken run of canal, with no gauge inside it, and a gauge or the dam at its top.
  claim result.size >= 1 and result[result.size - 1] == farm
  claim every reach in result { reach < layout.reaches.size }
  claim every at in 1..result.size {
    layout.reaches[result[at]].upstream == result[at - 1] and not week.has_gauge(result[at - 1])
  }

  claim if layout.reaches[result[0]].upstream is some(above) { week.has_gauge(above) }

  var stretch: List<Size> = [farm]
  while layout.reaches[stretch[0]].upstream is some(above) and not week.has_gauge(above) {
    stretch.insert(0, above)
  }

  stretch
}

// In these methods, an hour below 0 is in the week before.
type Records {
  village: read Village,
  layout: read Layout,
  before: read Week?,
  week: read Week,
  // The reaches that diversions feed, in each hour of those two weeks.
  diverted_to_before: List<List<Size>>?,
  diverted_to: List<List<Size>>,
}

fn Records.judge(self, gauge: Gauge, stretch: [Size], until: Int) -> Finding {
  gates = stretch.filter_map(reach => @layout.reaches[reach].upstream)
  var hours_judged = 0, short_hours = List<Hour>(), missing_liters = 0
  for hour, reading in gauge.readings.first_items(until) {
    if @was_diverted_from(gauge.farm, hour) { continue }
    least = @least_honest_reading(stretch, hour) else continue
    hours_judged += 1
    if reading < least {
      short_hours.push(hour)
      missing_liters += least - reading
    }
  }

  Finding {
    gauge: @name(gauge.farm),
    measured_from: @layout.reaches[stretch[0]].upstream.map(farm => @name(farm)),
    farms: gates.map(farm => @name(farm)),
    hours_judged,
    is_turn_broken: not short_hours.is_empty(),
    short_hours,
    missing_liters,
  }
}

// Whether any fork on the way from the dam turned away the water that was due at this gate.
fn Records.was_diverted_from(self, farm: Size, arrival: Int) -> Bool {
  var at = farm, hour = arrival
  loop {
    reach = @layout.reaches[at]
    hour -= reach.hours
    if @layout.is_shut(at, @diverted_to_in(hour)) { return true }
    at = reach.upstream else return false
  }
}

// Returns none if the water wasn't measured at the top of the stretch, or someone had a right to
// it.
fn Records.least_honest_reading(self, stretch: [Size], arrival: Int) -> Flow? {
  var hour = arrival - @hours_along(stretch)
  var water = try @measured(@layout.reaches[stretch[0]].upstream, hour)
  for at in stretch {
    reach = @layout.reaches[at]
    if reach.upstream is some(gate) and try @had_turn(gate, hour) { return none }
    water = @carried(at, water, hour)
    hour += reach.hours
  }

  water
}

fn Records.hours_along(self, stretch: [Size]) -> Int {
  stretch.sum(at => @layout.reaches[at].hours)
}

// What reaches the end of reach `at`, of the water that came to its fork in `hour`.
fn Records.carried(self, at: Size, at_fork: Flow, hour: Int) -> Flow {
  reach = @layout.reaches[at]
  diverted_to = @diverted_to_in(hour)
  var left = at_fork
  for earlier, other in @layout.reaches[..at] {
    if other.upstream == reach.upstream { left -= @layout.share_of(earlier, left, diverted_to) }
  }

  var water = reach.holds(@layout.share_of(at, left, diverted_to), @most_silt(hour))
  for now in hour..hour + reach.hours { water = reach.after_an_hour(water, @most_silt(now)) }

  water
}

// Silt settles between weeks, so water that's on its way then meets less of it at first.
fn Records.most_silt(self, hour: Int) -> Silt {
  weeks_over = @week.number - 1
  uncleared_silt(if hour < 0 { weeks_over - 1 } else { weeks_over })
}

// The reading of the gauge at `farm`, or if that's none, the dam's release.
fn Records.measured(self, farm: Size?, hour: Int) -> Flow? {
  week = try @week_of(hour)
  at = hour.floor_mod(hours_per_week)
  gauged = farm else return week.released[at]
  (try week.gauge_at(gauged)).readings[at]
}

fn Records.had_turn(self, farm: Size, hour: Int) -> Bool? {
  (try @week_of(hour)).rotation.is_turn_of(
    @village.farms[farm].name,
    hour.floor_mod(hours_per_week),
  )
}

fn Records.diverted_to_in(self, hour: Int) -> [Size] {
  if hour >= 0 { return @diverted_to[hour] }
  (@diverted_to_before else return [])[hours_per_week + hour]
}

fn Records.week_of(self, hour: Int) -> read Week? {
  if hour < 0 { @before } else { @week }
}

fn Records.name(self, farm: Size) -> Name { @village.farms[farm].name }
