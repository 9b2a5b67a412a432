// Whole seasons on generated canals, checked against what the test knows the farmers really did.
import ./board { Board }
import ./layout { Flow }
import ./canal { Percent }
import ./forecast
import ./game { Game }
import ./helpers { DrawnFarm, DrawnFarms, drawn_village, usual_village }
import ./holding { Opening }
import ./meeting { Ballot }
import ./report { Finding }
import ./rotation { Diversion, Hour, Release, Rotation, Turn }
import ./village { Village }

// `farm` is taken modulo the number of farms.
data Span { farm: u8, from: u8, hours: u8 }

data DrawnWeek {
  releases: List<(Span, u16)>,
  turns: List<Span>,
  diversions: List<Span>,  // Here `farm` counts just the farms that start a branch.
  keeps_rotation: Bool,
  gauges: [Bool; 24],
  thefts: List<(Span, Percent)>,
  clearing: (Hour, u8)?,
}

type DrawnWeeks = List<DrawnWeek> where 1 <= it.size <= 3

fn Span.start(self) -> Hour { Int(@from) % 168 }
fn Span.end(self) -> Hour { min(@start() + 1 + @hours, 168) }

fn name_of(village: Village, farm: u8) -> Text { village.farms[farm % village.farms.size].name }

// The first farm is the only voter, so she carries whatever she proposes.
fn hold_meeting(edit game: Game, number: Int, drawn: DrawnWeek) {
  village = game.board.village
  releases = drawn.releases.first_items(20).map(((span, flow)) => {
    Release { from: span.start(), to: span.end(), liters_per_hour: Int(flow) }
  })

  turns = drawn.turns.first_items(20).map(span => {
    Turn { farm: name_of(village, span.farm), from: span.start(), to: span.end() }
  })

  branches = village.farms.filter(farm => village.farms.count(it => it.below == farm.below) > 1)
  diversions = drawn.diversions.first_items(if branches.is_empty() { 0 } else { 20 }).map(span => {
    Diversion {
      toward: branches[span.farm % branches.size].name,
      from: span.start(),
      to: span.end(),
    }
  })

  _ = game.propose(number, none, Rotation { releases, turns, diversions })

  var ballot = Ballot { proposal: if drawn.keeps_rotation { none } else { 1 } }
  for at, farm in village.farms {
    if drawn.gauges[at] and not game.board.has_gauge(at) { ballot.gauges.push(farm.name) }
  }

  game.play(0, :vote(number, ballot))
  game.close_meeting(number, [0])
}

fn new_game(farms: DrawnFarms, weeks: Int) -> Game {
  Game(Village { ..drawn_village(farms, weeks), fund: 10_000 })
}

// `received` has what each farm got in each hour of the season.
data Season { board: Board, received: List<List<Flow>> }

fn play_season(farms: DrawnFarms, weeks: DrawnWeeks) -> Season {
  var received = List.filled(farms.size, List<Flow>())
  var game = new_game(farms, weeks.size)
  for at, drawn in weeks {
    number = at + 1
    hold_meeting(edit game, number, drawn)
    for (span, percent) in drawn.thefts.first_items(3) {
      farm = span.farm % farms.size
      theft = Opening { from: span.start(), to: span.end(), percent }
      game.play(farm, :set_gate(number, game.farmstead(farm).gate + [theft]))
    }

    if drawn.clearing is some((hour, reach)) {
      game.run(number, min(hour, 167))
      game.play(0, :clear_silt(number, name_of(game.board.village, reach)))
    }

    game.run(number, 168)
    for farm, edit hours in received { hours.extend(game.farmstead(farm).received_by_hour) }
  }

  Season { board: game.board, received }
}

// The same meetings, but nobody breaks a turn or clears any silt.
fn play_honestly(farms: DrawnFarms, weeks: DrawnWeeks) -> Season {
  play_season(farms, weeks.map(week => DrawnWeek { ..week, thefts: [], clearing: none }))
}

fn Season.travel_hours(self, name: Str) -> Int {
  farm = @board.village.farms[@board.farm_named(name)]
  farm.hours + if farm.below is some(above) { @travel_hours(above) } else { 0 }
}

fn Season.took_out_of_turn(self, name: Str, hour: Int) -> Bool {
  @received[@board.farm_named(name)][hour] > 0
    and not @board.weeks[hour / 168].rotation.is_turn_of(name, hour % 168)
}

test "a report is short only when a farm that it names took that very water out of turn" (
  farms: DrawnFarms,
  weeks: DrawnWeeks,
) {
  set_time_limit(120s)
  season = play_season(farms, weeks)
  for at in 0..weeks.size {
    for finding in season.findings(at) {
      expect finding.is_turn_broken == not finding.short_hours.is_empty()
      for hour in finding.short_hours {
        left_dam = at * 168 + hour - season.travel_hours(finding.gauge)
        expect finding.farms.any(name => {
          season.took_out_of_turn(name, left_dam + season.travel_hours(name))
        })
      }
    }
  }
}

fn Season.findings(self, week: Size) -> List<Finding> {
  report.findings(@board.village, @board.weeks.get(week - 1), @board.weeks[week])
}

// A gauge's reading in an hour of the season, if it had been bought by then.
fn Season.reading(self, name: Str, hour: Size) -> Flow? {
  (try @board.weeks[hour / 168].gauge_at(@board.farm_named(name))).readings[hour % 168]
}

// The farms above this one, from the top down, as far up as the first that has a gauge in `week`.
fn Season.farms_above(self, name: Str, week: Size) -> List<Text> {
  above = @board.village.farms[@board.farm_named(name)].below else return []
  if @reading(above, week * 168) is none { @farms_above(above, week) + [above] } else { [above] }
}

fn Season.is_above(self, upper: Str, name: Str) -> Bool {
  above = @board.village.farms[@board.farm_named(name)].below else return false
  above == upper or @is_above(upper, above)
}

// The nearest gauge above this farm that read the water which left the dam in an hour of the
// season.
fn Season.last_measured_at(self, name: Str, left_dam: Int) -> Text? {
  above = try @board.village.farms[@board.farm_named(name)].below
  passed = left_dam + @travel_hours(above)
  if passed >= 0 and @reading(above, passed) is not none { return above }
  @last_measured_at(above, left_dam)
}

// Whether the water that left the dam in an hour of the season met a fork on its way to this farm
// that was diverted toward other branches alone.
fn Season.is_diverted_from(self, name: Str, left_dam: Int) -> Bool {
  farms = @board.village.farms
  farm = farms[@board.farm_named(name)]
  at_fork = left_dam + @travel_hours(name) - farm.hours
  if at_fork < 0 { return false }

  open = @board.weeks[at_fork / 168].rotation.diversions.filter(it => {
    it.from <= at_fork % 168 < it.to and farms[@board.farm_named(it.toward)].below == farm.below
  })

  if not open.is_empty() and not open.any(it => it.toward == name) { return true }
  farm.below is some(above) and @is_diverted_from(above, left_dam)
}

// Whether a finding can judge the water that reached its gauge in an hour of the season. That has
// to have been last measured at the top of its stretch, to have passed no farm there in her turn,
// and not to have been diverted away.
fn Season.can_judge(self, finding: Finding, hour: Size) -> Bool {
  left_dam = hour - @travel_hours(finding.gauge)
  top = @last_measured_at(finding.gauge, left_dam)
  if top != finding.measured_from or (top is none and left_dam < 0) { return false }
  if @is_diverted_from(finding.gauge, left_dam) { return false }

  finding.farms.all(name => {
    passed = left_dam + @travel_hours(name)
    not @board.weeks[passed / 168].rotation.is_turn_of(name, passed % 168)
  })
}

data Stretch { gauge: Text, top: Text?, farms: List<Text> }

fn Season.stretch(self, gauge: Str, week: Size) -> Stretch {
  farms = @farms_above(gauge, week)
  Stretch { gauge, top: farms.first_where(name => @reading(name, week * 168) is not none), farms }
}

// Those of a week's gauges, and then any that were different the week before.
fn Season.stretches(self, week: Size) -> List<Stretch> {
  gauges = @board.weeks[week].gauges.map(gauge => @board.village.farms[gauge.farm].name)
  var stretches = gauges.map(gauge => @stretch(gauge, week))
  for gauge in gauges { stretches.push_unique(@stretch(gauge, max(week - 1, 0))) }

  stretches
}

// The same weeks with no clearing, in which only `thief` may break a turn. Besides the thefts that
// were drawn, she leaves her gate open by `leak` all the time.
fn with_one_thief(weeks: DrawnWeeks, thief: u8, leak: Percent) -> DrawnWeeks {
  weeks.map(week => {
    var thefts = week.thefts.map(((span, percent)) => (Span { ..span, farm: thief }, percent))
    thefts.insert(0, (Span { farm: thief, from: 0, hours: 167 }, leak))
    DrawnWeek { ..week, thefts, clearing: none }
  })
}

// What the gauges can show is found by playing the season again with no theft, so this doesn't
// share the report's arithmetic.
fn expect_theft_reported(farms: DrawnFarms, weeks: DrawnWeeks, thief: u8, leak: Percent) -> Season {
  honest = play_honestly(farms, weeks)
  robbed = play_season(farms, with_one_thief(weeks, thief, leak))
  for at, week in robbed.board.weeks {
    findings = robbed.findings(at)
    expect findings.map(it => Stretch { gauge: it.gauge, top: it.measured_from, farms: it.farms })
      == robbed.stretches(at)
    for finding in findings {
      judged =
        List.filled_by(168, hour => hour).filter(hour => robbed.can_judge(finding, at * 168 + hour))
      expect finding.hours_judged == judged.size

      if not finding.farms.has(name_of(robbed.board.village, thief)) {
        expect not finding.is_turn_broken
        continue
      }

      farm = robbed.board.farm_named(finding.gauge)
      i = week.gauges.find_where(it => it.farm == farm) else panic("a finding has a gauge")
      (due, came) = (honest.board.weeks[at].gauges[i].readings, week.gauges[i].readings)
      expect finding.short_hours == judged.filter(hour => came[hour] < due[hour])
      expect finding.missing_liters == judged.sum(hour => due[hour] - came[hour])
      if finding.missing_liters > 0 { expect finding.is_turn_broken }
    }
  }

  robbed
}

test "a theft is reported in each hour that the gauges can show it, and to the liter" (
  farms: DrawnFarms,
  weeks: DrawnWeeks,
  thief: u8,
  leak: Percent,
) {
  set_time_limit(120s)
  _ = expect_theft_reported(farms, weeks, thief, leak)
}

test "a theft at the week's end is reported though a gauge is then bought above it" {
  var game = Game(usual_village())
  game.play(0, :vote(1, Ballot { gauges: ["Sandy End"] }))
  game.close_meeting(1, [0])

  // When the week ends, what's left of this water is between Mill and Sandy End.
  game.play(0, :set_gate(1, [Opening { from: 157, to: 162 }]))
  game.run(1, 168)
  game.play(0, :vote(2, Ballot { gauges: ["Mill"] }))
  game.close_meeting(2, [0])
  game.run(2, 168)

  board = game.board
  broken =
    report.findings(board.village, board.weeks[0], board.weeks[1]).filter(it => it.is_turn_broken)
  expect broken.map(it => it.farms.join(", ")) == ["Headgate, Fork, Mill"]
  expect broken[0].short_hours == [0, 1, 2, 3, 4] and broken[0].missing_liters == 21_032
}

// The hours of the season in which the water that's reported short left the dam.
fn Season.robbed_releases(self) -> Set<Int> {
  var hours = Set<Int>()
  for at in 0..@board.weeks.size {
    for finding in @findings(at) {
      for hour in finding.short_hours { hours.add(at * 168 + hour - @travel_hours(finding.gauge)) }
    }
  }

  hours
}

test "another gauge never hides a theft, wherever and whenever it's bought" (
  farms: DrawnFarms,
  weeks: DrawnWeeks,
  thief: u8,
  leak: Percent,
  site: u8,
  bought_in: u8,
) {
  set_time_limit(120s)

  // The customary turns keep water in the canal as each week ends.
  var plan = with_one_thief(weeks, thief, leak)
  for edit week in plan { week.keeps_rotation = true }

  expect_gauge_hides_nothing(farms, plan, site, bought_in)
}

fn expect_gauge_hides_nothing(farms: DrawnFarms, take plan: DrawnWeeks, site: u8, bought_in: u8) {
  reported = play_season(farms, plan).robbed_releases()
  plan[bought_in % plan.size].gauges[site % farms.size] = true
  expect play_season(farms, plan).robbed_releases().has_all(reported)
}

test "nor does another gauge hide a theft from a diverted stream" (
  farms: DrawnFarms,
  weeks: DrawnWeeks,
  thief: u8,
  leak: Percent,
  site: u8,
  bought_in: u8,
) {
  set_time_limit(120s)
  plan = with_steady_release(with_one_thief(weeks, thief, leak))
  expect_gauge_hides_nothing(farms, plan, site, bought_in)
}

// The same weeks, each under its own rotation, and with the dam never shut. So there's water at the
// forks whenever they're diverted, and as the weeks change.
fn with_steady_release(weeks: DrawnWeeks) -> DrawnWeeks {
  releases: List<(Span, u16)> = [(Span { farm: 0, from: 0, hours: 167 }, 4_000)]
  weeks.map(week => DrawnWeek { ..week, releases, keeps_rotation: false })
}

test "a theft from a diverted stream is reported to the liter" (
  farms: DrawnFarms,
  weeks: DrawnWeeks,
  thief: u8,
  leak: Percent,
) {
  set_time_limit(120s)
  _ = expect_theft_reported(farms, with_steady_release(weeks), thief, leak)
}

test "no field or gauge gets water that was diverted away from it" (
  farms: DrawnFarms,
  weeks: DrawnWeeks,
) {
  set_time_limit(120s)
  season = play_season(farms, with_steady_release(weeks))
  for at, farm in season.board.village.farms {
    for hour, liters in season.received[at] {
      if liters > 0 or (season.reading(farm.name, hour) else 0) > 0 {
        expect not season.is_diverted_from(farm.name, hour - season.travel_hours(farm.name))
      }
    }
  }
}

test "a farm with no gauge below it leaves no trace on the board, whatever it takes or clears" (
  farms: DrawnFarms,
  weeks: DrawnWeeks,
  thief: u8,
  leak: Percent,
  cleared: u8,
) {
  set_time_limit(120s)
  honest = play_honestly(farms, weeks)
  village = honest.board.village
  gauged = honest.board.weeks[weeks.size - 1].gauges.map(gauge => village.farms[gauge.farm].name)
  if gauged.any(name => honest.is_above(name_of(village, thief), name)) { return }

  var secret = with_one_thief(weeks, thief, leak)
  reach = name_of(village, cleared)
  if not gauged.any(name => name == reach or honest.is_above(reach, name)) {
    for edit week in secret { week.clearing = (0, cleared) }
  }

  expect play_season(farms, secret).board == honest.board
}

// Generated canals seldom have a stretch this long.
test "one gauge at the end of the longest canal shows a leak at any gate above it" {
  farms = List.filled(24, DrawnFarm { up: 0, hours: 6, seepage: 0 })
  var gauges = [false; 24]
  gauges[23] = true
  week = DrawnWeek {
    releases: [],
    turns: [],
    diversions: [],
    keeps_rotation: true,
    gauges,
    thefts: [],
    clearing: none,
  }

  season = expect_theft_reported(farms, [week, week], u8(each(0..23)), 1)
  expect season.findings(1)[0].is_turn_broken and season.findings(1)[0].farms.size == 23
}

test "the fields together never get more of an hour's water than left the dam" (
  farms: DrawnFarms,
  weeks: DrawnWeeks,
) {
  set_time_limit(120s)
  season = play_season(farms, weeks)
  var left = season.board.weeks.flat_map(week => week.released)
  for at, farm in season.board.village.farms {
    travel = season.travel_hours(farm.name)
    expect season.received[at][..travel].sum() == 0
    for left_dam, liters in season.received[at][travel..] {
      expect liters <= left[left_dam]
      left[left_dam] -= liters
    }
  }
}

test "whenever it's read, a forecast is what honest farms get of that week's release" (
  farms: DrawnFarms,
  weeks: DrawnWeeks,
  ends_season: Bool,
  read_at: u8,
) {
  set_time_limit(120s)
  week = weeks.size
  var game = new_game(farms, if ends_season { week } else { week + 1 })
  for at, drawn in weeks {
    hold_meeting(edit game, at + 1, drawn)
    game.run(at + 1, if at + 1 < week { 168 } else { Int(read_at) % 168 })
  }

  promised = forecast.of(game.board, game.board.rotation)
  game.run(week, 168)
  var received = List.filled_by(farms.size, farm => game.farmstead(farm).received_by_hour)
  if not ends_season {
    game.close_meeting(week + 1, [])
    game.run(week + 1, 168)
    for farm, edit hours in received { hours.extend(game.farmstead(farm).received_by_hour) }
  }

  season = Season { board: game.board, received }
  for farm, share in promised.farms {
    expect share.liters == received[farm][season.travel_hours(share.farm)..].first_items(168).sum()
  }

  expect promised.released_liters == game.board.weeks[week - 1].released.sum()
  expect promised.in_canal_liters == 0 or ends_season
  expect promised.released_liters
    == promised.delivered_liters
      + promised.lost_liters
      + promised.spilled_liters
      + promised.in_canal_liters
}

test "whenever it's read, a forecast has what honest farms get of last week's release" (
  farms: DrawnFarms,
  weeks: DrawnWeeks,
  is_steady: Bool,
  read_at: u8,
) {
  set_time_limit(120s)
  var game = new_game(farms, weeks.size)
  for at, drawn in if is_steady { with_steady_release(weeks) } else { weeks } {
    at_meeting = copy game.board
    hold_meeting(edit game, at + 1, drawn)
    promised = forecast.of(at_meeting, game.board.rotation)
    game.run(at + 1, Int(read_at) % 168)
    expect forecast.of(game.board, game.board.rotation) == promised

    game.run(at + 1, 168)
    season = Season { board: game.board, received: [] }
    for farm, share in promised.farms {
      travel = season.travel_hours(share.farm)
      expect share.from_last_week_liters == game.farmstead(farm).received_by_hour[..travel].sum()
    }

    if game.board.phase is :harvested {
      expect forecast.of(game.board, game.board.rotation) == promised
    }
  }
}

// The board has the gauges' readings, which do show thefts and clearing.
test "no theft or clearing changes a forecast" (farms: DrawnFarms, weeks: DrawnWeeks) {
  set_time_limit(120s)
  plan = with_steady_release(weeks)
  honest = play_honestly(farms, plan)
  board = play_season(farms, plan).board
  expect forecast.of(board, board.rotation) == forecast.of(honest.board, honest.board.rotation)
}
