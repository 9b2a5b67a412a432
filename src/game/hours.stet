// Running the water, an hour at a time.
part of game

// Runs the week up to the hour `until`. That isn't a count of hours, so a repeat runs none twice.
pub fn Game.run(edit self, week: Int, until: Hour) {
  spec earlier = old @board
  claim succeeds
    == (earlier.phase is :watering and week == earlier.weeks.size and earlier.hour() <= until)
  claim if fails { identical(self, old self) }

  // **The board gains those hours, each once, and its gauges' readings of them.**
  claim if succeeds { @board.is_after_watering(earlier, until) }
  claim never uses Board.record_hour except [Game.run_hour]

  // The canal keeps the same time, and nothing but its hours changes a holding.
  claim every farm, was in old @holdings { @holdings[farm].keeps_choices_of(was) }
  claim if succeeds {
    @canal.releases.size == old @canal.releases.size + until - earlier.hour()
  }

  claim if until == earlier.hour() { @holdings == old @holdings }

  @board.check_time(week, :watering)
  if until < @board.hour() { fail Refusal.hour_is_past }
  for hour in @board.hour()..until {
    invariant @board.is_after_watering(old @board, hour)
    invariant @canal.releases.size == old @canal.releases.size + hour - (old @board).hour()
    invariant if hour == (old @board).hour() { @holdings == old @holdings }
    invariant every farm, was in old @holdings { @holdings[farm].keeps_choices_of(was) }

    @run_hour()
  }

  if @board.phase is :meeting { @canal.settle_silt() }
}

fn Game.run_hour(edit self) {
  claim @board.is_after_watering(old @board, (old @board).hour() + 1)

  // Each field gets the part of what came to its gate that its own farmer's plan asks for.
  claim every farm, was in old @holdings {
    arrived = (old @canal).channels[farm].parcels.last() else 0
    @holdings[farm].keeps_choices_of(was)
      and @holdings[farm].field.received
        == was.field.received + arrived * was.opening_at((old @board).hour()) / 100
  }

  // A gauge reads the water that has come to the end of its reach, before the gate takes any.
  claim every gauge in @board.weeks[@board.weeks.size - 1].gauges {
    gauge.readings.last() == (old @canal).channels[gauge.farm].parcels.last()
  }

  // **No field gets water early.** In any hour, it gets no more than was released as long ago as
  // water takes to reach it.
  claim every farm, holding in @holdings {
    holding.field.received - (old @holdings)[farm].field.received
      <= released_ago(@canal.releases, hours_from_dam(@board.village.farms, farm))
  }

  // **No water enters a branch while its fork is diverted toward others.**
  claim every at, farm in @board.village.farms {
    if (old @board).rotation.diverts_from(farm, @board.village.farms, (old @board).hour()) {
      @canal.channels[at].parcels[0] == 0
    }
  }

  prove every farm in 0..@holdings.size {
    @canal.layout.reaches[farm].travel_hours() == hours_from_dam(@board.village.farms, farm)
  } by {
    layout.travel_is_as_described(@canal.layout, @board.village.farms, farm)
  }

  hour = @board.hour()
  openings = @holdings.map(holding => holding.opening_at(hour))
  diverted_to = @board.rotation.diverted_to_in(@board.village.farms, hour)
  prove every at, farm in @board.village.farms {
    if @board.rotation.diverts_from(farm, @board.village.farms, hour) {
      @canal.layout.passes_over(at, diverted_to)
    }
  }

  gates = @canal.flow(@board.next_release(), openings, diverted_to)
  for farm, edit holding in @holdings { holding.pass_hour(gates[farm].taken) }

  @board.record_hour(gates)
}

// How far the season has got: the meetings that have closed, and the hours that have been run.
pub fn Game.clock(self) -> (Size, Size) { (@board.weeks.size, @canal.releases.size) }
