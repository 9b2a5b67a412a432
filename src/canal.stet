// The water in the canal, which moves down it an hour at a time. Nobody in the game sees this
// directly.
import server/store
import ./layout { Flow, Layout, Reach, Silt }

// How far a gate is open. It takes this percentage of the water that arrives.
pub type Percent = Int where 0 <= it <= 100

// What happened at one farm's gate in one hour.
pub data AtGate { arrived: Flow, taken: Flow } where taken <= arrived

// What's in one reach. It has a parcel of water for each hour of its length, from the top down.
pub data Channel { silt: Silt, parcels: List<Flow> }

pub type Canal {
  pub readonly layout: Layout,
  pub readonly channels: List<Channel>,
  pub readonly releases: List<Flow> = [],  // What left the dam in each hour so far.
  pub readonly delivered: Int = 0,
  pub readonly lost: Int = 0,     // Seeped into the ground.
  pub readonly spilled: Int = 0,  // Went over a bank, or off the end of a branch.
}
  claim @channels.size == @layout.reaches.size
  claim every at, channel in @channels { channel.parcels.size == @layout.reaches[at].hours }

  // **Every liter is accounted for,** and no account makes up for another by going below zero.
  claim @releases.sum()
    == @delivered + @lost + @spilled + @channels.sum(channel => channel.parcels.sum())
  claim @delivered >= 0 and @lost >= 0 and @spilled >= 0

  // **Water can't outrun the canal.** A parcel that's n hours from the dam is no larger than what
  // was released n hours ago.
  claim every at, channel in @channels {
    every hour, parcel in channel.parcels {
      parcel <= released_ago(@releases, @layout.reaches[at].hours_above + hour)
    }
  }

pub Canal is store.Row, Equal

// What was released this many hours before the latest one. Nothing was before the season began.
pub spec fn released_ago(releases: [Flow], hours: Int) -> Int {
  if 0 <= hours < releases.size { releases[releases.size - 1 - hours] } else { 0 }
}

// All that was released, apart from in this many of the latest hours.
pub spec fn released_before(releases: [Flow], hours: Int) -> Int {
  if 0 <= hours <= releases.size { releases[..releases.size - hours].sum() } else { 0 }
}

const silt_at_first = 20
const silt_per_week = 12

// The silt in a reach that nobody has cleared, after this many weeks.
pub fn uncleared_silt(weeks: Size) -> Silt { min(silt_at_first + silt_per_week * weeks, 100) }

pub fn Canal.new(layout: Layout) -> Canal {
  claim result.layout == layout and result.releases.is_empty()

  channels = layout.reaches.map(reach => {
    Channel { silt: uncleared_silt(0), parcels: List.filled(reach.hours, 0) }
  })

  Canal { layout, channels }
}

pub fn Canal.liters_in_transit(self) -> Int { @channels.sum(channel => channel.parcels.sum()) }

// Runs one hour, with each farm's gate open as `openings` says, and with forks diverted to the
// reaches in `diverted_to`.
pub fn Canal.flow(
  edit self,
  release: Flow,
  openings: [Percent],
  diverted_to: [Size] = [],
) -> List<AtGate> {
  require openings.size == @channels.size
  claim @layout == old @layout and @releases == old @releases + [release]
  claim result.size == openings.size
  claim every at, gate in result { gate.arrived == (old @channels)[at].parcels.last() }
  claim @delivered == old @delivered + result.sum(gate => gate.taken)
  claim every at, gate in result { gate.taken == gate.arrived * openings[at] / 100 }

  // No gate gets more than was released as long ago as water takes to get there.
  claim every at, gate in result {
    gate.arrived <= released_ago(@releases, @layout.reaches[at].travel_hours())
  }

  // Nothing enters a branch that's shut.
  claim every at, channel in @channels {
    if @layout.passes_over(at, diverted_to) { channel.parcels[0] == 0 }
  }

  // The water that's free to go on in this hour: first at the dam, and then past each gate.
  var waiting: List<Flow> = [release], gates = List<AtGate>()
  @releases.push(release)
  for at, edit channel in @channels {
    invariant waiting.size == at + 1 and gates.size == at
    invariant @releases.sum()
      == @delivered + @lost + @spilled + @channels.sum(it => it.parcels.sum()) + waiting.sum()
    invariant @delivered == old @delivered + gates.sum(gate => gate.taken)
    invariant every i, gate in gates { gate.taken == gate.arrived * openings[i] / 100 }
    invariant every i, gate in gates { gate.arrived == (old @channels)[i].parcels.last() }
    invariant waiting[0] <= release
    invariant every i, gate in gates {
      waiting[i + 1] <= gate.arrived <= released_ago(@releases, @layout.reaches[i].travel_hours())
    }

    invariant every i in at..@channels.size { @channels[i] == (old @channels)[i] }
    invariant every i in 0..at { @channels[i].parcels.size == @layout.reaches[i].hours }
    invariant every i in 0..at {
      every hour, parcel in @channels[i].parcels {
        parcel <= released_ago(@releases, @layout.reaches[i].hours_above + hour)
      }
    }

    invariant every i in 0..at {
      if @layout.passes_over(i, diverted_to) { @channels[i].parcels[0] == 0 }
    }

    reach = @layout.reaches[at]
    source = if reach.upstream is some(above) { above + 1 } else { 0 }
    inflow = @layout.share_of(at, waiting[source], diverted_to)
    waiting[source] -= inflow

    moved = channel.advance(reach, inflow)
    taken = moved.arrived * openings[at] / 100
    gates.push(AtGate { arrived: moved.arrived, taken })
    waiting.push(moved.arrived - taken)
    @delivered += taken
    @lost += moved.lost
    @spilled += moved.spilled
  }

  @spilled += waiting.sum()  // No reach took this, so it's at the end of a branch.
  gates
}

data Moved { arrived: Flow, lost: Size, spilled: Flow }

// Moves each parcel an hour further down, and lets `inflow` in at the top.
fn Channel.advance(edit self, reach: Reach, inflow: Flow) -> Moved {
  require @parcels.size >= 1
  claim @parcels.size == old @parcels.size and @silt == old @silt
  claim (old @parcels).sum() + inflow
    == @parcels.sum() + result.arrived + result.lost + result.spilled
  claim result.arrived == (old @parcels)[@parcels.size - 1]
  claim @parcels[0] <= inflow
  claim every hour in 1..@parcels.size { @parcels[hour] <= (old @parcels)[hour - 1] }

  held = reach.holds(inflow, @silt)
  var moving = held, lost = 0
  for hour, edit parcel in @parcels {
    invariant moving == if hour == 0 { held } else { (old @parcels)[hour - 1] }
    invariant if hour > 0 { @parcels[0] <= held }

    left = reach.after_an_hour(moving, @silt)
    lost += moving - left
    moving = replace(edit parcel, left)
  }

  Moved { arrived: moving, lost, spilled: inflow - held }
}

// A week's silt settles in every reach.
pub fn Canal.settle_silt(edit self) {
  claim identical(self, Canal { ..old self, channels: @channels })

  for edit channel in @channels { channel.silt = min(channel.silt + silt_per_week, 100) }
}

pub fn Canal.clear_silt(edit self, reach: Size) {
  require reach < @channels.size
  claim identical(self, Canal { ..old self, channels: @channels })

  @channels[reach].silt = 0
}
