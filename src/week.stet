// The meeting's record of one week. This is the only way that news of the canal becomes public.
import server/store
import ./canal { AtGate }
import ./layout { Flow }
import ./meeting { Minutes }
import ./rotation { Rotation }
import ./village { Weeks }

// A gauge stands just above a farm's gate, and has a reading for each hour of the week so far.
pub data Gauge { farm: Size, readings: List<Flow> = [] }

pub type Week {
  pub readonly number: Weeks,
  pub readonly minutes: Minutes,
  pub readonly rotation: Rotation,
  pub readonly gauges: List<Gauge>,
  pub readonly released: List<Flow> = [],
}
  claim every gauge in @gauges { gauge.readings.size == @released.size }

pub Week is store.Row, Equal

pub fn Week.new(number: Weeks, minutes: Minutes, rotation: Rotation, gauged: [Size]) -> Week {
  claim result.gauges.map(gauge => gauge.farm) == gauged

  Week { number, minutes, rotation, gauges: gauged.map(farm => Gauge { farm }) }
}

pub fn Week.has_gauge(self, farm: Size) -> Bool { @gauges.any(gauge => gauge.farm == farm) }

pub fn Week.gauge_at(self, farm: Size) -> read Gauge? {
  @gauges.first_where(gauge => gauge.farm == farm)
}

// It's the same week with the same gauges, and none of their readings has been rewritten.
pub spec fn Week.continues(self, earlier: Week) -> Bool {
  (@number, @minutes, @rotation) == (earlier.number, earlier.minutes, earlier.rotation)
    and @gauges.size == earlier.gauges.size
    and every at, gauge in earlier.gauges {
      gauge.farm == @gauges[at].farm and gauge.readings.is_prefix_of(@gauges[at].readings)
    }
}

pub fn Week.record_hour(edit self, release: Flow, gates: [AtGate]) {
  // **The record gains the dam's release and each gauge's reading,** and nothing else.
  claim identical(self, Week { ..old self, gauges: @gauges, released: @released })
  claim @released == old @released + [release] and @gauges.size == old @gauges.size
  claim every at, gauge in @gauges {
    gauge.farm == (old @gauges)[at].farm
      and gauge.readings == (old @gauges)[at].readings + [gates[gauge.farm].arrived]
  }

  @released.push(release)
  for edit gauge in @gauges { gauge.readings.push(gates[gauge.farm].arrived) }
}
