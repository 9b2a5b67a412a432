// What the tests of the model share. The scenes have their own helpers, in src/scenes/.
import ./rotation { Rotation, Turn }
import ./village { Farm, ReachHours, Seepage, Setup, Village }

// Headgate, then Fork. Below that, one branch has Mill and Sandy End, and the other has Acacia and
// Last Ditch.
pub fn usual_village() -> Village { Setup { name: "Dryford" }.village() }

pub const dry_week = Rotation { releases: [], turns: [] }
pub const mill_first = Rotation { releases: [], turns: [Turn { farm: "Mill", from: 0, to: 1 }] }

// A farm for a generated village. `up` counts back through the farms before it, and then the dam.
pub data DrawnFarm { up: u8, hours: ReachHours, seepage: Seepage }

pub type DrawnFarms = List<DrawnFarm> where 2 <= it.size <= 24

pub fn drawn_village(drawn: DrawnFarms, weeks: Int = 8) -> Village {
  var farms = List<Farm>()
  for at, farm in drawn {
    above = at - 1 - Int(farm.up) % (at + 1)
    below: Text? = if above < 0 { none } else { "farm {above}" }
    farms.push(Farm { name: "farm {at}", below, hours: farm.hours, seepage: farm.seepage })
  }

  Setup { name: "Drawn", weeks, farms }.village()
}
