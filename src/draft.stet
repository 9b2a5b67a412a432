// Turns an order of farms into a rotation that gives each the whole stream in turn. Like a
// forecast, it's made from the board alone.
import json { Json }
import ./board { Board }
import ./forecast { Forecast }
import ./layout { Flow, Layout, travel_is_as_described }
import ./refusal { Refusal }
import ./rotation { Diversion, hours_per_week, Release, Rotation, Turn, turns_from }
import ./village { Farm, hours_from_dam, Name, Village }

pub type SlotHours = Int where it >= 1, "has to be at least 1"

// A farm's share of the week, in hours at the dam.
pub data Slot is Json { farm: Name, hours: SlotHours }

pub type Order = List<Slot> where not it.is_empty(), "can't be empty"

pub data Plan is Json { liters_per_hour: Flow, order: Order }

// Whether this hour at the dam is in the farm's slot.
spec fn Plan.gives_to(self, farm: Name, hour: Int) -> Bool {
  any at, slot in @order {
    slot.farm == farm and 0 <= hour - @order[..at].sum(it => it.hours) < slot.hours
  }
}

// In each hour of the turn, the water at the farm's gate left the dam in her own slot.
spec fn Plan.entitles(self, turn: Turn, farms: [Farm]) -> Bool {
  any at, farm in farms {
    farm.name == turn.farm and every hour in turn.from..turn.to {
      @gives_to(farm.name, (hour - hours_from_dam(farms, at)).floor_mod(hours_per_week))
    }
  }
}

pub data Draft is Json { rotation: Rotation, forecast: Forecast }

pub fn of(board: Board, plan: Plan) -> Draft {
  rotation = rotation_for(board, plan)
  Draft { forecast: forecast.of(board, rotation), rotation }
}

fn rotation_for(board: Board, plan: Plan) -> Rotation {
  // **No farm's turn has any of another's water,** from this week or the one before.
  claim if succeeds {
    every turn in result.turns { plan.entitles(turn, board.village.farms) }
  }

  farms = plan.order.map(slot => board.farm_named(slot.farm))
  if Set.of(farms).size < farms.size { fail Refusal.repeated_farm }

  layout = Layout(board.village)
  var turns = List<Turn>()
  var owners = List<Size>()  // Whose water leaves the dam in each hour of the release.
  for at, slot in plan.order {
    invariant owners.size == plan.order[..at].sum(it => it.hours)

    if slot.hours > hours_per_week - owners.size { fail Refusal.too_many_hours }
    arrival = owners.size + layout.reaches[farms[at]].travel_hours()
    added = turns_from(slot.farm, arrival, slot.hours)
    proof travel_is_as_described(layout, board.village.farms, farms[at])
    prove every turn in added { plan.entitles(turn, board.village.farms) } by {
      slot_entitles(plan, at, turn, board.village.farms, farms[at])
    }

    turns.append(added)
    owners.grow_by(slot.hours, farms[at])
  }

  Rotation {
    releases: [Release { from: 0, to: owners.size, liters_per_hour: plan.liters_per_hour }],
    turns,
    diversions: diversions_for(board.village, layout, owners),
  }
}

// A slot that's moved by its farm's travel time is a turn that she's entitled to.
proof fn slot_entitles(plan: Plan, slot: Size, turn: Turn, farms: [Farm], at: Size) {
  require slot < plan.order.size and at < farms.size
  require turn.farm == farms[at].name == plan.order[slot].farm

  spec (start, hours) = (plan.order[..slot].sum(it => it.hours), plan.order[slot].hours)

  require 0 <= start <= hours_per_week - hours
  require turn.is_within(start + hours_from_dam(farms, at), hours)

  claim plan.entitles(turn, farms)
}

// Each branch is named whenever the water at its fork belongs to a farm that it serves. No canal of
// 24 farms has over 156 pairs of a farm and a fork on its way, and a fork meets the week's end only
// once, so these stay within a rotation's 200.
fn diversions_for(village: Village, layout: Layout, owners: [Size]) -> List<Diversion> {
  var diversions = List<Diversion>()
  for at, farm in village.farms {
    if not village.starts_branch(at) { continue }
    for hour in 0..hours_per_week {
      left_dam = (hour - layout.reaches[at].hours_above).floor_mod(hours_per_week)
      if not layout.serves(at, owners.get(left_dam) else continue) { continue }
      if edit diversions.last() is some(last) and last.toward == farm.name and last.to == hour {
        last.to += 1
      } else {
        diversions.push(Diversion { toward: farm.name, from: hour, to: hour + 1 })
      }
    }
  }

  diversions
}
