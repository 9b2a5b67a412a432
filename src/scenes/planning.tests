// Forecasts and drafts, with which a meeting plans its rotation.
import json
import server/scenarios { Reply }
import ../main { with_server }
import ../village { Farm, Setup }
import ./helpers {
  Table, all_to_the_mill, always_open, diverting, equal_slots, head_first, new_table, plan_of,
  refusal, season_of, sign_up, tail_first, three_farms,
}

with scenarios

test "the meeting can compare a proposal with the rotation in force" {
  with_server(() => {
    table = new_table(["Headgate"])
    expect table.propose(table.facilitator, all_to_the_mill).status() == 201
    seen = table.forecasts(table.farmers["Headgate"])
    expect seen.int_at("current.released_liters") == 168 * 12_500
    expect seen.int_at("proposals.0.farms.2.liters")
      == seen.int_at("proposals.0.delivered_liters")
      > 0
  })
}

test "a rotation can be tried in any phase, and has the forecast of a proposal" {
  with_server(() => {
    table = new_table(["Headgate"], season_of(weeks: 2))
    headgate = table.farmers["Headgate"]
    for week in 1..=2 {
      expect table.propose(headgate, all_to_the_mill, week).status() == 201
      proposed = table.forecasts(headgate).json_at("proposals.0")
      expect table.try_rotation(headgate, all_to_the_mill).body == proposed
      expect table.close_meeting(week).status() == 200 and table.run(week, 100).status() == 200
      expect table.try_rotation(table.facilitator, all_to_the_mill).body == proposed
      expect table.run(week).status() == 200
    }

    expect table.try_rotation(headgate, all_to_the_mill).int_at("released_liters") == 200_000
    stray = all_to_the_mill.replace("Mill", "Nowhere")
    expect refusal(table.try_rotation(headgate, stray)) == "400 unknown_farm"

    rotation = each(all_to_the_mill, diverting("Nowhere"))
    expect refusal(table.try_rotation(sign_up("bo"), rotation)) == "404 not_found"
  })
}

test "a forecast shows the water that will miss the harvest" {
  with_server(() => {
    table = new_table(three_farms, season_of(weeks: 1))
    seen = table.forecasts(table.facilitator)
    totals = ["released", "delivered", "lost", "spilled", "in_canal"]
    expect totals.map(it => seen.int_at("current.{it}_liters"))
      == [2_100_000, 1_566_488, 388_479, 0, 145_033]
    expect seen.int_at("current.farms.5.liters") == 170_109
  })
}

// Mill proposes the rotation, and everyone votes for it.
fn Table.propose_and_vote(self, week: Int, rotation: Str) {
  expect @propose(@farmers["Mill"], rotation, week).status() == 201
  for _, farmer in @farmers { expect @vote(farmer, `{"proposal":1}`, week).status() == 204 }
}

// Each farm's figure, in the forecast at this place in the reply.
fn from_last_week(reply: Reply, at: Str) -> List<Int> {
  List.filled_by(6, farm => reply.int_at("{at}.farms.{farm}.from_last_week_liters"))
}

test "a forecast shows who gets last week's water, whatever was done in private" {
  has_secrets = each(false, true)
  with_server(() => {
    table = new_table(three_farms)
    mill = table.farmers["Mill"]
    table.propose_and_vote(1, table.drafted_at(12_500))
    for at in ["current", "proposals.0"] {
      expect from_last_week(table.forecasts(mill), at) == [0; 6]
    }

    expect table.close_meeting(1).status() == 200
    if has_secrets {
      expect table.set_gate(table.farmers["Headgate"], always_open).status() == 204
      expect table.clear_silt(mill, "Acacia").status() == 204
    }

    expect table.run(1, 100).status() == 200
    expect from_last_week(table.forecasts(mill), "current") == [0; 6]
    expect table.run(1).status() == 200

    draft = table.draft(mill, equal_slots(tail_first))
    table.propose_and_vote(2, draft.json_at("rotation"))
    seen = table.forecasts(mill)
    expect from_last_week(seen, "current") == [0, 0, 0, 0, 0, 129_983]
    expect seen.int_at("current.farms.5.liters") == 233_587
    expect from_last_week(seen, "proposals.0") == [0, 0, 0, 0, 90_701, 0]
    expect seen.int_at("proposals.0.farms.5.liters") == 236_348

    proposed = seen.json_at("proposals.0")
    expect draft.json_at("forecast") == proposed
    expect table.try_rotation(mill, draft.json_at("rotation")).body == proposed
    expect table.close_meeting(2).status() == 200 and table.run(2, 100).status() == 200
    expect table.forecasts(mill).json_at("current") == proposed
  })
}

test "a forecast has no water from last week if the dam had stopped in time" {
  with_server(() => {
    table = new_table(three_farms, `{"name":"Dryford","reservoir_liters":1750000}`)
    table.propose_and_vote(1, table.drafted_at(12_500))
    expect table.close_meeting(1).status() == 200
    ran = table.run(1)
    expect ran.int_at("released_by_hour.139") == 12_500 and ran.int_at("released_by_hour.140") == 0

    table.propose_and_vote(2, table.drafted_at(12_500, tail_first))
    seen = table.forecasts(table.facilitator)
    for at in ["current", "proposals.0"] { expect from_last_week(seen, at) == [0; 6] }
  })
}

test "drafting and trying are free, and a draft can be proposed as it stands" {
  with_server(() => {
    table = new_table(["Headgate"])
    (headgate, plan) = (table.farmers["Headgate"], equal_slots(head_first))
    before = headgate.get(table.game).body
    draft = table.draft(headgate, plan)
    expect draft.status() == 200 and draft.int_at("forecast.delivered_liters") == 1_720_694

    (rotation, promised) = (draft.json_at("rotation"), draft.json_at("forecast"))
    undiverted = "\{\"releases\":{draft.json_at("rotation.releases")},"
      + "\"turns\":{draft.json_at("rotation.turns")}}"
    for _ in 0..5 {
      expect table.try_rotation(headgate, rotation).body == promised
      tried = table.try_rotation(headgate, undiverted)
      expect tried.int_at("spilled_liters") == 468_335 and tried.int_at("farms.5.liters") == 114_766
    }

    expect headgate.get(table.game).body == before
    for _ in 0..2 { expect table.propose(headgate, rotation).status() == 201 }

    expect table.forecasts(headgate).json_at("proposals.0") == promised
    expect table.try_rotation(headgate, rotation).body == promised

    outsider = sign_up("bo")
    expect refusal(table.draft(outsider, plan)) == "404 not_found"
    expect refusal(table.try_rotation(outsider, rotation)) == "404 not_found"
  })
}

// A search found this canal and this order, which need 29 turns and 105 diversions.
test "a draft can be proposed though JSON writes each byte of its names as six" {
  above = [-1, -1, 1, 1, 3, 3, 0, 5, 7, 8, 7, 0, 11, 11, 13, 13, 15, 15, 17, 17, 19, 8, 5, 19]
  lengths = [1, 5, 4, 1, 1, 1, 1, 1, 1, 1, 1, 6, 3, 6, 1, 6, 6, 2, 1, 2, 1, 3, 5, 6]
  slots = [11, 21, 7, 1, 17, 2, 4, 2, 12, 7, 7, 10, 8, 2, 4, 6, 1, 2, 15, 3, 8, 2, 10, 6]
  order = [15, 22, 19, 1, 16, 2, 17, 3, 0, 12, 8, 13, 4, 18, 10, 11, 21, 23, 5, 20, 7, 14, 9, 6]
  names = List.filled_by(24, at => "\u{1}".repeat(78) + at.zero_pad(2))
  farms = List.filled_by(24, at => {
    Farm { name: names[at], below: names.get(above[at]), hours: lengths[at] }
  })

  with_server(() => {
    table = new_table([], json.encode(Setup { name: "Escapes", farms }))
    (fay, plan) = (table.facilitator, plan_of(order.map(at => (names[at][..], slots[at]))))
    rotation = table.draft(fay, plan).json_at("rotation")
    expect rotation.size > 65_536
    expect table.try_rotation(fay, rotation).status() == 200
    expect table.propose(fay, rotation).status() == 201
    expect table.correct(fay, 1, rotation).status() == 200
  })
}

test "a draft is refused for a bad order or flow, in any phase" {
  with_server(() => {
    table = new_table([], season_of(weeks: 1))
    fay = table.facilitator
    phase = each("meeting", "watering", "harvested")
    if phase != "meeting" { expect table.close_meeting(1).status() == 200 }
    if phase == "harvested" { expect table.run(1).status() == 200 }

    for (plan, expected) in [
      (plan_of([("Mill", 1), ("Mill", 1)]), "400 repeated_farm"),
      (plan_of([("Mill", 100), ("Acacia", 69)]), "400 too_many_hours"),
      (plan_of([("Nowhere", 1)]), "400 unknown_farm"),
    ] {
      expect refusal(table.draft(fay, plan)) == expected
    }

    expect table.draft(fay, plan_of([])).status() == 400
    for hours in [0, -1] {
      expect table.draft(fay, plan_of([("Mill", hours)])).status() == 400
    }

    for (flow, status) in [(-1, 400), (0, 200), (1_000_000, 200), (1_000_001, 400)] {
      expect table.draft(fay, plan_of([("Mill", 100), ("Acacia", 68)], flow)).status() == status
    }
  })
}
