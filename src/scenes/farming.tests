// What a farmer does on her own farm, and what she sees there.
import server/scenarios
import ../main { with_server }
import ./helpers { always_open, new_table, refusal, restart, season_of, three_farms }

with scenarios

test "a farmer plants, waters, clears silt and sees her harvest" {
  with_server(() => {
    table = new_table(["Headgate", "Fork"], season_of(weeks: 1))
    (headgate, fork) = (table.farmers["Headgate"], table.farmers["Fork"])
    expect table.plant(headgate, "onions").status() == 204
    expect table.plant(headgate, "kelp").status() == 400
    for voter in [fork, headgate] {
      expect table.vote(voter, `{"gauges":["Fork"]}`).status() == 204
    }

    expect table.close_meeting(1).status() == 200

    expect table.set_gate(headgate, `{"open":[{"from":9,"to":3}]}`).status() == 400
    expect table.set_gate(headgate, always_open).status() == 204
    expect table.clear_silt(fork, "Fork").status() == 204
    expect refusal(table.clear_silt(fork, "Mill")) == "409 has_worked"
    expect table.run(1).json_at("findings.0.farms") == `["Headgate"]`
    expect fork.get(table.week(1)).json_at("findings.0.is_turn_broken") == "true"

    restart()
    (wet, dry) = (table.farm_of(headgate), table.farm_of(fork))
    expect wet.text_at("crop") == "onions" and wet.int_at("harvest.kg") == 10_000
    expect dry.int_at("received_liters") == 0 and dry.int_at("silt") == 0
    expect dry.int_at("harvest.lost_wages") == 20
    expect refusal(table.farm_of(table.facilitator)) == "403 farmers_only"
    expect refusal(table.set_gate(headgate, always_open)) == "409 season_is_over"
  })
}

test "a gate that's left open floods one field, and leaves another dry" {
  with_server(() => {
    table = new_table(three_farms)
    (headgate, last_ditch) = (table.farmers["Headgate"], table.farmers["Last Ditch"])
    expect table.plant(headgate, "millet").status() == 204
    expect table.plant(last_ditch, "onions").status() == 204
    expect table.close_meeting(1).status() == 200
    expect table.set_gate(headgate, always_open).status() == 204
    expect table.run(1).status() == 200

    (flooded, dry) = (table.farm_of(headgate), table.farm_of(last_ditch))
    fields = ["received_liters", "drained_liters", "soil_mm", "expected_kg", "silt"]
    expect fields.map(it => flooded.int_at(it)) == [1_985_194, 1_283_594, 80, 1_500, 32]
    expect fields.map(it => dry.int_at(it)) == [0, 0, 0, 3_120, 32]
    expect flooded.json_at("harvest") == "null" and dry.json_at("harvest") == "null"
  })
}

test "a gate stays open when its farmer leaves, and goes back to its turns next week" {
  with_server(() => {
    table = new_table(three_farms)
    (headgate, mill) = (table.farmers["Headgate"], table.farmers["Mill"])
    expect table.close_meeting(1).status() == 200
    expect table.set_gate(headgate, always_open).status() == 204
    expect table.leave(headgate).status() == 204
    expect table.run(1).status() == 200
    expect table.farm_of(mill).int_at("received_liters") == 0

    expect table.close_meeting(2).int_at("meeting.players") == 2
    expect table.run(2).status() == 200
    expect table.farm_of(mill).int_at("received_liters") == 280_168
  })
}
