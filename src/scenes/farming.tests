// What a farmer does on her own farm, and what she sees there.
import server/scenarios
import ../main { with_server }
import ./helpers { always_open, new_table, refusal, restart, season_of }

with scenarios

test "a farmer plants, waters, clears silt and sees her harvest" {
  with_server(() => {
    table = new_table(["Headgate", "Fork"], season_of(weeks: 1))
    (headgate, fork) = (table.farmers["Headgate"], table.farmers["Fork"])
    expect table.plant(headgate, "onions").status() == 204
    expect table.plant(headgate, "kelp").status() == 400
    for voter in [fork, headgate] {
      expect table.vote(voter, `{"gauges":["Fork"]}`).status() == 204
    }

    expect table.close_meeting(1).status() == 200

    expect table.set_gate(headgate, `{"open":[{"from":9,"to":3}]}`).status() == 400
    expect table.set_gate(headgate, always_open).status() == 204
    expect table.clear_silt(fork, "Fork").status() == 204
    expect refusal(table.clear_silt(fork, "Mill")) == "409 has_worked"
    expect table.run(1).json_at("findings.0.farms") == `["Headgate"]`
    expect fork.get(table.week(1)).json_at("findings.0.is_turn_broken") == "true"

    restart()
    (wet, dry) = (table.farm_of(headgate), table.farm_of(fork))
    expect wet.text_at("crop") == "onions" and wet.int_at("harvest.kg") == 10_000
    expect dry.int_at("received_liters") == 0 and dry.int_at("silt") == 0
    expect dry.int_at("harvest.lost_wages") == 20
    expect refusal(table.farm_of(table.facilitator)) == "403 farmers_only"
    expect refusal(table.set_gate(headgate, always_open)) == "409 season_is_over"
  })
}
