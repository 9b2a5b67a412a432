import ./canal { Canal, Percent }
import ./helpers { usual_village }
import ./meeting
import ./rotation

const headgate = 0
const fork = 1
const mill = 2
const sandy_end = 3
const last_ditch = 5

// A gate that's opened out of turn. Its hours are counted from the start of the season.
data Theft { farm: Size, from: Int, to: Int, percent: Percent = 100 }

// Runs the usual village on its customary turns, and returns the findings for the last week.
fn findings_after(
  gauged: [Size],
  thefts: [Theft],
  weeks: Int = 1,
  clears: Bool = false,
) -> List<Finding> {
  village = usual_village()
  turns = rotation.customary(village)
  var canal = Canal(Layout(village)), records = List<Week>()
  for number in 1..=weeks {
    var week = Week(number, meeting.decide([], 0, [], [], 0), turns, gauged)
    if clears {
      for reach in 0..6 { canal.clear_silt(reach) }
    }

    for hour in 0..hours_per_week {
      now = canal.releases.size
      openings = List<Percent>.filled_by(6, farm => {
        if turns.is_turn_of(village.farms[farm].name, hour) { return 100 }
        thefts.first_where(it => it.farm == farm and it.from <= now < it.to)?.percent else 0
      })

      week.record_hour(12_500, canal.flow(12_500, openings))
    }

    canal.settle_silt()
    records.push(week)
  }

  findings(village, records.get(weeks - 2), records[weeks - 1])
}

fn suspects(found: [Finding]) -> List<Text> {
  found.filter(it => it.is_turn_broken).map(it => it.farms.join(", "))
}

// This is the water for Sandy End and Last Ditch.
const by_fork = Theft { farm: fork, from: 130, to: 133 }

test "each gauge narrows down who broke a turn" {
  expect suspects(findings_after([], [by_fork])).is_empty()
  expect suspects(findings_after([sandy_end], [by_fork])) == ["Headgate, Fork, Mill"]
  expect suspects(findings_after([fork, sandy_end], [by_fork])) == ["Fork, Mill"]
  expect suspects(findings_after([fork, mill, sandy_end], [by_fork])) == ["Fork"]
}

test "a gauge knows nothing of gates below it or on another branch" {
  by_mill = Theft { farm: mill, from: 130, to: 133 }
  gauged: List<Size> = [headgate, fork, mill, last_ditch]
  expect findings_after(gauged, [by_mill]) == findings_after(gauged, [])
}

test "two farms between the same gauges can't be told apart" {
  // The same water, three hours earlier.
  by_headgate = Theft { farm: headgate, from: 127, to: 130 }
  expect findings_after([sandy_end], [by_headgate]) == findings_after([sandy_end], [by_fork])
}

test "a finding says when the water went missing, and how much" {
  [found] = findings_after([fork], [Theft { farm: headgate, from: 40, to: 42 }]) else panic("one")
  expect found.short_hours == [43, 44] and found.measured_from is none

  // Five hours at 1.7% and 60 liters leave 11,181 of each hour's 12,500.
  expect found.missing_liters == 2 * 11_181

  // The first 5 hours' water would have left before the season, and 28 were Headgate's own.
  expect found.hours_judged == 168 - 5 - 28
}

test "silt is never taken for theft" {
  expect suspects(findings_after([0, 1, 2, 3, 4, 5], [], weeks: 9, clears: each(true, false)))
    .is_empty()
}

test "a theft at the end of a week shows in the next week's report" {
  late = Theft { farm: headgate, from: 167, to: 168 }
  expect suspects(findings_after([sandy_end], [late])).is_empty()
  expect findings_after([sandy_end], [late], weeks: 2)[0].short_hours == [10]
}

test "the next week's silt doesn't excuse a small theft at the end of this one" {
  // This water spends 11 of its 13 hours in the first week.
  trickle = Theft { farm: headgate, from: 159, to: 160, percent: 1 }
  expect findings_after([sandy_end], [trickle], weeks: 2)[0].short_hours == [2]
}

test "a small theft can hide behind silt that was cleared in secret" {
  trickle = Theft { farm: fork, from: 130, to: 160, percent: 2 }
  expect suspects(findings_after([sandy_end], [trickle])).size == 1
  expect suspects(findings_after([sandy_end], [trickle], clears: true)).is_empty()
}
