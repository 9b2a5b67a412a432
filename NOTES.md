# Notes

## Rules that must always hold
1. Water released always equals water delivered, lost, spilled and still in the canal.
2. No field receives water before it could have traveled there.
3. Nobody else sees or changes my soil, my harvest, my gate, my ballot or my work on the silt. Public reports reveal a broken turn only as precisely as the installed gauges allow, and neither the log nor a forecast shows anyone's private moves.
4. A report never says that a turn was broken unless one of the farms that it names broke one.
5. The rotation changes, and a gauge is bought, only if most of the players voted for it, and the meeting never spends money that it doesn't have. My vote is accepted only for the version that I named, and nobody but its author changes a proposal. A correction changes nothing if it's refused or is to the rotation that the proposal already has, and never gives anyone more than two proposals in a meeting.
6. A move that the service has accepted is never lost, and no hour is run twice.
7. While a fork is diverted, no water enters a branch that isn't named.
8. Under a drafted rotation, week after week with turns kept, no farm gets water from another's slot.
9. A wrong password deletes nothing.

## Other rules

### People
- A member has one farm in a game. The facilitator sees no more than the meeting does, even after the harvest.
- An invitation works once, and can't be withdrawn. A player can't be removed, so one who stays away counts against every majority.
- A farm whose player leaves, or deletes her account, can't be taken again. Its gate keeps her plan until the week ends, and her ballot isn't counted.
- Deleting a facilitator's account deletes her games. A deleted account's games and seats go shortly afterward, but it stops counting in a meeting at once.
- `DELETE /me` looks for its password only in the body's `password`. A null counts as none. An empty one is wrong, and so is one that isn't a string. After five wrong ones, a member gets one try every 30 seconds.

### Meetings
- A proposal can't be withdrawn, but may be corrected any number of times. Even reordering one of its lists outdates the votes for it, including its author's own.
- A farmer's own ballot shows its `version` only if she sent one. A proposal that was saved before there were versions is version 1.
- If the fund can't pay for every gauge with a majority, those with the most votes are bought, and then those listed first. A gauge reads from the week in which it's bought.

### Water and fields
- Turns may overlap. Of overlapping releases the largest applies, and of overlapping openings the widest. A gate's new plan only affects hours that haven't been run.
- The reservoir is never refilled, and there's no rain. By default it has 350,000 liters for each farm and week, in a season of 8 weeks. When it's empty, the dam stops.
- The customary rotation spreads the reservoir evenly over the season, up to what a clean reach carries.
- If diversions name several of a fork's branches in one hour, just those share the water, by the number of farms on each. Naming one twice counts once. Water that passes the last gate of a branch is spilled.
- Water meets the diversions that are in force when it reaches a fork, even if it left the dam last week. Water that's already in a branch flows on.
- A clean reach carries 6,000 liters an hour for each farm in the village, and loses 60 liters an hour on top of its seepage. Silt starts at 20 and grows by 12 a week, up to 100, where it halves the reach's capacity and adds 25 to its seepage.
- A farmer sees the silt in the reach that leads to her own gate, but not who cleared it. The meeting sees no silt.
- Soil starts with 30 mm of water and holds 80. Any more drains away, and does no harm. Earnings can be negative. Every farm gets a share of the fund, rounded down, whether or not it has a player.

### Findings and forecasts
- A finding supposes that no silt was ever cleared. It names the farms above a fork even if the other branch's gauge suggests that they took nothing.
- A finding doesn't judge water that passed one of its farms in her turn, or that was diverted away above its own stretch. Water is judged in the week when it reaches the gauge.
- A forecast follows the current week's whole release, whenever it's read, with its turns and diversions repeating in the next week. In the season's last week, what won't arrive by the harvest is `in_canal_liters`.
- Last week's water is in none of a forecast's totals. It goes by what the dam really released, and by last week's own rotation until that week ended.

### Limits and refusals
- A rotation has at most 168 releases, 200 turns and 200 diversions, and a gate's plan at most 200 openings. A request's body is at most 64 KiB, or 128 KiB if it's a rotation, so that any draft fits.
- A member may use 10,000 `idempotency-key`s a day. A repeat gets the first reply if that was at most 16 KiB, and otherwise 409 `already_done`.
- A move names its week, and is refused in any other.
- A correction is refused for its time, and then for `unknown_proposal`, `not_your_proposal` or its rotation, in that order.
- A ballot is refused for its time, then for `unknown_proposal`, then for its gauges, and last for `proposal_has_changed`.
- A draft's order is refused if it's empty or has a slot under one hour, and then for `unknown_farm`, `repeated_farm` or `too_many_hours`, in that order.
