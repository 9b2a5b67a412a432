# Notes

## Open questions
None.

## Rules that must always hold
1. Water released always equals water delivered, lost, spilled and still in the canal.
2. No field receives water before it could have traveled there.
3. Public reports reveal a broken turn only as precisely as the installed gauges allow.
4. A report never says that a turn was broken unless one of the farms that it names broke one.
5. Nobody else sees or changes my soil, my harvest, my gate, my ballot or my work on the silt.
6. The rotation changes, and a gauge is bought, only if most of the players voted for it. The meeting never spends money that it doesn't have.
7. A move that the service has accepted is never lost, and no hour is run twice.
8. While a fork is diverted, no water enters a branch that isn't named.
9. Under a drafted rotation, week after week with turns kept, no farm gets water from another's slot.
10. Nobody but its author changes a proposal. A refused correction changes nothing, nor does one to the rotation that the proposal already has, and correcting never gives anyone more than two proposals in a meeting.
11. My vote is accepted only for the version that I named.
12. Neither the log nor a forecast shows anyone's private moves.
13. A wrong password deletes nothing.

## Other rules
- The facilitator doesn't farm or vote, and a member has one farm in a game.
- The facilitator gets no debrief. She sees no more than the meeting does, even after the harvest, and that includes the season's totals of water delivered, lost and spilled.
- There's no fine for a broken turn. What to do about a report is left to the people in the room.
- The facilitator is trusted with the invitations, though under other accounts she could take the empty farms, vote with them and read their water. She can't withdraw an invitation or remove a player, so a code that leaks stays good, and a player who stays away counts against every majority.
- An invitation works once, at any point in the season. A farm whose player leaves, or deletes her account, can't be taken again. Its gate keeps her plan until the week ends, and her ballot isn't counted.
- Deleting a facilitator's account deletes her games. A deleted account's games and seats go shortly afterward, but it stops counting in a meeting at once.
- `DELETE /me` looks for its password only in the body's `password`. A null counts as none. An empty one is wrong, and so is one that isn't a string. After five wrong ones, a member gets one try every 30 seconds.
- Each farm, and the facilitator, may make two proposals a meeting, and can't withdraw them. She may correct them as often as she likes while the meeting is open. A correction is refused for its time, and then for `unknown_proposal`, `not_your_proposal` or its rotation, in that order.
- A rotation has at most 168 releases, 200 turns and 200 diversions, and a gate's plan at most 200 openings. A request's body is at most 64 KiB, or 128 KiB if it's a rotation, so that any draft fits.
- A farmer may change her ballot until the meeting closes. Not voting counts as wanting no change. Every meeting announces its counts, however small it is. So a unanimous vote isn't secret, and with two players each can work out the other's ballot.
- A vote is for the rotation that its proposal had when it was cast. While the proposal says anything else, even in the order of its lists, the vote counts as wanting no change, and that goes for the author's own too. It counts again if the proposal is put back, or she votes again. The ballot's gauges count either way. So even a small fix needs a new vote, and an author can sink her own proposal by correcting it just before the count. The owner accepts that.
- A ballot is refused for its time, then for `unknown_proposal`, then for its gauges, and last for `proposal_has_changed`. Her farm shows its `version` only if she sent one. A proposal that was saved before there were versions is version 1.
- If the fund can't pay for every gauge with a majority, those with the most votes are bought, and then those listed first. A gauge reads from the week in which it's bought.
- Turns may overlap. Of overlapping releases the largest applies, and of overlapping openings the widest.
- A move names its week, and is refused in any other. A gate's new plan only affects hours that haven't been run.
- The reservoir is never refilled, and there's no rain. By default it has 350,000 liters for each farm and week, in a season of 8 weeks. When it's empty, the dam stops.
- The customary rotation spreads the reservoir evenly over the season, up to what a clean reach carries. So with a very large reservoir, a silted canal overflows.
- A fork that isn't diverted divides water by the number of farms on each branch, whoever's turn it is. If diversions name several of its branches in one hour, just those share the water in that way, and naming one twice counts once. Water that passes the last gate of a branch is spilled, and so is what a branch can't hold.
- Water meets the diversions that are in force when it reaches a fork, even if it left the dam last week. Water that's already in a branch flows on.
- A clean reach carries 6,000 liters an hour for each farm in the village, and loses 60 liters an hour on top of its seepage. Silt starts at 20 and grows by 12 a week, up to 100, where it halves the reach's capacity and adds 25 to its seepage.
- Soil starts with 30 mm of water and holds 80. Any more drains away, and does no harm. Earnings can be negative. Every farm gets a share of the fund, rounded down, whether or not it has a player.
- A farmer sees the silt in the reach that leads to her own gate, but not who cleared it. The meeting sees no silt.
- A finding uses two gauges, or a gauge and the dam, and accuses only when no honest play could explain an hour's reading. It supposes that no silt was ever cleared, so a farmer who has cleared a choked reach can take half of a full canal unreported. It names farms above a fork even if the other branch's gauge suggests that they took nothing.
- A finding doesn't judge water that passed one of its farms in her turn, or that was diverted away at any fork between the dam and its gauge, even one above its own stretch. Water is judged in the week when it reaches the gauge.
- A forecast also supposes that no silt was cleared, and follows the current week's whole release, whenever it's read, until that has left the canal. Its turns and diversions repeat in the next week. Last week's water is only in `from_last_week_liters`, and in none of its totals. That goes by what the dam really released, and by last week's own rotation until that week ended. In the season's last week, what won't arrive by the harvest is `in_canal_liters`.
- Trying a rotation or drafting one changes nothing, uses no proposal and draws only on what the meeting knows. A draft's order is refused if it's empty or has a slot under one hour, and then for `unknown_farm`, `repeated_farm` or `too_many_hours`, in that order.
- A member may use 10,000 `idempotency-key`s a day. A repeat gets the first reply if that was at most 16 KiB, and otherwise 409 `already_done`.
