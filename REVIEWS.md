# Reviews

## 2027-01-09, at 556c0ee
**No bug found in the program.** This review looked where the one below didn't, whose seven gaps are still open.

**One figure in README.md is too low.** It says that an account can hold "tens of megabytes of games". One facilitator's 50 games took about 310 MB of memory, with a second account that took each farm in turn and proposed twice from it. Each game had 24 farms with 80-byte names, 15 weeks played, 50 full rotations and 24 outdated votes. Building them took 73 s.

### For the owner to decide
Each of these happened on the built server. They're in the default village, with players at Headgate, Mill and Last Ditch.

1. **An author can read a ballot from how long replies take.** README.md leaves timing out of its proofs, but rule 5 says that nobody else sees a ballot. Headgate proposes a draft with its entries repeated up to the limits, and the facilitator makes a second proposal. Before and after Mill votes, Headgate "corrects" hers to the same rotation, which no player can see, and times 150 of her own `PUT G/crop`. They get about 40 µs slower if Mill voted for hers. In three runs, that told Mill's ballot in 78, 69 and 68 of 80 meetings. Without the correction it was 46 and 49, and with a plain draft 52, which are little better than guesses. This was on the server's own machine, and I didn't try it over a network. Should rule 5 cover timing?
2. **The server's log shows who cleared silt, and who changed her gate.** Each write leaves a line such as `audit: attempt … POST /games/:id/weeks/:week/clearing caller MEMBER on GAME`, and a refused one leaves a second line. Members appear in the order that they took their seats. A gate keeps its turns by itself, so a change points to a thief, with no gauge. That's the library's way of logging, but a facilitator who runs `tmp/main` as README.md says has it on her screen. Should README.md warn her, or the log leave it out?
3. **Voting again after a correction can lose a gauge.** All three vote `{"proposal": 1, "gauges": ["Mill"]}`, and the facilitator corrects the proposal. README.md says to vote again, and that "the ballot's gauges count either way". They each send `{"proposal": 1}`, which replaces the whole ballot, so the gauge gets 0 votes and isn't bought. Should README.md say to send the gauges again?
4. **An unused invitation is a free gauge, even after the harvest.** NOTES.md trusts the facilitator with this, but it works for anyone who has a code. In a season of one week with no gauges, Headgate takes 30% out of turn from hour 40 to 45. After the harvest, a new account takes Fork, and its `received_by_hour` drops from 11,181 to 7,774 in just hours 43 to 47. Only Headgate is above Fork. Should invitations end with the season?
5. **A wrong password doesn't stop `DELETE /me` just after a login.** The facilitator sent one, got 204, and her players' game was gone. No password is needed for ten minutes after a login, which neither README.md nor NOTES.md says. Should one that's sent be checked?

### What was tried
- **Findings and harvests, exactly:** 1,500 generated games of 2 to 12 farms, against a separate model, with several thieves, clearing, diversions, gauges bought late, and gates changed in midweek. All 33,271 findings matched in their hours and liters, including 1,785 second findings, and so did all 10,463 harvests.
- **Filling the server:** with `STET_MEMORY=700M`, 125 large games from four accounts filled it in 106 s. It started again after a kill with its data, but then another village's run and login got 507, until one of those accounts was deleted. There's no route by which an operator could delete it.
- **Large accounts:** with those 50 games, listing them, restarting and leaving them all each took under a second. Deleting the facilitator freed the memory.
- **Accounts and HTTP:** logging out with two sessions and across a kill, 30 wrong passwords, 80 sign-ups from one address, names that differ in case, writes from another site, odd ids and `from`s, and malformed gate plans. One idempotency key was tried on another game, by another member, and after logging out.
- **Stopping while busy:** five SIGTERMs, five kills and a store that couldn't grow, each with eight games running hour by hour. No acknowledged hour was lost, and none was run twice.
- **Other builds:** a store from 070614d, the first finished build, played on from an open meeting to the same reports and harvests. That build and the one before corrections both refuse to start on today's store, and leave it intact.

## 2027-01-09, at cd049f6
**No bug found.**

### For the owner to decide
Each of these happened on the built server. They follow from rules or gaps that NOTES.md or README.md gives, but could hurt a player. They're in the default village, and "the draft" is 12,500 liters an hour with 28 hours each, from Headgate to Last Ditch.

1. **An author can swap her proposal just before the vote** (open question 2). Headgate proposes the draft, and Last Ditch reads it. Headgate corrects it to 1,000,000 liters an hour, with the only turn her own. Mill and Last Ditch then vote `{"proposal": 1}`, and see no `outdated_vote`. It's adopted, the season's reservoir is emptied in that week, and they get nothing. Should a ballot say which wording it's for?
2. **A correction can make the count show one farmer's ballot.** Headgate and Mill vote for the facilitator's proposal. She corrects it by reordering its turns, and then Last Ditch votes. The count is 1 if Last Ditch was for it, and 0 if she wasn't. The author needs to know who voted after the correction, which is easy in a room. NOTES.md warns only of unanimous votes and two-player meetings. Is that within rule 5?
3. **Changing the rotation can give the tail's water to a neighbor.** Week 1 runs the draft, and week 2 the same draft with Last Ditch moved to the front. Everyone keeps her turn. In the first 9 hours of week 2, Acacia gets 90,701 liters from Last Ditch's slot of week 1, and no finding shows it. Last Ditch was forecast 245,150 liters from that slot, and gets 115,167. Week 2's forecast leaves out last week's water, so it doesn't warn the meeting. Should rule 9 hold across a change of rotation, or the forecast show the loss?
4. **An author can sink a proposal that everyone voted for** (open question 1). With all three players' votes on it, she reorders its turns just before the close. The count is 0, and nothing in the minutes says why.
5. **`is_turn_broken: false` doesn't clear the farms that a finding names.** Under the draft, with a gauge at Sandy End, Headgate takes all the water of Acacia's and Last Ditch's slots. The finding names Headgate, Fork and Mill, and says that no turn was broken. And with a reservoir of 1,000,000,000 liters and a gauge at Fork, Headgate clears her own reach in week 8 and takes 45% out of turn. That's 2,174,742 liters, and the finding has 0 missing.
6. **A player can leave with her gate open.** Headgate opens it for the whole week and leaves. Nobody can shut it, and Mill and Last Ditch get nothing that week.
7. **Whoever has the unused invitations can block a vote.** Three new accounts take the empty farms and don't vote, so a gauge that all three real players wanted isn't bought. Nobody can remove them. A player with a second code can also leave, take that farm and make two more proposals in the same meeting.

README.md also warns that anyone can sign up and fill the server. Sign-up is open, but I didn't try to fill it.

### What was tried
- **Generated seasons:** 1,007 games (4,164 weeks) on canals of 2 to 24 farms, against a separate model, with drafts, diversions, corrections, thefts, clearing, leavers and kills. Readings, fields, forecasts, counts and the fund all matched. No finding accused an honest stretch, and no farm got another's slot while a draft stayed in force.
- **Callers:** an outsider on every route of a game, repeated idempotency keys across a kill, a deleted account's name taken again, and paging past 50 games. Callers raced to propose, close, clear, run, take a seat and pass the limit of 50 games.
- **Input:** README.md's commands, odd proposal and week numbers, malformed ballots, huge slots, and names with other scripts, control characters and look-alikes.
- **The largest game:** 24 farms, 16 weeks, 50 full rotations and 24 outdated votes, with all players calling at once. Nothing was refused, and the slowest reply took 1.5 s.
- **The store:** ballots saved by the build before corrections still count, and go out of date when they should. A linked folder works, a second server on it doesn't start, and writes get 503 once it's replaced. A log that's empty or missing stops the start. One that's cut short after a kill is taken for a torn write: the server starts at an earlier hour, and only its log says so.
