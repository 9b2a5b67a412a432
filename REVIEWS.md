# Reviews

## 2027-01-09, at cd049f6
**No bug found.**

### For the owner to decide
Each of these happened on the built server. They follow from rules or gaps that NOTES.md or README.md gives, but could hurt a player. They're in the default village, and "the draft" is 12,500 liters an hour with 28 hours each, from Headgate to Last Ditch.

1. **An author can swap her proposal just before the vote** (open question 2). Headgate proposes the draft, and Last Ditch reads it. Headgate corrects it to 1,000,000 liters an hour, with the only turn her own. Mill and Last Ditch then vote `{"proposal": 1}`, and see no `outdated_vote`. It's adopted, the season's reservoir is emptied in that week, and they get nothing. Should a ballot say which wording it's for?
2. **A correction can make the count show one farmer's ballot.** Headgate and Mill vote for the facilitator's proposal. She corrects it by reordering its turns, and then Last Ditch votes. The count is 1 if Last Ditch was for it, and 0 if she wasn't. The author needs to know who voted after the correction, which is easy in a room. NOTES.md warns only of unanimous votes and two-player meetings. Is that within rule 5?
3. **Changing the rotation can give the tail's water to a neighbor.** Week 1 runs the draft, and week 2 the same draft with Last Ditch moved to the front. Everyone keeps her turn. In the first 9 hours of week 2, Acacia gets 90,701 liters from Last Ditch's slot of week 1, and no finding shows it. Last Ditch was forecast 245,150 liters from that slot, and gets 115,167. Week 2's forecast leaves out last week's water, so it doesn't warn the meeting. Should rule 9 hold across a change of rotation, or the forecast show the loss?
4. **An author can sink a proposal that everyone voted for** (open question 1). With all three players' votes on it, she reorders its turns just before the close. The count is 0, and nothing in the minutes says why.
5. **`is_turn_broken: false` doesn't clear the farms that a finding names.** Under the draft, with a gauge at Sandy End, Headgate takes all the water of Acacia's and Last Ditch's slots. The finding names Headgate, Fork and Mill, and says that no turn was broken. And with a reservoir of 1,000,000,000 liters and a gauge at Fork, Headgate clears her own reach in week 8 and takes 45% out of turn. That's 2,174,742 liters, and the finding has 0 missing.
6. **A player can leave with her gate open.** Headgate opens it for the whole week and leaves. Nobody can shut it, and Mill and Last Ditch get nothing that week.
7. **Whoever has the unused invitations can block a vote.** Three new accounts take the empty farms and don't vote, so a gauge that all three real players wanted isn't bought. Nobody can remove them. A player with a second code can also leave, take that farm and make two more proposals in the same meeting.

README.md also warns that anyone can sign up and fill the server. Sign-up is open, but I didn't try to fill it.

### What was tried
- **Generated seasons:** 1,007 games (4,164 weeks) on canals of 2 to 24 farms, against a separate model, with drafts, diversions, corrections, thefts, clearing, leavers and kills. Readings, fields, forecasts, counts and the fund all matched. No finding accused an honest stretch, and no farm got another's slot while a draft stayed in force.
- **Callers:** an outsider on every route of a game, repeated idempotency keys across a kill, a deleted account's name taken again, and paging past 50 games. Callers raced to propose, close, clear, run, take a seat and pass the limit of 50 games.
- **Input:** README.md's commands, odd proposal and week numbers, malformed ballots, huge slots, and names with other scripts, control characters and look-alikes.
- **The largest game:** 24 farms, 16 weeks, 50 full rotations and 24 outdated votes, with all players calling at once. Nothing was refused, and the slowest reply took 1.5 s.
- **The store:** ballots saved by the build before corrections still count, and go out of date when they should. A linked folder works, a second server on it doesn't start, and writes get 503 once it's replaced. A log that's empty or missing stops the start. One that's cut short after a kill is taken for a torn write: the server starts at an earlier hour, and only its log says so.
