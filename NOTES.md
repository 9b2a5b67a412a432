# Notes

## Open questions
- **Should the facilitator get a debrief?** The spec gives the meeting only its gauges, and the facilitator sits in the meeting. So she sees no more than it does, even after the harvest. That includes the season's totals of water delivered, lost and spilled, since comparing them with an honest season would give away a broken turn.
- **Should a broken turn be punished?** The spec names no fine, so there's none. What to do about a report is left to the people in the room.

## Rules that must always hold
1. Water released always equals water delivered, lost, spilled and still in the canal.
2. No field receives water before it could have traveled there.
3. Public reports reveal a broken turn only as precisely as the installed gauges allow.
4. A report never says that a turn was broken unless one of the farms that it names broke one.
5. Nobody else sees or changes my soil, my harvest, my gate, my ballot or my work on the silt.
6. The rotation changes, and a gauge is bought, only if most of the players voted for it. The meeting never spends money that it doesn't have.
7. A move that the service has accepted is never lost, and no hour is run twice.
