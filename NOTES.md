# Notes

## Open questions about the spec
1. **Two teams that met have both left, and one's results stand while the other's are voided.**
   Their match can't both stand and be voided, so "all stand or all voided" can't hold of both
   teams. Voiding wins, whichever left first. So nobody ever keeps points from a voided team.
2. **The spec doesn't give the league's rule.** Each season sets a percentage, 50 by default. A
   leaving team's results stand if it has played at least that share of its matches.
3. **Whose record does a merged side have?** The secretary names the team that continues, which
   keeps its own results. The team that joins it leaves under the same rule as one that withdraws,
   and its points aren't handed on.
4. **Which fixtures are surplus after a merger?** Only those that the merged side can't play: the
   one against itself, and any in a round where it has a match already. It takes over the rest, so
   it can meet an opponent more often than the draw said.
5. **Does a bye earn points?** No. Some leagues award a walkover, but the spec speaks only of byes.

## Rules that must always hold
1. No team is ever scheduled against itself, or twice in one round.
2. A team that leaves has all its results stand or all of them voided, by how much it played.
3. No two players of a team wear the same number, and in a merger the longer-registered player keeps
   a contested one.
4. Nobody turns up to play a team that has left, and no field or referee is held for a match that's
   off.
5. A departure loses no player and no score, and doesn't touch a match between two other teams.
6. Every team is told of each change to its fixtures, results, shirts and place in the table.
7. Only a team's captain changes its roster, only a match's referee enters its result, and only the
   secretary records a departure. The secretary may stand in for either of the others.
