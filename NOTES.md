# Notes

## Rules that must always hold
1. No team is ever scheduled against itself, or twice in one round.
2. A team that leaves has all its results stand or all of them voided, by how much it played.
   The only exception is that nobody keeps points from a voided team. A match against one is void,
   whichever left first, even for a team whose results stand.
3. No two players of a team wear the same number, and in a merger the longer-registered player keeps
   a contested one.
4. Nobody turns up to play a team that has left, and no field or referee is held for a cancelled match
   or a walkover. A walkover is only ever held by a team that's still in the league, against one that
   has left and whose results stand.
5. A departure loses no player and no result's score, and doesn't touch a match between two other teams.
6. Every team is told of each change that a departure makes to its fixtures, results, shirts and place
   in the table, and every booking that's given up is reported.
7. Only a team's captain changes its roster, only a match's referee enters its result, and only the
   secretary records a departure, calls a match off or puts it back on. The secretary may stand in for
   either of the others.
8. Once a token's replacement has been answered, nothing that was sent with it takes effect. A write
   has either been saved by then, or gets 401 and changes nothing.
9. A team's verdict depends only on how much it played, the draw and the season's share, and never on
   who left before it. In a season with walkovers, the order of the same departures, with no results
   entered between them, also changes no fixture and no line of the table, apart from a name that two
   mergers both change.
10. A merger never hands a side a booking that overlaps one that its own matches keep, played or not.
    The match is then taken over with no booking. Every other keeps its booking, even if that overlaps
    another that's taken over.
11. No captain can give one player another's seniority.
12. In a season with walkovers, every team that's still in the league has the same number of matches
    that count in the table or are still to be played.
13. Calling a match off, or putting it back on, changes no other match, no line of the table and no
    team's ruling.
14. A match that the secretary calls off stays off until the secretary puts it back on, by deleting its
    cancellation.
15. No new booking puts a team in two places at once, even when two are sent together.
16. An upgrade loses and changes no stored name or booking.

## Other rules
**Departures**
- A departure and its verdict are final. Afterward the team's roster is frozen, and its name stays taken
  in that season.
- Each season sets a share, 50% by default. A leaving team's results stand if it has played at least
  that share of its matches.
- A team's matches are the number that the draw gave it, or 0 if it wasn't drawn. So one that it lost
  to another team's departure counts as unplayed.
- A match that was voided still counts as played, and so does one that a merged side took over and
  played. So a merged side can have played more than its matches.
- A team that has played nothing is treated as voided, even if the season's share is 0%.
- A team can't leave while one of its booked matches has kicked off and has no result. The secretary
  first enters the result, or releases the booking if the match wasn't played.
- Nor can it leave while one of its matches has a result and a kickoff that's still to come. The
  secretary first removes the result, or releases or redates the booking if the match was played early.
- A called-off fixture stays in its round as `cancelled`. Any team that's still in the league and has no
  match in a round has a bye, which earns no points.
- A result that stands can be corrected after one of its teams has left, but not removed. A voided one
  can't be changed.
- A voided match was played, so it keeps its booking. No match of a team that has left can be booked
  for a time that's still to come.

**Mergers**
- Both teams have to be in the same season, and still in the league.
- The secretary names the team that continues, which keeps its captain and its own results. The team
  that joins it leaves under the same rule as one that withdraws, and its points aren't handed on.
- The merged side can't take the joining team's name, since that stays taken.
- If two teams join the same one, and both mergers rename it, the later name wins.
- Without walkovers, the only surplus fixtures are those that the merged side can't play: the one against
  itself, and any in a round where it has a match already. It takes over the rest, so it can meet an
  opponent more often than the draw said.
- Players keep their registration times. Of two with the same time, the one entered first is senior.
- Those who lose a number take the lowest ones that nobody in either team wore, the most senior first.
- A merger is refused if the two rosters have more than 99 players between them.

**Walkovers,** in a season that has `walkover_goals`
- The secretary can set, change or remove `walkover_goals` until a team that was in the draw has left.
  After that, even a request that would change nothing is refused. A called-off match can also stop it
  being set, as below.
- If a leaver's results stand, each match that it still had to play is awarded to its opponent, by
  `walkover_goals` to 0, and gives up its booking. If they're voided, those matches are cancelled.
- A merged side takes over no matches. The joiner's are treated as a withdrawing team's are, including
  those against the continuing team.
- A walkover is the winner's match in its round, and the table counts it for both teams as a match played
  with that score. It never counts as played in a ruling.
- Nobody can enter or remove a result for a walkover, or book it. Releasing its booking does nothing, as
  for any match that has none.
- If its winner later withdraws or joins another team, it's cancelled, whatever the verdict. A winner
  that's joined by another team keeps it.

**Calling a match off**
- A match that's still to be played can be called off before or after its kickoff, and gives up its
  booking. It's then like any other cancelled match, and a ruling counts it as unplayed.
- So a later departure neither awards it nor hands it over, and a merged side may take over another
  match in the round that it left free.
- Removing a called-off match's result is refused, as entering one is.
- A match that's put back on is in the same round, with no booking. That's refused if either team has
  left (rule 4), or has taken over another match in that round (rule 1), until that one is called off.
- While more than two teams are still in the league, a season can't have both walkovers and a match that
  the secretary called off, so whichever comes second is refused (rule 12). That's so even if a whole
  round is off, since putting one match back on, or voiding a team, would leave the rest unequal.

**Rosters**
- A player's registration dates from when they were added, unless the secretary gives an earlier time.
- Only the secretary changes a player's name, which keeps their registration date. A captain's edit is
  refused whole if its name differs at all from the stored one, even by case or spacing.
- Outside a merger, a number that's in use is refused, however senior the player who asks for it.

**Fixtures and the table**
- A season is drawn once, among the teams that haven't left, and then takes no more teams.
- A field or a referee has one match at a time, across all seasons. One booking may start as another ends.
- A stored booking stays even if it's too long, or overlaps another of a team's matches. It still keeps
  its field, referee and teams busy, and sending it again is refused as a new one would be.
- A merged side is kept busy by the matches that it took over, but not by those that the joiner played.
- The table goes by points, goal difference and goals scored, and teams level on all three share a position.
- A team that has left is listed last, with no position, if its results stand. Otherwise it isn't listed.

**Names**
- The names of seasons, of fields and of one season's teams have to differ by more than case, or the
  kind and number of spaces between their words.
- A character that can't be seen still counts toward a name's 100.
- A stored name stays, and whatever has it still works, even if it would be refused today. A new name is
  compared with it by today's rule.
- A player's edit may send back exactly their stored name, whatever that is. A name that's given for a
  merged side is always judged as a new one, so leave it out to keep the host's.
