# Notes

## Rules that must always hold
1. No team is ever scheduled against itself, or twice in one round.
2. A team that leaves has all its results stand or all of them voided, by how much it played.
   The only exception is that nobody keeps points from a voided team. A match against one is void,
   whichever left first, even for a team whose results stand.
3. No two players of a team wear the same number, and in a merger the longer-registered player keeps
   a contested one.
4. Nobody turns up to play a team that has left, and no field or referee is held for a cancelled match
   or a walkover. A walkover is only ever held by a team that's still in the league, against one that
   has left and whose results stand.
5. A departure loses no player and no result's score, and doesn't touch a match between two other teams.
6. Every team is told of each change that a departure makes to its fixtures, results, shirts and place
   in the table, and every booking that's given up is reported.
7. Only a team's captain changes its roster, only a match's referee enters its result, and only the
   secretary records a departure, calls a match off or puts it back on. The secretary may stand in for
   either of the others.
8. Once a token's replacement has been answered, nothing that was sent with it takes effect. A write
   has either been saved by then, or gets 401 and changes nothing.
9. A team's verdict depends only on how much it played, the draw and the season's share, and never on
   who left before it. In a season with walkovers, the order of the same departures, with no results
   entered between them, also changes no fixture and no line of the table, apart from a name that two
   mergers both change.
10. A merger never hands a side a booking that overlaps one that its own matches keep, played or not.
    The match is then taken over with no booking. Any other that's taken over keeps its booking, even
    if two of those overlap each other.
11. No captain can give one player another's seniority.
12. In a season with walkovers, every team that's still in the league has the same number of matches
    that count in the table or are still to be played.
13. Calling a match off, or putting it back on, changes no other match, no line of the table and no
    team's ruling.
14. A match that the secretary calls off stays off until the secretary puts it back on, by deleting its
    cancellation.
15. No new booking puts a team in two places at once, even when two are sent together.
16. An upgrade loses and changes no stored name or booking.

## Other rules
README.md has the main ones, and these are the rest.

**Departures**
- A verdict is final. Afterward the team's roster is frozen, and its name stays taken in that season.
- A team that wasn't drawn has 0 matches.
- A match that a merged side took over and played counts as played, so that side can have played more
  than its matches.
- If a match that has kicked off holds up a departure, the secretary enters its result, or releases its
  booking if it wasn't played. If a result before kickoff does, the secretary removes it, or releases or
  redates the booking if the match was played early.
- A result that stands can be corrected after one of its teams has left, but not removed. A voided one
  can't be changed.
- A voided match was played, so it keeps its booking, but it can't be given another. No match of a team
  that has left can be booked for a time that's still to come.

**Mergers**
- Both teams have to be in the same season, and still in the league.
- The merged side can't take the joining team's name. If it's renamed, its own old name becomes free.
- If two teams join the same one, and both mergers rename it, the later name wins.
- By taking matches over, a merged side can meet an opponent more often than the draw said.
- Players keep their registration times. Of two with the same time, the one entered first is senior.
- If several players lose their numbers, the most senior gets the lowest free one.
- A merger is refused if the two rosters have more than 99 players between them.

**Walkovers**
- Once a season's walkovers are fixed, even a request that would change nothing is refused.
- A joining team's match against the continuing team is awarded or cancelled like its others.
- A walkover is the winner's match in its round. Releasing its booking does nothing, as for any match that
  has none.
- If its winner later withdraws or joins another team, it's cancelled, whatever the verdict (rule 4). A
  winner that's joined by another team keeps it.

**Calling a match off**
- A match that's still to be played can be called off before or after its kickoff.
- A later departure neither awards it nor hands it over (rule 14), and a merged side may take over another
  match in the round that it left free.
- Walkovers can't be chosen even if a whole round is off, since putting one match back on, or voiding a
  team, would leave the rest unequal (rule 12).

**Rosters**
- A player's registration dates from when they were added, unless the secretary gives an earlier time.
  Changing their name keeps it.
- A captain's edit is refused whole if its name differs at all from the stored one, even by case or spacing.
- Outside a merger, a number that's in use is refused, however senior the player who asks for it.

**Fixtures and bookings**
- A season is drawn once, among the teams that haven't left, and then takes no more teams.
- Any team that's still in the league and has no match in a round has a bye.
- A stored booking stays even if it's too long, or overlaps another of a team's matches. It still keeps
  its field, referee and teams busy, and sending it again is refused as a new one would be.
- A merged side is kept busy by the matches that it took over, but not by those that the joiner played.

**Names**
- The names of seasons, of fields and of one season's teams have to differ by more than case, or the
  kind and number of spaces between their words.
- A character that can't be seen still counts toward a name's 100.
- A stored name stays, and whatever has it still works, even if it would be refused today. A new name is
  compared with it by today's rule.
- A player's edit may send back exactly their stored name, whatever that is. A name that's given for a
  merged side is always judged as a new one, so leave it out to keep the host's.
