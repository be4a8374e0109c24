# Teams Leaving a League

An HTTP service, on Postgres, for an amateur league whose teams fold or merge in midseason. Captains
keep rosters, referees enter results, and the secretary records withdrawals and mergers. Each
departure keeps or voids the team's results, turns surplus fixtures into byes or walkovers, releases
their fields and referees, and settles contested shirt numbers. It replies with the revised table and a
list of changes for each team. NOTES.md has the league's rules.

## Running it
It needs Postgres 14 or later. This builds the server, and runs it on a development database in data/:

    stet build
    export SECRETARY_TOKEN=choose-a-long-secret
    sh kit/bin/with-database tmp/main

`SECRETARY_TOKEN` won't work with a space or a newline at either end. The server starts, but the secretary
gets 401.

To use your own database, set `DATABASE_URL` and run the program directly. It creates its tables at
startup, and listens on `HOST` and `PORT`, which default to 127.0.0.1 and 8080.

In another shell, with the same `SECRETARY_TOKEN`:

    call() { curl -s -X "$1" "127.0.0.1:8080$2" -H "Authorization: Bearer $SECRETARY_TOKEN" ${3:+--json "$3"}; echo; }
    call POST /accounts '{"name": "Ann", "role": "captain"}'
    call POST /seasons '{"name": "Spring"}'
    for team in Lions Owls Pumas Rams; do
      call POST /seasons/1/teams "{\"name\": \"$team\", \"captain_id\": 2}"
    done
    call POST /teams/2/players '{"name": "Lee", "shirt": 9}'
    call POST /teams/1/players '{"name": "Kim", "shirt": 9}'
    call POST /seasons/1/rounds '{"legs": 1}'
    call PUT /fixtures/1/result '{"home_goals": 2, "away_goals": 0}'
    call POST /teams/4/withdrawal
    call POST /teams/2/merger '{"into_team_id": 1, "name": "Lions & Owls"}'

The Rams had played one match of three, so the Lions' win over them is voided. Lee registered before
Kim, and so keeps the 9.

## Choosing walkovers
Without walkovers, teams can end on different numbers of matches. One that had yet to meet a leaver gets
a bye worth nothing, and a merged side may pick up extra matches. To keep them all on the same number,
give the season `walkover_goals`, from 1 to 99:

    call POST /seasons '{"name": "Fall", "walkover_goals": 3}'
    call PUT /seasons/2/walkovers '{"walkover_goals": 2}'    # sets or changes it later
    call DELETE /seasons/2/walkovers                         # turns it off

The last two work in midseason, but get 409 `rules_are_fixed` once a team that was in the draw has left.
The `PUT` is also refused while a match is called off, as below.

If a leaver's results stand, each match that it still had to play is then awarded to its opponent, with
a state such as `{"type": "walkover", "home_goals": 0, "away_goals": 3}`. A merged side takes over no
matches. The table counts a walkover as a match played, and each line has `walkovers`, the number that
it won or lost. Entering or removing a walkover's result, or booking it, gets 409 `walkover`.

## Calling a match off
If a match is rained off and no new date can be found, the secretary calls it off:

    call PUT /fixtures/5/cancellation       # cancels it, and gives up its booking
    call DELETE /fixtures/5/cancellation    # puts it back on, with no booking

It stays in its round as `cancelled`, both teams have a bye there, and a ruling counts it as unplayed.
Entering or removing its result, or booking it, gets 409 `cancelled`. But once one of its teams has left,
removing its result gets `team_has_left`. Both calls can be repeated, and neither adds to a team's
`changes`. They're refused with 409 and one of these codes:

| Call | Code | When |
|-|-|-|
| `PUT` | `has_result`, `voided`, `walkover` | The match has been played or awarded |
| `PUT` | `unequal_matches` | The season has walkovers, and a third team is still in the league |
| `DELETE` | `team_has_left` | One of the match's teams has withdrawn, or joined another |
| `DELETE` | `round_taken` | One of them has taken over another match in that round, which has to be called off first |

Walkovers keep every team on the same number of matches, which a called-off match would undo. So choosing
them while one is off also gets `unequal_matches`, unless only two teams were drawn.

## Routes
Every call has a bearer token. The secretary may call every route, and a `?` marks an optional field.

| Route | Who else | Body, or what it shows |
|-|-|-|
| `POST /accounts` | | `name`, and a `role` of `captain`, `referee` or `secretary` |
| `POST /accounts/:id/token` | | Shows a new token once, and ends the last one. Account 1 is refused, since its token is `SECRETARY_TOKEN` |
| `GET /accounts` | | |
| `POST /seasons` | | `name`, `percent_to_stand`? (50), `win_points`? (3), `draw_points`? (1), `walkover_goals`? |
| `PUT`, `DELETE /seasons/:id/walkovers` | | `walkover_goals` |
| `POST /seasons/:id/teams` | | `name`, `captain_id`. A season takes up to 64 |
| `PUT /teams/:id/captain` | | `captain_id` |
| `POST /seasons/:id/rounds` | | `legs`, from 1 to 4. Draws a round robin |
| `POST /fields` | | `name` |
| `PUT`, `DELETE /fixtures/:id/booking` | | `field_id`, `referee_id`, `starts_at`, `ends_at` |
| `PUT`, `DELETE /fixtures/:id/cancellation` | | No body. Calls the match off and shows it, or puts it back on |
| `POST /teams/:id/withdrawal` | | No body, or `{}` |
| `POST /teams/:id/merger` | | `into_team_id`, and a `name`? for the merged side |
| `POST /teams/:id/players` | Its captain | `name`, `shirt` from 1 to 99, `registered_at`? (secretary only) |
| `PATCH`, `DELETE /players/:id` | Their captain | Any of those three. Only the secretary may change the `name` |
| `PUT`, `DELETE /fixtures/:id/result` | Its referee | `home_goals`, `away_goals`, from 0 to 999 |
| `GET /seasons`, `/fields` | Everyone | |
| `GET /seasons/:id/teams`, `/rounds`, `/table` | Everyone | Each round has its `fixtures` and `byes` |
| `GET /teams/:id/players`, `/changes` | Everyone | The changes are those from each departure so far |
| `GET /bookings` | Everyone | Booked fixtures, of one `field_id` or `referee_id` if the query has it |

Times are in RFC 3339. The lists of accounts, seasons, fields and bookings come in pages, so pass a
reply's `next` as `?after=`. A refusal is `{"error": …}`, often with a `code` such as `shirt_taken`.
To retry a write safely, send an `Idempotency-Key` header.

`GET /healthz` needs no token. It gets 200 while the database answers, and otherwise 503, after three
seconds at most. If an outage leaves the server's connections open but dead, the first check or two after
it may still fail, while they're replaced.

A booking lasts 24 hours at most, and a longer one gets 400 `too_long`. It gets 409 `field_taken` or
`referee_taken` if either has another match then. It gets 409 `team_busy` if either team has, whether
that match is scheduled, played or voided, but every other refusal comes first. Bookings that only touch
don't overlap.

A name has up to 100 characters, and is stored as it's typed. One that's blank, or has a control character
(U+0000 to U+001F, or U+007F to U+009F), gets 400 with `field` `name`. Characters that can't be seen,
Unicode's default ignorable ones, count for nothing in deciding whether it's blank or taken.

To dismiss a secretary, replace their token. The tokens that they issued work until each is replaced.
A replacement waits for any write that's being carried out with the old token, but not for a caller who
is still sending. Once it has replied, that token can change nothing more.

A departure is final and has no dry run. So one that has any query parameter gets 400
`unexpected_query`, and a withdrawal with any other body gets 400 `unexpected_body`.

A withdrawal or a merger replies with:
- `ruling`: how many `matches` the draw gave the leaving team, how many it had `played`, and whether its
  `results` `stand` or are `voided`.
- `standings`: the revised table.
- `released`: each booking that was given up.
- `teams`: each team's `changes`. A change's `type` is `withdrew`, `merged_into`, `joined_by`,
  `renamed`, `result_voided`, `bye`, `fixture_cancelled`, `fixture_handed_over`, `fixture_taken_over`,
  `opponent_changed`, `walkover_awarded`, `walkover_conceded`, `player_moved`, `shirt_changed` or
  `standing_changed`. A change to a match that lost its booking gives that as `released`.

## What's proved, and what isn't
**Proved,** of the code that works on a season once it's loaded. The proofs take it that no two teams
or players have the same id, and say nothing of a call that panics, which saves nothing.

A season that's *in order* stays so through a departure, and when a match is called off or put back on
(src/league.stet). Being in order means that:
- No team plays itself or twice in a round, or is due to play a team that has left.
- A result is void exactly when one of its teams' results are.
- Each walkover is held by a team that's still in the league, against one that has left and whose
  results stand.
- No cancelled match or walkover has a booking.
- With walkovers, no match is cancelled unless one of its teams has left, or they're the last two.

It's only tested that a draw starts out in order, that the other routes keep it so, and that a team that
has left can't leave again or be joined.

Departures (src/league.stet and repair.stet):
- If no team was scheduled against itself or twice in a round, none is after a withdrawal or a merger.
- A leaving team's results stand exactly when it has played at least one match, and the season's share
  of its `matches`. They then all stay as they were, and otherwise they're all voided, with their scores
  kept. That's of one departure. A match against a team whose results are voided, earlier or later, is
  void even if this team's stand (NOTES.md, rule 2).
- No departure changes any team's `played`, `matches` or verdict, so a ruling doesn't depend on who left
  first. (Without walkovers, the order of mergers can still change who plays whom.) It's only tested that
  the draw pairs every two teams, which a merger relies on here, and that `matches` is the number that
  the draw gave.
- Without walkovers, each match that a leaver still had to play is taken over by the merged side, if that
  has the round free, or else is cancelled and loses its field and referee.
- No match between two other teams changes.
- A match that's taken over loses its booking exactly when that overlaps one kept by the host, the team
  that continues. No other match that's still on loses its booking. The host can still be due in two
  places at once, by bookings that overlapped each other before the merger.
- The team is marked as withdrawn, or as merged into its host, with the verdict that was ruled. No
  other team changes, and giving the merged side a name changes only that name.
- Every route that records a departure first checks the team's booked matches against the clock. That
  check refuses exactly when one has kicked off with no result, or has a result before kickoff. A match
  with no booking isn't checked, so enter its result before the team leaves.
- A departure cancels, awards or hands over no booked match that has kicked off, and the leaver keeps no
  booking that has yet to start. Refusing such a booking afterward is only tested.

Walkovers (the same files):
- Each match that a leaver still had to play is awarded to its opponent by the season's score if its
  results stand, and is otherwise cancelled. Either way it loses its field and referee. A walkover that
  the leaver held is cancelled. A merger leaves just the fixtures that a withdrawal would.
- A walkover never counts as `played` in a ruling.
- Teams that are still in the league stay on the same number of matches that count or are to come,
  through a departure and when a match is called off or put back on. This takes it that the season was in
  order, with equal matches and each pair meeting equally often. That a draw starts out so, and that the
  other routes keep it so, is only tested.
- Two teams get the same rulings and leave the same fixtures, whichever goes first. That the tables are
  then the same is only tested.

Calling a match off, and putting it back on (src/league.stet and main.stet):
- A match that's still to be played is cancelled and loses its booking, and a cancelled one becomes
  scheduled. Each is refused exactly in the cases above, and then changes nothing. Which code it gets is
  only tested.
- Neither changes another match, the table or any team's ruling.
- A cancelled match stays off until it's put back on. That's proved of the one function by which today's
  routes change a match, and wouldn't cover a route that wrote its own SQL.
- No departure changes a cancelled match at all.

Bookings (src/main.stet):
- No match is given a new booking of over 24 hours. That too is proved of the function by which today's
  routes change a match. It's only tested that a shorter one is taken.

Shirts (src/shirts.stet):
- A merger keeps every player, and leaves no number worn twice. A player's number changes exactly when
  someone senior to them had it too.
- A free number is always found for up to 99 players. Those who lose a number take the lowest ones that
  nobody wore, the most senior first.

The table (src/standings.stet):
- It has one line for each team whose results weren't voided, and no other.
- A line's matches, goals and points come from the results that stand, and from walkovers. A match that's
  voided, cancelled or still to be played adds nothing.
- A line has `walkovers` exactly when its season awards them, and it's the number won or lost.
- It goes by points, goal difference and goals scored. A team's position is one more than the number
  ahead of it that are still in the league, so two share one exactly when they're level on all three.
  Teams that have left come last, with no position.

The report (src/changes.stet and departures.stet):
- A team's list has each change to its own fixtures and results, to the players that it had or gains,
  and to its position, points or matches played, with the right details. It has no other change of
  those kinds. That none is listed twice is only tested, as are `withdrew`, `merged_into`, `joined_by`
  and `renamed`.
- `released` has each booking that was given up, once, and nothing else.

**Checked by the database at each commit,** whichever route wrote: no team plays itself or twice in a
round, no number is worn twice, no field or referee is booked twice at once, no cancelled match holds
a booking, no match is scheduled for a team that has left, and a result is void exactly when one of its
teams' results are. A departure and its verdict can't be undone or changed, a voided match keeps its
score, and no player is left in a team that has merged. A walkover holds no booking, its winner is still
in the league, and its loser has left with results that stand.

**Only tested:** loading and saving a season, putting the report in the reply and keeping it for
captains, the other refusals (among them a departure's stray body or query, a result or a booking for a
walkover, and a change of walkovers once the rules are fixed or while a match is called off), the draw
(at every size), that a cancellation adds nothing to a team's changes, each round's byes, who may do
what, that no captain can pass on a player's seniority, that a replaced token can't write by any route,
that no new booking puts a team in two places at once, the rules for names, that an upgrade keeps stored
names and bookings, the health check, retries, and requests that race each other.

src/league.tests checks the rules on generated seasons, and src/saving.tests checks that the server
agrees with the proved code through generated departures and cancellations. test/largest-season.py runs
the largest season through the built server, where a departure takes about a fifth of a second. All three
run with and without walkovers. test/races.py has its callers race for names, shirts, fields, referees
and a team's time, change walkovers as teams leave, call matches off or put them back on as results and
departures arrive, and replace tokens as they're used.
