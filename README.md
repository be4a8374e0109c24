# Teams Leaving a League

This is an HTTP service for an amateur league whose teams sometimes fold or merge in midseason. Captains
keep their rosters in it, referees enter results, and the league's secretary records withdrawals and
mergers, which are both called departures. After a departure, the service repairs the fixtures, releases
the fields and referees that are no longer needed, and settles contested shirt numbers. It replies with
the revised table and a list of changes for each team.

## Whether a team's results stand
**A leaving team's results stand if it has played at least half of the matches that the draw gave it.
Otherwise they're all voided,** and nobody keeps any points from them. A season can choose another share,
as its `percent_to_stand`, but a team that has played nothing is always voided.

A match against a voided team is void even for an opponent whose own results stand. It still counts as
played when that opponent's share is worked out. A cancelled match or a walkover doesn't.

## Running it
You need Stet, and Postgres 14 or later. From the project's folder, this builds the server and runs it on
a development database:

    stet build
    export SECRETARY_TOKEN=choose-a-long-secret
    sh kit/bin/with-database tmp/main

`SECRETARY_TOKEN` is what the first secretary signs in with. It needs at least 16 bytes, or the server
won't start. Don't put a space or a newline at either end, since the server then starts but answers the
secretary with 401.

To use your own database, set `DATABASE_URL` and run tmp/main directly. It creates its tables at startup,
and listens on `HOST` and `PORT`, which default to 127.0.0.1 and 8080.

## Recording a withdrawal and a merger
Run these in another shell, while the database is still new, so that the ids are as shown. First set up a
season of four teams, with two players and three results:

    export SECRETARY_TOKEN=choose-a-long-secret
    call() {
      curl -s -X "$1" "127.0.0.1:8080$2" -d "${3-}" -w '\n' \
        -H "Authorization: Bearer $SECRETARY_TOKEN" -H "Content-Type: application/json"
    }
    call POST /accounts '{"name": "Ann", "role": "captain"}'
    call POST /seasons '{"name": "Spring"}'
    for team in Lions Owls Pumas Rams; do
      call POST /seasons/1/teams "{\"name\": \"$team\", \"captain_id\": 2}"
    done
    call POST /teams/2/players '{"name": "Lee", "shirt": 9}'
    call POST /teams/1/players '{"name": "Kim", "shirt": 9}'
    call POST /seasons/1/rounds '{"legs": 1}'
    for fixture in 1 2 3; do
      call PUT /fixtures/$fixture/result '{"home_goals": 2, "away_goals": 0}'
    done

**A departure is final, so enter all of the team's results first.** The service refuses while one of the
team's booked matches has kicked off and has no result, or has a result before its kickoff. It can't check
a match that has no booking.

### A withdrawal
The Rams fold:

    call POST /teams/4/withdrawal

They had played one match of three, so the Lions' win over them is voided. Their other matches are
cancelled, and each opponent has a bye, which earns no points. Here are the reply's ruling and its entry
for the Owls:

```
"ruling": {"played": 1, "matches": 3, "results": "voided"}

{"team_id": 2, "name": "Owls", "changes": [
  {"type": "bye", "fixture_id": 6, "round": 3, "opponent_id": 4}]}
```

### A merger
The Owls join the Lions:

    call POST /teams/2/merger '{"into_team_id": 1, "name": "Lions & Owls"}'

The Lions carry on with their own captain and results, and gain the Owls' players. The Owls leave under
the same rule as the Rams. They had played two matches of three, so their results stand, though their
points aren't handed on. Lee registered before Kim and so keeps the 9, and Kim gets the lowest number that
nobody wore. Here are the ruling and the entry for the merged side:

```
"ruling": {"played": 2, "matches": 3, "results": "stand"}

{"team_id": 1, "name": "Lions & Owls", "changes": [
  {"type": "renamed"},
  {"type": "joined_by", "team_id": 2},
  {"type": "player_moved", "player_id": 1, "to_team_id": 1},
  {"type": "shirt_changed", "player_id": 2, "from": 9, "to": 1},
  {"type": "standing_changed", "from": {"position": 3, "played": 1, "points": 0},
    "to": {"position": 2, "played": 1, "points": 0}}]}
```

A merged side also takes over each of the joining team's remaining matches that's in a round which it has
free. The rest are cancelled.

## Choosing walkovers
Byes and taken-over matches can leave teams on different numbers of matches. To keep them all on the same
number, give the season `walkover_goals`, from 1 to 99. These calls open such a season, change its
walkovers, and turn them off:

    call POST /seasons '{"name": "Fall", "walkover_goals": 3}'
    call PUT /seasons/2/walkovers '{"walkover_goals": 2}'
    call DELETE /seasons/2/walkovers

The last two work in midseason, but get 409 `rules_are_fixed` once a team that was in the draw has left.

With walkovers, a merged side takes over no matches. If a leaving team's results stand, each match that
it still had to play is awarded to its opponent, by `walkover_goals` to 0. Otherwise those matches are
cancelled. The table counts a walkover as a match played, and each line shows how many `walkovers` the
team won or lost. Entering or removing a walkover's result, or booking it, gets 409 `walkover`.

## Calling a match off
If a match is rained off and no new date can be found, the secretary calls it off, which gives up its
booking. The second call puts it back on, in the same round and with no booking:

    call PUT /fixtures/5/cancellation
    call DELETE /fixtures/5/cancellation

A called-off match stays in its round as `cancelled`, and both teams have a bye there. Entering or
removing its result, or booking it, gets 409 `cancelled`. But once one of its teams has left, removing its
result gets `team_has_left`. Both calls can be repeated, and neither adds to a team's `changes`. They're
refused with 409 in these cases:

| Call | Code | When |
|-|-|-|
| `PUT` | `has_result`, `voided`, `walkover` | The match has been played or awarded |
| `PUT` | `unequal_matches` | The season has walkovers, and a third team is still in the league |
| `DELETE` | `team_has_left` | One of the match's teams has withdrawn, or joined another |
| `DELETE` | `round_taken` | One of them has taken over another match in that round, which has to be called off first |

Choosing walkovers while a match is called off also gets `unequal_matches`, unless only two teams were
drawn.

## Routes
Each of these needs a bearer token. The secretary may call them all, and a `?` marks an optional field.

| Route | Who else | Body, or what it shows |
|-|-|-|
| `POST /accounts` | | `name`, and a `role` of `captain`, `referee` or `secretary` |
| `POST /accounts/:id/token` | | Shows a new token once, and ends the last one. Account 1 is refused, since its token is `SECRETARY_TOKEN` |
| `GET /accounts` | | |
| `POST /seasons` | | `name`, `percent_to_stand`? (50), `win_points`? (3), `draw_points`? (1), `walkover_goals`? |
| `PUT`, `DELETE /seasons/:id/walkovers` | | `walkover_goals` |
| `POST /seasons/:id/teams` | | `name`, `captain_id`. A season takes up to 64 |
| `PUT /teams/:id/captain` | | `captain_id` |
| `POST /seasons/:id/rounds` | | `legs`, from 1 to 4. Draws a round robin |
| `POST /fields` | | `name` |
| `PUT`, `DELETE /fixtures/:id/booking` | | `field_id`, `referee_id`, `starts_at`, `ends_at` |
| `PUT`, `DELETE /fixtures/:id/cancellation` | | No body. Calls the match off and shows it, or puts it back on |
| `POST /teams/:id/withdrawal` | | No body, or `{}` |
| `POST /teams/:id/merger` | | `into_team_id`, and a `name`? for the merged side |
| `POST /teams/:id/players` | Its captain | `name`, `shirt` from 1 to 99, `registered_at`? (secretary only) |
| `PATCH`, `DELETE /players/:id` | Their captain | Any of those three. Only the secretary may change the `name` |
| `PUT`, `DELETE /fixtures/:id/result` | Its referee | `home_goals`, `away_goals`, from 0 to 999 |
| `GET /seasons`, `/fields` | Everyone | |
| `GET /seasons/:id/teams`, `/rounds`, `/table` | Everyone | Each round has its `fixtures` and `byes` |
| `GET /teams/:id/players`, `/changes` | Everyone | The changes are those from each departure so far |
| `GET /bookings` | Everyone | Booked fixtures, of one `field_id` or `referee_id` if the query has it |

### Requests and refusals
Times are in RFC 3339, as in `2027-03-06T10:00:00Z`. The lists of accounts, seasons, fields and bookings
come in pages of 100, so pass a reply's `next` as `?after=` to get more. A refusal is `{"error": …}`, often
with a `code` such as `shirt_taken`. To retry a write safely, send an `Idempotency-Key` header.

### Tokens
To dismiss a secretary, replace their token. The tokens that they issued work until each is replaced.
A replacement waits for any write that's being carried out with the old token, but not for a caller who
is still sending. Once it has replied, that token can change nothing more.

### Names
A name has up to 100 characters, and is stored as it's typed. One that's blank, or has a control character
(U+0000 to U+001F, or U+007F to U+009F), gets 400 with `field` `name`. Characters that can't be seen,
Unicode's default ignorable ones, count for nothing in deciding whether it's blank or taken.

### Bookings
A booking has to end after it starts, and one of over 24 hours gets 400 `too_long`. It gets 409
`field_taken` or `referee_taken` if either has another match then, in any season. It gets 409 `team_busy`
if either team has, whether that match is scheduled, played or voided, but every other refusal comes
first. Bookings that only touch don't overlap.

### The table
The table goes by points, goal difference and goals scored, and teams that are level on all three share a
position. A team that has left is listed last, with no position, if its results stand. Otherwise it isn't
listed.

### Departures
A departure has no dry run. So one that has any query parameter gets 400 `unexpected_query`, and a
withdrawal with a body other than `{}` gets 400 `unexpected_body`. The reply has four parts:
- `ruling` gives the leaving team's `matches`, how many it had `played`, and whether its `results` `stand`
  or are `voided`.
- `standings` is the revised table.
- `released` lists each booking that was given up.
- `teams` has each team's `changes`. A change's `type` is `withdrew`, `merged_into`, `joined_by`,
  `renamed`, `result_voided`, `bye`, `fixture_cancelled`, `fixture_handed_over`, `fixture_taken_over`,
  `opponent_changed`, `walkover_awarded`, `walkover_conceded`, `player_moved`, `shirt_changed` or
  `standing_changed`. A change to a match that lost its booking gives that as `released`.

### The health check
`GET /healthz` needs no token. It gets 200 while the database answers, and otherwise 503, after three
seconds at most. If an outage leaves the server's connections open but dead, the first check or two after
it may still fail, while they're replaced.

## What's proved, and what's only tested
A proof covers every case, and a test covers only those that it tries. The proofs are about a season once
it has been loaded from the database. They take it that ids are unique, and that the season was properly
drawn and has kept the rules since. They say nothing of a request that crashes, which saves nothing.

**These are proved:**
- After a departure, or after a match is called off or put back on, no team is due to play itself, twice
  in a round or against a team that has left, and no cancelled match or walkover holds a booking.
- A leaving team's results stand or are voided by the rule at the top of this page, whoever left first.
  No result loses its score, and no match between two other teams changes.
- Its remaining matches are cancelled, awarded or taken over as described above. A merged side is never
  handed a booking that overlaps one that it already had and keeps.
- A team can't leave while one of its booked matches has kicked off with no result, or has one too early.
- With walkovers, the teams that are still in the league stay on the same number of matches, and two
  departures leave the same fixtures in either order.
- A merger keeps every player and leaves no number worn twice. The longer-registered player keeps a
  contested one.
- The table adds up the results that stand and the walkovers, and puts the teams in the right order.
- Each team's list has exactly the changes to its fixtures, results, players, position and points, and
  `released` has exactly the bookings that were given up.
- Calling a match off or putting it back on changes no other match, no line of the table and no ruling.
- Nothing else brings a cancelled match back, and no new booking lasts over 24 hours. These two cover
  each route that changes a match today, but wouldn't cover a new one that wrote its own SQL.

**These are only tested:**
- The draw is a fair round robin, a ruling's `matches` is the number that it gave, and the other routes
  keep the rules that the proofs start from.
- Seasons are loaded and saved correctly, each round shows the right byes, and an upgrade keeps stored
  names and bookings.
- The report reaches the reply and is kept for captains. It lists no change twice, and says who withdrew,
  merged or was renamed.
- With walkovers, the order of departures doesn't change the table.
- People can only do what their roles allow, no captain can pass on a player's seniority, and a replaced
  token changes nothing.
- No new booking puts a team in two places at once, and a team that has left can't leave again or be joined.
- Names, the other refusals, which code a refusal gets, retries, requests that race each other and the
  health check work as described.

The database also checks the main rules whenever anything is saved. For example, it refuses a team that
plays twice in a round, a number that's worn twice, and a field or a referee that's booked twice at once.

## Where everything is
SPEC.md is the owner's brief, and TICKET.md is the latest change that they asked for. NOTES.md lists the
rules that must always hold, and the finer ones that this page leaves out. AGENTS.md has advice for
programmers, and package.stet limits what the program can reach.

| In src/, as .stet files | What's there |
|-|-|
| main | The settings, the list of routes, and the claims that cover all of them |
| access | Signing in, tokens, the five kinds of caller, and the rows that each may reach |
| accounts, seasons, teams, rosters, fixtures, bookings, results, cancellations, departures, notices | The routes. fixtures has the draw's, results has the table's, and notices has a team's changes |
| league | A season as one value, and what a departure or a cancellation does to it |
| schedule, draw, repair, shirts, standings, changes, names | The rules, on plain values: a match and its refusals, the round robin, rulings and surplus fixtures, shirt numbers, the table, each team's changes, and names |
| league_rows, fixture_rows | Loading and saving a season and its fixtures |
| database | The migrations, the database's own rules and the health check |

A module's tests are beside it, in a .tests file of the same name. These are the others:

| Tests | What's there |
|-|-|
| src/scenes.tests, samples.tests | The helpers that tests share, and the seasons that they start from |
| src/departure_*.tests | Rulings, the checks against the clock, and stray input |
| src/merger_*.tests | Contested shirts, and matches that are taken over |
| src/walkovers.tests | Departures from a season with walkovers |
| src/saving.tests | Generated seasons, in which the server has to agree with the proved code |
| test/ | Python scripts that run the built server through its startup, races and the largest season |

Stet writes proofs/, which has the proofs that it found, and saved/, which records the stored types and
the migrations. kit/ has the script that starts the development database.

While you work, run `stet test --fix`. A change has to pass `stet prove --thorough` and then
`stet test --thorough --scripts`, as in .ci/run. `stet prove --list-claims` lists exactly what's proved.
