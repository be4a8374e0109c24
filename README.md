# Teams Leaving a League

An HTTP service, on Postgres, for an amateur league whose teams fold or merge in midseason. Captains
keep rosters, referees enter results, and the secretary records withdrawals and mergers. Each
departure keeps or voids the team's results, turns surplus fixtures into byes, releases their fields
and referees, and settles contested shirt numbers. It replies with the revised table and a list of
changes for each team. NOTES.md has the league's rules, and the questions that the spec leaves open.

## Running it
It needs Postgres 14 or later. This builds the server, and runs it on a development database in data/:

    stet build
    export SECRETARY_TOKEN=choose-a-long-secret
    sh kit/bin/with-database tmp/main

To use your own database, set `DATABASE_URL` and run the program directly. It creates its tables at
startup, and listens on `HOST` and `PORT`, which default to 127.0.0.1 and 8080.

In another shell, with the same `SECRETARY_TOKEN`:

    call() { curl -s -X "$1" "127.0.0.1:8080$2" -H "Authorization: Bearer $SECRETARY_TOKEN" ${3:+--json "$3"}; echo; }
    call POST /accounts '{"name": "Ann", "role": "captain"}'
    call POST /seasons '{"name": "Spring"}'
    for team in Lions Owls Pumas Rams; do
      call POST /seasons/1/teams "{\"name\": \"$team\", \"captain_id\": 2}"
    done
    call POST /teams/2/players '{"name": "Lee", "shirt": 9}'
    call POST /teams/1/players '{"name": "Kim", "shirt": 9}'
    call POST /seasons/1/rounds '{"legs": 1}'
    call PUT /fixtures/1/result '{"home_goals": 2, "away_goals": 0}'
    call POST /teams/4/withdrawal
    call POST /teams/2/merger '{"into_team_id": 1, "name": "Lions & Owls"}'

The Rams had played one match of three, so the Lions' win over them is voided. Lee registered before
Kim, and so keeps the 9.

## Routes
Every call has a bearer token. The secretary may call every route, and a `?` marks an optional field.

| Route | Who else | Body, or what it shows |
|-|-|-|
| `POST /accounts` | | `name`, and a `role` of `captain`, `referee` or `secretary` |
| `POST /accounts/:id/token` | | Shows a new token once, and ends the last one |
| `GET /accounts` | | |
| `POST /seasons` | | `name`, `percent_to_stand`? (50), `win_points`? (3), `draw_points`? (1) |
| `POST /seasons/:id/teams` | | `name`, `captain_id`. A season takes up to 64 |
| `PUT /teams/:id/captain` | | `captain_id` |
| `POST /seasons/:id/rounds` | | `legs`, from 1 to 4. Draws a round robin |
| `POST /fields` | | `name` |
| `PUT`, `DELETE /fixtures/:id/booking` | | `field_id`, `referee_id`, `starts_at`, `ends_at` |
| `POST /teams/:id/withdrawal` | | No body |
| `POST /teams/:id/merger` | | `into_team_id`, and a `name`? for the merged side |
| `POST /teams/:id/players` | Its captain | `name`, `shirt` from 1 to 99, `registered_at`? (secretary only) |
| `PATCH`, `DELETE /players/:id` | Their captain | Any of those three |
| `PUT`, `DELETE /fixtures/:id/result` | Its referee | `home_goals`, `away_goals`, from 0 to 999 |
| `GET /seasons`, `/fields` | Everyone | |
| `GET /seasons/:id/teams`, `/rounds`, `/table` | Everyone | Each round has its `fixtures` and `byes` |
| `GET /teams/:id/players`, `/changes` | Everyone | The changes are those from each departure so far |
| `GET /bookings` | Everyone | Booked fixtures, of one `field_id` or `referee_id` if the query has it |

Times are in RFC 3339. The lists of accounts, seasons, fields and bookings come in pages, so pass a
reply's `next` as `?after=`. A refusal is `{"error": …}`, often with a `code` such as `shirt_taken`.
To retry a write safely, send an `Idempotency-Key` header. `GET /healthz` needs no token.

A withdrawal or a merger replies with:
- `ruling`: how many of its `matches` the leaving team had `played`, and whether its `results` `stand` or are `voided`.
- `standings`: the revised table.
- `released`: each booking that was given up.
- `teams`: each team's `changes`. A change's `type` is `withdrew`, `merged_into`, `joined_by`,
  `renamed`, `result_voided`, `bye`, `fixture_cancelled`, `fixture_handed_over`, `fixture_taken_over`,
  `opponent_changed`, `player_moved`, `shirt_changed` or `standing_changed`.

## What's proved, and what isn't
**Proved,** of the code that repairs a season once it's loaded (src/league.stet, repair.stet and shirts.stet):
- If no team was scheduled against itself or twice in a round, none is after a withdrawal or a merger.
- A leaving team's results stand exactly when it has played at least one match, and the season's share
  of them. They then all stay as they were, and otherwise they're all voided, with their scores kept.
- Each match that it still had to play is taken over by the merged side, if that has the round free,
  or else is cancelled and loses its field and referee. No match between two other teams changes.
- A merger keeps every player, and leaves no number worn twice. A player's number changes exactly when
  someone senior to them had it too. That a free number is always found for 99 players is only tested.

**Checked by the database at each commit,** whichever route wrote: no team plays itself or twice in a
round, no number is worn twice, no field or referee is booked twice at once, no cancelled match holds
a booking, no match is scheduled for a team that has left, and a result is void exactly when one of its
teams' results are.

**Only tested:** loading and saving a season, the draw (at every size), the table, the lists of
changes, who may do what, retries, and requests that race each other. test/largest-season.py runs the
largest season through the built server, where a departure takes about a tenth of a second.
