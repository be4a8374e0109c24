// The proofs are about a season in memory. This takes the same steps there and on the server, so
// that a slip in loading it, saving it or reporting on it shows as a difference.
import json
import keys
import server/scenarios { Reply }
import ./access { TeamId }
import ./changes
import ./league { League }
import ./schedule { Fixture, Score }
import ./samples { five_teams }
import ./scenes {
  add_field, add_person, add_season, book, draw_season, enter_result, enter_team, make_draw, merge,
  register, secretary, shown_fixtures, shown_rounds, with_server, withdraw,
}
import ./seasons { Season }
import ./shirts { Player }
import ./teams { Team }

with scenarios
with Keys, keys.KeyChecks = scenes.fake_keys()

type Pick = Int where 0 <= it <= 4
type Rounds = Int where 0 <= it <= 2
type Departure = withdraws | merges(Pick) | merges_and_renames(Pick)

data Turn {
  rounds_played: Rounds,
  goals: Pick,
  rained_off: Pick?,
  leaver: Pick,
  departure: Departure,
}

// The league has every player here, and not only those of a merger.
fn set_up(has_walkovers: Bool) -> League {
  _ = draw_season(five_teams)
  if has_walkovers {
    expect scenes.choose_walkovers(secretary(), 7).status() == 200
  }

  (north, rex) = (add_field("North"), add_person("Rex", "referee"))
  for fixture in 1..=9 {
    expect book(fixture, north, rex, hour: 2 * fixture).status() == 200
  }

  var players = List<Player>()
  for team in [4, 2, 5, 1, 3, 1, 2, 3, 4, 5] {
    shirt = if players.size < 5 { 9 } else { team % 2 + 1 }
    players.push(json.decode<Player>(register(secretary(), team, "Kim", shirt).body))
  }

  League {
    season: json.decode<Season>(secretary().get("/seasons").json_at("items.0")),
    teams: json.decode<List<Team>>(secretary().get("/seasons/1/teams").body),
    fixtures: shown_fixtures(),
    players,
  }
}

// A second season, which no departure from the first should see or touch.
fn add_bystanders() {
  (fall, captain) = (add_season("Fall"), add_person("Ann", "captain"))
  for name in ["Toads", "Voles"] {
    team = enter_team(fall, name, captain).int_at("id")
    expect register(captain.client, team, "Lee", 9).status() == 201
  }

  expect make_draw(fall).status() == 201
}

fn bystanders() -> List<Text> {
  paths = ["/seasons/2/teams", "/seasons/2/rounds", "/teams/6/players", "/teams/6/changes"]
  paths.map(path => secretary().get(path).body)
}

test "the server's season agrees with the one in memory through three departures" (
  turns: [Turn; 3],
) {
  set_time_limit(120s)
  with_server(() => {
    var model = set_up(has_walkovers: each(false, true))
    add_bystanders()
    untouched = bystanders()
    for turn in turns {
      for _ in 0..turn.rounds_played { play_round(edit model, turn.goals) }
      off = if turn.rained_off is some(pick) { rain_off(edit model, pick) } else { none }
      depart(edit model, turn)
      if off is some(at) { play_after_all(edit model, at) }
      expect_server_shows(model)
    }

    expect bystanders() == untouched
  })
}

fn play_round(edit model: League, home_goals: Pick) {
  round = model.fixtures.first_where(fixture => fixture.state is :scheduled)?.round else return

  // Its two matches have kicked off, and no later one has.
  scenes.move_clock_to(hour: 4 * round + 1)
  for edit fixture in model.fixtures {
    if fixture.round != round or fixture.state is not :scheduled { continue }
    away_goals = fixture.id.value % 3
    expect enter_result(secretary(), fixture.id.value, home_goals, away_goals).status() == 200
    fixture.state = :played(Score { home_goals, away_goals })
  }
}

// Returns where the match is, if it was called off.
fn rain_off(edit model: League, pick: Pick) -> Int? {
  open = model.fixtures.filter(fixture => fixture.state is :scheduled)
  if open.is_empty() { return none }
  id = open[pick % open.size].id.value
  reply = scenes.call_off(id)
  off = model.call_off(id - 1) catch e {
    expect reply.status() == e.status
    return none
  }

  expect reply.body == json.encode(off)
  id - 1
}

fn play_after_all(edit model: League, at: Int) {
  reply = scenes.put_back_on(at + 1)
  _ = model.put_back_on(at) catch e {
    expect reply.status() == e.status
    return
  }

  expect reply.status() == 204 and enter_result(secretary(), at + 1, 1, 0).status() == 200
  model.fixtures[at].state = :played(Score { home_goals: 1, away_goals: 0 })
}

fn depart(edit model: League, turn: Turn) {
  var active = model.teams.filter(team => team.status is :active).map(team => team.id)
  leaver = active.remove(turn.leaver % active.size)
  host: TeamId? = match turn.departure {
    :withdraws => none
    :merges(pick) | :merges_and_renames(pick) => active[pick % active.size]
  }

  squads = model.players.filter(player => host is some(id) and [leaver, id].has(player.team_id))
  before = League { ..copy model, players: shirts.by_seniority(squads) }
  var after = copy before
  (ruling, report) = match host {
    none => (after.withdraw(leaver), withdraw(leaver.value))
    some(id) if turn.departure is :merges_and_renames(_) => {
      name = "United {leaver.value}"
      after.rename(id, name)
      (after.merge(leaver, id), merge(leaver.value, id.value, name: name[..]))
    }
    some(id) => (after.merge(leaver, id), merge(leaver.value, id.value))
  }

  expect report.json_at("ruling") == json.encode(ruling)
  expect_reported(report, leaver, before, after)

  for player in after.players { model.players[player.id.value - 1] = player }
  model.teams = after.teams
  model.fixtures = after.fixtures
}

fn expect_reported(report: Reply, leaver: TeamId, before: League, after: League) {
  expect report.json_at("standings") == json.encode(after.standings())
  everyone = changes.between(before, after)
  expect report.json_at("teams") == json.encode(everyone)
  for told in everyone {
    notices = json.parse(secretary().get("/teams/{told.team_id.value}/changes").body)
    kept = notices.root().items().filter_map(notice => {
      if notice.at("departed_team_id").int() != leaver.value { return none }
      notice.at("changes").decode<List<changes.Change>>()
    })

    expect kept == if told.changes.is_empty() { [] } else { [told.changes] }
  }

  called_off = before.fixtures.filter(fixture => {
    fixture.booking is not none
      and after.fixtures[fixture.id.value - 1].state is :cancelled | :walkover(_)
  })

  expect report.int_at("released.size") == called_off.size
  for i, fixture in called_off {
    expect report.int_at("released.{i}.fixture_id") == fixture.id.value
    expect report.json_at("released.{i}.booking") == json.encode(fixture.booking)
  }
}

fn expect_server_shows(model: League) {
  expect secretary().get("/seasons/1/teams").body == json.encode(model.teams)
  expect secretary().get("/seasons/1/table").body == json.encode(model.standings())
  rounds = shown_rounds()
  expect rounds.flat_map(round => round.fixtures) == model.fixtures
  for round in rounds {
    on = round.fixtures.filter(fixture => fixture.state is not :cancelled)
    playing = on.map(fixture => fixture.home_id) + on.map(fixture => fixture.away_id)
    idle = model.teams.filter(team => team.status is :active and not playing.has(team.id))
    expect round.byes == idle.map(team => team.id)
  }

  expect secretary().get("/bookings").json_at("items")
    == json.encode(model.fixtures.filter(fixture => fixture.booking is not none))
  for team in model.teams {
    squad = model.players.filter(player => player.team_id == team.id)
    expect secretary().get("/teams/{team.id.value}/players").body
      == json.encode(squad.sorted_by(player => player.shirt))
  }
}
