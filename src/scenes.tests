// Helpers for tests that run the real server beside an empty database, on a simulated network and
// clock.
import json { Json }
import keys { FakeKeys }
import sql
import time
import server/db { Schema }
import server/scenarios { Reply, TestClient, as_user }
import server/test_db
import ./access { TeamId }
import ./database
import ./main
import ./schedule { Fixture }

// ## The server and its database

const secretary_token: Str = "the secretary's token for tests"

// The test database accepts any client, so its password is empty.
pub fn fake_keys() -> FakeKeys {
  FakeKeys.with_keys([("DATABASE_URL", "".bytes), ("SECRETARY_TOKEN", secretary_token.bytes)])
}

pub fn with_server(scene: fn()) { test_db.run(main.main, database.Migrations.steps, scene) }

// Earlier versions of the database. Each is named for the first of the migrations that it lacks.
pub table Version                   | migration_count: Size {
  before_one_token_each             | 17
  before_respace_name_keys          | 18
  before_add_walkover_goals         | 19
  before_drop_unseen_from_name_keys | 24
}

// Runs the statements on a database of that version, which the server then upgrades as it starts.
pub fn with_upgraded_server(version: Version, stored: [sql.Statement], scene: fn()) {
  migrated = database.Migrations.steps[..version.migration_count]
  test_db.run(main.main, migrated, autostart: false, () => {
    for statement in stored { store(statement) }
    scenarios.start([])
    expect scenarios.becomes_true(10s, () => secretary().get("/healthz").end is :status(200))
    scene()
  })
}

// Saves what no route would today, but an earlier version may have.
pub fn store(statement: sql.Statement) {
  with db.Pool = db.new_pool(), db.Db = test_db.of_scene() { _ = db.must_change(statement) }
}

// Runs the statements in a transaction of the test's own, and undoes them a second later. A scene
// never pauses a request by itself, so this is how to keep one waiting partway through.
pub fn hold_for_a_second(statements: [sql.Statement]) {
  with db.Pool = db.new_pool(), db.Db = test_db.of_scene() {
    db.transaction_no_retry(tx => {
      for statement in statements { _ = tx.execute_and_count(statement) }
      scenarios.wait(1s)
      tx.rollback()
    })
  }
}

// ## Making requests

fn with_token(name: Str, token: Str) -> TestClient {
  as_user(name).with_header("authorization", "Bearer {token}")
}

pub fn secretary() -> TestClient { with_token("secretary", secretary_token) }

pub data Person { id: Int, client: TestClient }

pub fn add_person(name: Str, role: Str) -> Person {
  body = json.object().put("name", name).put("role", role).finish()
  id = secretary().post("/accounts", body).int_at("id")
  token = secretary().post("/accounts/{id}/token", "").text_at("token")
  Person { id, client: with_token(name, token) }
}

pub data Rules { percent_to_stand: Int? = none, walkover_goals: Int? = none }

pub fn add_season(name: Str, rules: Rules = Rules {}) -> Int {
  var body = json.object().put("name", name)
  if rules.percent_to_stand is some(percent) { body = body.put("percent_to_stand", percent) }
  if rules.walkover_goals is some(goals) { body = body.put("walkover_goals", goals) }
  season = secretary().post("/seasons", body.finish())
  expect season.status() == 201
  season.int_at("id")
}

pub fn choose_walkovers(by: TestClient, goals: Int, season: Int = 1) -> Reply {
  by.put("/seasons/{season}/walkovers", json.object().put("walkover_goals", goals).finish())
}

pub fn enter_team(season: Int, name: Str, captain: Person) -> Reply {
  body = json.object().put("name", name).put("captain_id", captain.id).finish()
  secretary().post("/seasons/{season}/teams", body)
}

pub fn register(by: TestClient, team: Int, name: Str, shirt: Int) -> Reply {
  by.post("/teams/{team}/players", json.object().put("name", name).put("shirt", shirt).finish())
}

// The secretary adds a player who registered in September of that year. Returns their id.
pub fn register_in(year: Int, team: Int, name: Str, shirt: Int) -> Int {
  body = json.object()
    .put("name", name)
    .put("shirt", shirt)
    .put("registered_at", "{year}-09-01T00:00:00Z")

  player = secretary().post("/teams/{team}/players", body.finish())
  expect player.status() == 201
  player.int_at("id")
}

// A new server's first season, with the default for each rule that isn't given. Its id is 1, and
// its teams' ids count from 1. Returns each team's captain.
pub fn open_season(team_names: [Str], rules: Rules = Rules {}) -> List<Person> {
  season = add_season("Spring", rules)
  team_names.map(name => {
    captain = add_person("Captain of {name}", "captain")
    expect enter_team(season, name, captain).status() == 201
    captain
  })
}

pub fn make_draw(season: Int = 1, legs: Int = 1, by: TestClient = secretary()) -> Reply {
  by.post("/seasons/{season}/rounds", json.object().put("legs", legs).finish())
}

// Opens that season, and draws it for one leg. Its fixtures' ids count from 1.
pub fn draw_season(team_names: [Str], rules: Rules = Rules {}) -> List<Person> {
  captains = open_season(team_names, rules)
  expect make_draw().status() == 201
  captains
}

pub fn add_field(name: Str) -> Int {
  secretary().post("/fields", json.object().put("name", name).finish()).int_at("id")
}

pub fn book_between(
  fixture: Int,
  field: Int,
  referee: Person,
  starts_at: Str,
  ends_at: Str,
) -> Reply {
  body = json.object()
    .put("field_id", field)
    .put("referee_id", referee.id)
    .put("starts_at", starts_at)
    .put("ends_at", ends_at)

  secretary().put("/fixtures/{fixture}/booking", body.finish())
}

// Books two hours on the first Saturday after the test's clock starts.
pub fn book(fixture: Int, field: Int, referee: Person, hour: Int = 10) -> Reply {
  book_between(fixture, field, referee, on_saturday(hour), on_saturday(hour + 2))
}

// Gives each of that many fixtures a field with its own id, and returns a referee for each.
pub fn add_fields_and_referees(fixture_count: Size) -> List<Person> {
  List.filled_by(fixture_count, i => {
    expect add_field("Field {i + 1}") == i + 1
    add_person("Referee {i + 1}", "referee")
  })
}

// Books the fixture with its own field and referee from those, so that only its teams can be busy.
pub fn book_apart(referees: [Person], fixture: Int, hour: Int) -> Reply {
  book(fixture, fixture, referees[fixture - 1], hour)
}

// Moves the clock to an hour of that Saturday.
pub fn move_clock_to(hour: Int) {
  then = time.parse(on_saturday(hour)) else panic("a day has that hour")
  scenarios.move_clock(then - Moment.from_ms(scenarios.checkpoint().at))
}

fn on_saturday(hour: Int) -> Text { "2027-03-06T{hour.zero_pad(2)}:00:00Z" }

pub fn enter_result(by: TestClient, fixture: Int, home: Int, away: Int) -> Reply {
  body = json.object().put("home_goals", home).put("away_goals", away).finish()
  by.put("/fixtures/{fixture}/result", body)
}

// Each of these matches ends 1-1.
pub fn enter_ties(fixtures: [Int]) {
  for fixture in fixtures {
    expect enter_result(secretary(), fixture, 1, 1).status() == 200
  }
}

pub fn call_off(fixture: Int, by: TestClient = secretary()) -> Reply {
  by.put("/fixtures/{fixture}/cancellation", "")
}

pub fn put_back_on(fixture: Int, by: TestClient = secretary()) -> Reply {
  by.delete("/fixtures/{fixture}/cancellation")
}

pub fn withdraw(team: Int) -> Reply { secretary().post("/teams/{team}/withdrawal", "") }

pub fn merge(joiner: Int, host: Int, name: Str? = none) -> Reply {
  var body = json.object().put("into_team_id", host)
  if name is some(text) { body = body.put("name", text) }
  secretary().post("/teams/{joiner}/merger", body.finish())
}

// ## Reading what the server says

// Describes a reply's status and any refusal's code, as in "200" or "409 team_busy".
pub fn outcome(reply: Reply) -> Text {
  if reply.status() < 400 { return "{reply.status()}" }
  "{reply.status()} {reply.text_at("code")}"
}

pub data Round is Json { fixtures: List<Fixture>, byes: List<TeamId> }

pub fn shown_rounds() -> List<Round> {
  json.decode<List<Round>>(secretary().get("/seasons/1/rounds").body)
}

pub fn shown_fixtures() -> List<Fixture> { shown_rounds().flat_map(round => round.fixtures) }

// Returns the JSON that the first season's rounds have for this fixture.
pub fn fixture_json(id: Int) -> Text {
  for round in json.parse(secretary().get("/seasons/1/rounds").body).root().items() {
    for fixture in round.at("fixtures").items() {
      if fixture.at("id").int() == id { return fixture.json() }
    }
  }

  panic("the first season has that fixture")
}

// Describes each round of the first season, as in "1v4 3v2 bye:5", without what's cancelled.
pub fn rounds() -> List<Text> {
  var lines = List<Text>()
  for round in json.parse(secretary().get("/seasons/1/rounds").body).root().items() {
    var words = List<Text>()
    for fixture in round.at("fixtures").items() {
      if fixture.at("state").at("type").text() == "cancelled" { continue }
      words.push("{fixture.at("home_id").int()}v{fixture.at("away_id").int()}")
    }

    for team in round.at("byes").items() { words.push("bye:{team.int()}") }
    lines.push(words.join(" "))
  }

  lines
}

// Describes each line of the first season's table, as in "1 Lions 6", which ends with its points.
pub fn table_lines() -> List<Text> {
  lines = json.parse(secretary().get("/seasons/1/table").body)
  lines.root().items().map(line => {
    position = line.at("position").opt_int().map(number => "{number}") else "-"
    "{position} {line.at("name").text()} {line.at("points").int()}"
  })
}

// Describes each team's changes in a departure's report, as in "Owls: bye standing_changed".
pub fn change_types(report: Reply) -> List<Text> {
  parsed = json.parse(report.body)
  parsed.at("teams").items().map(team => {
    types = team.at("changes").items().map(change => " {change.at("type").text()}")
    "{team.at("name").text()}:{types.join("")}"
  })
}

// Describes each of a team's players, as in "9 Kim".
pub fn roster(team: Int) -> List<Text> {
  players = json.parse(secretary().get("/teams/{team}/players").body)
  players.root().items().map(player => "{player.at("shirt").int()} {player.at("name").text()}")
}

pub fn names_in(list_json: Str) -> List<Text> {
  parsed = json.parse(list_json)
  parsed.root().items().map(item => item.at("name").text())
}
