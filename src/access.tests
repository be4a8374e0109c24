// Once a token's replacement has been answered, nothing that was sent with it takes effect
// (NOTES.md, rule 8).
import keys
import tasks
import server/scenarios { StoredRow, wait }
import server/test_db
import ./samples { a_to_d }
import ./scenes { Person, add_person, secretary, with_server }

with scenarios
with Keys, keys.KeyChecks = scenes.fake_keys()

// ## A write that's still on its way

test "no route takes a write whose token was replaced while it was on its way" {
  // With their own id in the path, a secretary who is locked out tries to get back in.
  has_own_id = each(false, true)
  with_server(() => {
    for (method, pattern) in scenarios.served_routes() {
      if method == "GET" { continue }
      sam = add_person("Sam", "secretary")
      path = scenarios.fill_in_path(pattern, ["{if has_own_id { sam.id } else { 1 }}"])[0]
      (reply, _) = tasks.all(
        () => sam.client.with_slow_body(2s).call(method, path, `{}`),
        () => {
          wait(500ms)
          expect secretary().post("/accounts/{sam.id}/token", "").status() == 201
          expect sam.client.get("/seasons").status() == 401
        },
      )

      expect "{method} {pattern}: {reply.status()}" == "{method} {pattern}: 401"
    }
  })
}

// ## A write that's being carried out

// Returns someone with this role. The captain has the first team, and the referee the first match.
fn set_up(role: Role) -> Person {
  captain = scenes.draw_season(a_to_d)[0]
  (rex, fall) = (add_person("Rex", "referee"), scenes.add_season("Fall"))
  for name in ["E", "F"] { _ = scenes.enter_team(fall, name, captain) }
  _ = scenes.register(secretary(), 1, "Kim", 9)
  _ = scenes.choose_walkovers(secretary(), 3, fall)
  _ = scenes.book(1, scenes.add_field("North"), rex)
  _ = scenes.enter_result(secretary(), 1, 1, 1)
  _ = scenes.call_off(3)
  match role {
    :captain => captain
    :referee => rex
    :secretary => add_person("Sam", "secretary")
  }
}

// A request to each route that writes: who sends it, the route, its id, its body and its status.
const writes: [(Role, Str, Int, Str, Int)] = [
  (:secretary, "POST /accounts", 0, `{"name":"Spare","role":"secretary"}`, 201),
  (:secretary, "POST /accounts/:id/token", 2, "", 201),
  (:secretary, "POST /seasons", 0, `{"name":"Winter"}`, 201),
  (:secretary, "PUT /seasons/:id/walkovers", 2, `{"walkover_goals":2}`, 200),
  (:secretary, "DELETE /seasons/:id/walkovers", 2, "", 204),
  (:secretary, "POST /seasons/:id/teams", 2, `{"name":"G","captain_id":3}`, 201),
  (:secretary, "PUT /teams/:id/captain", 1, `{"captain_id":3}`, 200),
  (:secretary, "POST /seasons/:id/rounds", 2, `{"legs":1}`, 201),
  (:secretary, "POST /fields", 0, `{"name":"South"}`, 201),
  (
    :secretary,
    "PUT /fixtures/:id/booking",
    2,
    `{"field_id":1,"referee_id":6,"starts_at":"2027-03-07T10:00:00Z","ends_at":"2027-03-07T12:00:00Z"}`,
    200,
  ),
  (:secretary, "DELETE /fixtures/:id/booking", 1, "", 204),
  (:secretary, "PUT /fixtures/:id/cancellation", 2, "", 200),
  (:secretary, "DELETE /fixtures/:id/cancellation", 3, "", 204),
  (:secretary, "POST /teams/:id/withdrawal", 2, "", 200),
  (:secretary, "POST /teams/:id/merger", 2, `{"into_team_id":3}`, 200),
  (:captain, "POST /teams/:id/players", 1, `{"name":"Lee","shirt":4}`, 201),
  (:captain, "PATCH /players/:id", 1, `{"shirt":4}`, 200),
  (:captain, "DELETE /players/:id", 1, "", 204),
  (:referee, "PUT /fixtures/:id/result", 1, `{"home_goals":0,"away_goals":9}`, 200),
  (:referee, "DELETE /fixtures/:id/result", 1, "", 204),
]

test "every route that writes has a request in the list" {
  with_server(() => {
    served = scenarios.served_routes().filter(((method, _)) => method != "GET")
    expect served.map(((method, pattern)) => "{method} {pattern}").sorted()
      == writes.map(((_, route, _, _, _)) => "{route}").sorted()
  })
}

// Each of those requests can read, but has to wait to save. Any token but the second account's can
// be replaced meanwhile, and that one can too unless `role` is a secretary's.
fn hold_up_writes(role: Role) {
  scenes.hold_for_a_second([
    "lock table season, team, player, fixture, field, notice in exclusive mode",
    "insert into account (id, name, role) select max(id) + 1, 'Next', 'captain' from account",
    "select id from account where id = 2 and {role == :secretary} for update",
  ])
}

fn without(person: Person, rows: [StoredRow]) -> List<StoredRow> {
  rows.filter(row => row.table != "account" or row.key != "({person.id})")
}

test "no write takes effect after its token's replacement has been answered" {
  (role, route, id, body, status) = writes[each(0..writes.size)]
  with_server(() => {
    sender = set_up(role)
    words = route.words().list()
    before = test_db.read_rows()
    (_, reply, when_replaced) = tasks.all(
      () => hold_up_writes(role),
      () => {
        wait(100ms)
        sender.client.call(words[0], words[1].replace(":id", "{id}"), body)
      },
      () => {
        wait(200ms)
        expect secretary().post("/accounts/{sender.id}/token", "").status() == 201
        test_db.read_rows()
      },
    )

    expect test_db.read_rows() == when_replaced
    expect reply.status() == status
    expect without(sender, when_replaced) != without(sender, before)
  })
}

test "a caller can't put off their token's replacement by sending more writes" {
  with_server(() => {
    sam = set_up(:secretary)
    (_, statuses, _) = tasks.all(
      () => hold_up_writes(:secretary),
      () => tasks.map_index(3, i => {
        wait(100ms + 200ms * i)
        sam.client.post("/fields", "\{\"name\":\"Field {i}\"\}").status()
      }),
      () => {
        wait(200ms)
        expect secretary().post("/accounts/{sam.id}/token", "").status() == 201
      },
    )

    expect statuses == [201, 401, 401]
  })
}

// ## Replacements that cross

test "a secretary replaces their own token, but only one of two replaces the other's" {
  with_server(() => {
    (sam, tom) = (add_person("Sam", "secretary"), add_person("Tom", "secretary"))
    statuses = simulate(
      only: [],
      () => tasks.all(
        () => sam.client.post("/accounts/{tom.id}/token", "").status(),
        () => tom.client.post("/accounts/{sam.id}/token", "").status(),
      ),
    )

    expect statuses is (201, 401) | (401, 201)
    winner = if statuses.0 == 201 { sam } else { tom }
    expect winner.client.post("/accounts/{winner.id}/token", "").status() == 201
    expect [sam, tom].all(person => person.client.get("/accounts").status() == 401)
  })
}
