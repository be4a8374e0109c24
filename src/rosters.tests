import json
import keys
import tasks
import server/scenarios
import ./samples
import ./scenes { Person, add_person, add_season, enter_team, register, secretary, with_server }
import ./shirts { Player }

with scenarios
with Keys, keys.KeyChecks = scenes.fake_keys()

fn add_lions() -> (Int, Person) {
  ann = add_person("Ann", "captain")
  (enter_team(add_season("Spring"), "Lions", ann).int_at("id"), ann)
}

test "a captain keeps a roster in which no number is worn twice" {
  with_server(() => {
    (lions, ann) = add_lions()
    kim = register(ann.client, lions, "Kim", 9).int_at("id")
    lee = register(ann.client, lions, "Lee", 4).int_at("id")
    expect register(ann.client, lions, "Max", 9).text_at("code") == "shirt_taken"
    expect [0, 100].all(shirt => register(ann.client, lions, "Max", shirt).status() == 400)
    expect ann.client.patch("/players/{lee}", `{"shirt":9}`).text_at("code") == "shirt_taken"
    expect ann.client.patch("/players/{lee}", `{"name":"Lee","shirt":4}`).status() == 200

    expect ann.client.delete("/players/{kim}").status() == 204
    expect ann.client.patch("/players/{lee}", `{"shirt":9}`).status() == 200
    roster = ann.client.get("/teams/{lions}/players")
    expect roster.int_at("size") == 1
    expect roster.text_at("0.name") == "Lee" and roster.int_at("0.shirt") == 9
  })
}

test "another captain can read a roster, but not change it" {
  with_server(() => {
    (lions, ann) = add_lions()
    bo = add_person("Bo", "captain").client
    kim = register(ann.client, lions, "Kim", 9).int_at("id")
    expect bo.get("/teams/{lions}/players").int_at("size") == 1
    expect register(bo, lions, "Max", 1).status() == 403
    expect bo.patch("/players/{kim}", `{"shirt":1}`).status() == 403
    expect bo.delete("/players/{kim}").status() == 403
  })
}

test "an empty edit changes nothing, and a null is refused before asking whose player it is" {
  with_server(() => {
    captains = scenes.draw_season(samples.a_to_d)
    (own, other) = (captains[0].client, captains[1].client)
    kim = register(own, samples.a, "Kim", 9)
    path = "/players/{kim.int_at("id")}"

    unchanged = own.patch(path, `{}`)
    expect unchanged.status() == 200 and unchanged.body == kim.body
    expect other.patch(path, `{}`).status() == 403
    for field in ["name", "shirt", "registered_at"] {
      for client in [own, other] {
        refusal = client.patch(path, "\{\"{field}\":null\}")
        expect refusal.status() == 400 and refusal.text_at("field") == field
      }
    }

    expect own.get("/teams/{samples.a}/players").json_at("0") == kim.body
  })
}

test "only the secretary dates a registration, and not in the future" {
  with_server(() => {
    (lions, ann) = add_lions()
    body = `{"name":"Kim","shirt":9,"registered_at":"2019-08-01T00:00:00Z"}`
    expect ann.client.post("/teams/{lions}/players", body).status() == 403
    kim = secretary().post("/teams/{lions}/players", body)
    expect kim.text_at("registered_at") == "2019-08-01T00:00:00.000Z"

    path = "/players/{kim.int_at("id")}"
    expect ann.client.patch(path, `{"registered_at":"2001-01-01T00:00:00Z"}`).status() == 403
    expect secretary().patch(path, `{"registered_at":"2031-01-01T00:00:00Z"}`).status() == 400
    expect secretary().patch(path, `{"registered_at":"2001-01-01T00:00:00Z"}`).status() == 200
    expect ann.client.patch(path, `{"shirt":1}`).text_at("registered_at")
      == "2001-01-01T00:00:00.000Z"
  })
}

test "when two players are given one number at once, only one gets it" {
  with_server(() => {
    (lions, ann) = add_lions()
    clients = [ann.client, secretary()]
    statuses = tasks.map_index(2, i => register(clients[i], lions, "Player {i}", 7).status())
    expect statuses.sorted() == [201, 409]
  })
}

// Returns the player's path.
fn add_veteran(team: Int) -> Text { "/players/{scenes.register_in(2015, team, "Lee", 9)}" }

test "only the secretary renames a player, who keeps their registration" {
  with_server(() => {
    (lions, ann) = add_lions()
    lee = add_veteran(lions)
    for name in ["Kim", "lee", "Lee ", "Lee\u{200b}"] {
      body = json.object().put("name", name).put("shirt", 7).finish()
      expect ann.client.patch(lee, body).status() == 403
    }

    expect scenes.roster(lions) == ["9 Lee"]
    expect ann.client.patch(lee, `{"name":"Lee","shirt":8}`).status() == 200

    expect secretary().patch(lee, `{"name":"Leigh"}`).status() == 200
    expect scenes.roster(lions) == ["8 Leigh"]
    expect ann.client.get("/teams/{lions}/players").text_at("0.registered_at")
      == "2015-09-01T00:00:00.000Z"
  })
}

test "a captain who sends back the old name can't undo a renaming that it races" {
  with_server(() => {
    (lions, ann) = add_lions()
    lee = add_veteran(lions)
    (renamed, edited) = simulate(
      only: [],
      () => tasks.all(
        () => secretary().patch(lee, `{"name":"Leigh"}`).status(),
        () => ann.client.patch(lee, `{"name":"Lee","shirt":8}`).status(),
      ),
    )

    expect renamed == 200 and edited is 200 | 403
    expect scenes.roster(lions) == [if edited == 200 { "8 Leigh" } else { "9 Leigh" }]
  })
}

const spellings: [Str; 4] = ["Lee", "Kim", "lee", "Lee "]

type Pick = Int where 0 <= it <= 3
data Details { name: Pick?, shirt: Pick?, is_backdated: Bool }
type Step = add(Details) | change(Pick, Details) | remove(Pick)

fn Details.body(self) -> Text {
  var body = json.object()
  if @name is some(pick) { body = body.put("name", spellings[pick]) }
  if @shirt is some(pick) { body = body.put("shirt", 9 - pick) }
  if @is_backdated { body = body.put("registered_at", "2015-09-01T00:00:00Z") }
  body.finish()
}

fn players_of(team: Int) -> List<Player> {
  json.decode<List<Player>>(secretary().get("/teams/{team}/players").body)
}

test "whatever a captain does, each player has their own seniority or is the newest" (
  steps: [Step; 40],
) {
  set_time_limit(120s)
  with_server(() => {
    (lions, ann) = add_lions()
    for step in steps {
      if players_of(lions).is_empty() { _ = add_veteran(lions) }
      (before, began) = (players_of(lions), Moment.from_ms(scenarios.checkpoint().at))
      paths = before.map(player => "/players/{player.id.value}")
      reply = match step {
        :add(details) => ann.client.post("/teams/{lions}/players", details.body())
        :change(pick, details) => ann.client.patch(paths[pick % paths.size], details.body())
        :remove(pick) => ann.client.delete(paths[pick % paths.size])
      }

      after = players_of(lions)
      expect reply.status() < 400 or after == before
      for player in after {
        match before.first_where(other => other.id == player.id) {
          some(was) => expect (player.name, player.registered_at) == (was.name, was.registered_at)
          none => expect player.registered_at >= began
            and before.all(other => other.id.value < player.id.value)
        }
      }
    }
  })
}
