import keys
import tasks
import server/scenarios { anonymous, wait }
import ./samples { a_to_d }
import ./scenes { add_person, outcome, secretary, with_server }

with scenarios
with Keys, keys.KeyChecks = scenes.fake_keys()

test "only the secretary hands out tokens, and a new token ends the last one" {
  with_server(() => {
    rex = add_person("Rex", "referee")
    expect rex.client.get("/seasons").status() == 200
      and anonymous().get("/seasons").status() == 401
    expect rex.client.post("/accounts", `{"name":"Me","role":"secretary"}`).status() == 403
    expect rex.client.post("/accounts/{rex.id}/token", "").status() == 403
    expect secretary().post("/accounts/99/token", "").status() == 404
    expect secretary().post("/accounts/{rex.id}/token", "").status() == 201
    expect rex.client.get("/seasons").status() == 401
  })
}

test "a secretary who is locked out can't get back in by a request that was already on its way" {
  with_server(() => {
    sam = add_person("Sam", "secretary")
    path = "/accounts/{sam.id}/token"
    (own, _) = tasks.all(
      () => sam.client.with_slow_body(2s).post(path, `{}`),
      () => {
        wait(500ms)
        expect secretary().post(path, "").status() == 201
        expect sam.client.get("/seasons").status() == 401
      },
    )

    expect own.status() == 401
  })
}

test "a withdrawal that's being carried out is over by the time its token has been replaced" {
  with_server(() => {
    _ = scenes.draw_season(a_to_d)
    sam = add_person("Sam", "secretary")
    (_, withdrawal, shown) = tasks.all(
      () => scenes.hold_for_a_second(["select id from season for update"]),
      () => {
        wait(100ms)
        sam.client.post("/teams/1/withdrawal", "")
      },
      () => {
        wait(200ms)
        expect secretary().post("/accounts/{sam.id}/token", "").status() == 201
        secretary().get("/seasons/1/teams")
      },
    )

    expect (withdrawal.status(), shown.text_at("0.status")) == (200, "withdrawn")
  })
}

test "a secretary replaces their own token, but only one of two replaces the other's" {
  with_server(() => {
    (sam, tom) = (add_person("Sam", "secretary"), add_person("Tom", "secretary"))
    statuses = simulate(
      only: [],
      () => tasks.all(
        () => sam.client.post("/accounts/{tom.id}/token", "").status(),
        () => tom.client.post("/accounts/{sam.id}/token", "").status(),
      ),
    )

    expect statuses is (201, 401) | (401, 201)
    winner = if statuses.0 == 201 { sam } else { tom }
    expect winner.client.post("/accounts/{winner.id}/token", "").status() == 201
    expect [sam, tom].all(person => person.client.get("/accounts").status() == 401)
  })
}

test "the first secretary's token is a setting, so no route replaces it" {
  with_server(() => {
    for client in [secretary(), add_person("Sam", "secretary").client] {
      refusal = client.post("/accounts/1/token", "")
      expect outcome(refusal) == "409 token_is_a_setting"
    }

    expect secretary().get("/accounts").status() == 200
  })
}

test "the secretary lists the accounts" {
  with_server(() => {
    ann = add_person("Ann", "captain")
    expect secretary().get("/accounts").json_at("items.1")
      == `{"id":2,"name":"Ann","role":"captain"}`
    expect ann.client.get("/accounts").status() == 403
  })
}
