// Requests that race a token's replacement are tested in access.tests.
import keys
import server/scenarios { anonymous }
import ./scenes { add_person, outcome, secretary, with_server }

with scenarios
with Keys, keys.KeyChecks = scenes.fake_keys()

test "only the secretary hands out tokens, and a new token ends the last one" {
  with_server(() => {
    rex = add_person("Rex", "referee")
    expect rex.client.get("/seasons").status() == 200
      and anonymous().get("/seasons").status() == 401
    expect rex.client.post("/accounts", `{"name":"Me","role":"secretary"}`).status() == 403
    expect rex.client.post("/accounts/{rex.id}/token", "").status() == 403
    expect secretary().post("/accounts/99/token", "").status() == 404
    expect secretary().post("/accounts/{rex.id}/token", "").status() == 201
    expect rex.client.get("/seasons").status() == 401
  })
}

test "the first secretary's token is a setting, so no route replaces it" {
  with_server(() => {
    for client in [secretary(), add_person("Sam", "secretary").client] {
      refusal = client.post("/accounts/1/token", "")
      expect outcome(refusal) == "409 token_is_a_setting"
    }

    expect secretary().get("/accounts").status() == 200
  })
}

test "the secretary lists the accounts" {
  with_server(() => {
    ann = add_person("Ann", "captain")
    expect secretary().get("/accounts").json_at("items.1")
      == `{"id":2,"name":"Ann","role":"captain"}`
    expect ann.client.get("/accounts").status() == 403
  })
}
