// A departure is final, so it refuses any body or query that it wouldn't read.
import json
import keys
import server/scenarios { Reply }
import server/test_db
import ./samples { lions, owls, play_first_round, rams }
import ./scenes { draw_season, secretary, with_server }

with scenarios
with Keys, keys.KeyChecks = scenes.fake_keys()

// Returns each row that a departure could change. `test_db.read_rows` won't do here, since it fails
// if it's called twice in a row, as it would be when a generated run has nothing to send.
fn server_rows() -> List<List<Text?>> {
  test_db.rows("select * from team order by id")
    + test_db.rows("select * from fixture order by id")
    + test_db.rows("select * from player order by id")
    + test_db.rows("select * from notice order by id")
}

test "a merger's body doesn't withdraw a team, and asking for a dry run records nothing" {
  with_server(() => {
    _ = play_first_round()
    before = server_rows()
    (route, body, unexpected) = each(
      ("withdrawal", `{"into_team_id":2}`, "body"),
      ("withdrawal", "junk", "body"),
      ("withdrawal?dry_run=true", "", "dry_run"),
      ("merger?dry_run=true", `{"into_team_id":2}`, "dry_run"),
    )

    refusal = secretary().post("/teams/{lions}/{route}", body)
    expect refusal.status() == 400 and refusal.text_at("error").contains(unexpected)
    expect server_rows() == before
    expect secretary().post("/teams/{lions}/withdrawal", `{}`).status() == 200
  })
}

test "a withdrawal's empty object may have spaces, and an empty query has no parameter" {
  with_server(() => {
    _ = play_first_round()
    expect secretary().post("/teams/{lions}/withdrawal", " \{ \}\n", :text).status() == 200
    expect secretary().post("/teams/{owls}/withdrawal?", "").status() == 200
    for body in [" ", "null", "[]", `""`, `{}{}`] {
      expect secretary().post("/teams/{rams}/withdrawal", body).text_at("code") == "unexpected_body"
    }

    for query in ["dry_run", "dry_run=", "=", "&a=1&a=2", "%ff"] {
      expect secretary().post("/teams/{rams}/withdrawal?{query}", "").text_at("code")
        == "unexpected_query"
    }
  })
}

type Stray = bytes(List<u8>) | value(json.Sample) | field(Text, json.Sample) | parameter(Text, Text)

// Sends it with each kind of departure that has no use for it.
fn send_stray(stray: Stray) -> List<Reply> {
  (withdrawal, merger) = ("/teams/{lions}/withdrawal", "/teams/{lions}/merger")
  match stray {
    :bytes(body) => {
      if body.is_empty()
          or body.filter(byte => byte is not ' ' | '\t' | '\r' | '\n') == `{}`.bytes {
        return []
      }

      [secretary().call_with_bytes("POST", withdrawal, body)]
    }
    :value(sample) => send_stray(:bytes(json.encode(sample.tree()).into_bytes()))
    :field(name, sample) => {
      member = "{json.quote(name)}:{json.encode(sample.tree())}"
      var replies: List<Reply> = [secretary().post(withdrawal, "\{{member}\}")]
      if name != "name" {
        replies.push(secretary().post(merger, "\{\"into_team_id\":2,{member}\}"))
      }

      replies
    }
    :parameter(name, value) => {
      query = "?{name.percent_encode()}={value.percent_encode()}"
      [
        secretary().post(withdrawal + query, ""),
        secretary().post(merger + query, `{"into_team_id":2}`),
      ]
    }
  }
}

test "a departure that's sent anything it doesn't take is refused, and changes nothing" (
  strays: [Stray; 40],
) {
  set_time_limit(120s)
  with_server(() => {
    _ = draw_season(["Lions", "Owls"])
    before = server_rows()
    for stray in strays {
      for reply in send_stray(stray) { expect reply.status() == 400 }
    }

    expect server_rows() == before
  })
}
