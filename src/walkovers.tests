// Departures from a season that awards walkovers, through the server.
import json
import keys
import tasks
import server/scenarios { Reply }
import ./samples { a, a_to_d, a_to_e, b, c, e }
import ./scenes {
  Rules, add_field, add_person, book, change_types, choose_walkovers, draw_season, enter_result,
  enter_ties, fixture_json, make_draw, merge, open_season, outcome, rounds, secretary, with_server,
  withdraw,
}
import ./standings { Line }

with scenarios
with Keys, keys.KeyChecks = scenes.fake_keys()

const with_walkovers = Rules { walkover_goals: 3 }

// Describes each fixture's state, as in "walkover 0-3" or "cancelled".
fn states(fixtures: [Int]) -> List<Text> {
  fixtures.map(fixture => {
    shown = json.parse(fixture_json(fixture))
    state = shown.at("state")
    home = state.at("home_goals").opt_int() else return "{state.at("type").text()}"
    "{state.at("type").text()} {home}-{state.at("away_goals").int()}"
  })
}

// Describes each line of the table in full, as in
// "1 C: played 3 (1-2-0), goals 5-2, points 5, walkovers 1".
fn table_records() -> List<Text> {
  json.decode<List<Line>>(secretary().get("/seasons/1/table").body).map(line => {
    position = line.position.map(number => "{number}") else "-"
    walkovers = line.walkovers else panic("every line has its walkovers")
    "{position} {line.name}: played {line.played} ({line.won}-{line.drawn}-{line.lost}), "
      + "goals {line.goals_for}-{line.goals_against}, points {line.points}, walkovers {walkovers}"
  })
}

// The team has this change in the report, and its captain can read the same list later.
fn expect_told(report: Reply, team: Int, change: Str) {
  told = report.json_at("teams.{team - 1}.changes")
  expect told.contains(change)
  kept = secretary().get("/teams/{team}/changes")
  expect kept.json_at("{kept.int_at("size") - 1}.changes") == told
}

test "a match that's left by a team whose results stand is awarded, and gives up its booking" {
  with_server(() => {
    _ = draw_season(a_to_d, with_walkovers)
    enter_ties([1, 2, 3, 4])
    booking = book(5, add_field("North"), add_person("Rex", "referee")).json_at("booking")

    report = withdraw(a)
    expect report.json_at("ruling") == `{"played":2,"matches":3,"results":"stand"}`
    expect fixture_json(5)
      == `{"id":5,"season_id":1,"round":3,"home_id":1,"away_id":3,`
        + `"state":{"type":"walkover","home_goals":0,"away_goals":3}}`
    expect rounds()[2] == "1v3 2v4"
    expect report.json_at("released") == `[{"fixture_id":5,"round":3,"booking":` + booking + `}]`
    for (team, kind, opponent) in [(c, "walkover_awarded", a), (a, "walkover_conceded", c)] {
      game = "\"fixture_id\":5,\"round\":3,\"opponent_id\":{opponent},\"released\":{booking}"
      expect_told(report, team, "\{\"type\":\"{kind}\",{game}\}")
    }

    expect report.json_at("standings") == secretary().get("/seasons/1/table").body
    expect table_records() == [
      "1 C: played 3 (1-2-0), goals 5-2, points 5, walkovers 1",
      "2 B: played 2 (0-2-0), goals 2-2, points 2, walkovers 0",
      "2 D: played 2 (0-2-0), goals 2-2, points 2, walkovers 0",
      "- A: played 3 (0-2-1), goals 2-5, points 2, walkovers 1",
    ]
    expect change_types(report) == [
      "A: withdrew walkover_conceded standing_changed",
      "B: standing_changed",
      "C: walkover_awarded standing_changed",
      "D: standing_changed",
    ]
    expect report.json_at("teams.2.changes.1.to") == `{"position":1,"played":3,"points":5}`
  })
}

test "a walkover takes no result or booking, and its field and referee are free" {
  with_server(() => {
    captains = draw_season(a_to_d, with_walkovers)
    enter_ties([1, 2, 3, 4])
    (north, rex) = (add_field("North"), add_person("Rex", "referee"))
    expect book(5, north, rex).status() == 200 and withdraw(a).status() == 200

    scenes.move_clock_to(hour: 6)
    for refusal in [
      enter_result(secretary(), 5, 1, 1),
      secretary().delete("/fixtures/5/result"),
      book(5, north, rex, hour: 2),
      book(5, north, rex, hour: 10),
    ] {
      expect outcome(refusal) == "409 walkover"
    }

    for client in [rex.client, captains[a - 1].client, captains[c - 1].client] {
      expect enter_result(client, 5, 1, 1).status() == 403
      expect client.delete("/fixtures/5/result").status() == 403
    }

    expect secretary().delete("/fixtures/5/booking").status() == 204
    expect states([5]) == ["walkover 0-3"]
    expect book(6, north, rex).status() == 200
  })
}

test "a walkover doesn't lift its winner over the bar, and is cancelled when that leaves" {
  with_server(() => {
    _ = draw_season(a_to_e, with_walkovers)
    enter_ties([2, 3, 4])
    expect withdraw(c).text_at("ruling.results") == "stand"
    expect states([5, 8]) == ["walkover 3-0", "walkover 0-3"]

    report = withdraw(a)
    expect report.json_at("ruling") == `{"played":1,"matches":4,"results":"voided"}`
    expect states([5, 7, 8, 9]) == ["cancelled", "cancelled", "walkover 0-3", "cancelled"]
    expect_told(report, a, `{"type":"fixture_cancelled","fixture_id":5,"round":3,"opponent_id":3}`)
    expect_told(report, c, `{"type":"fixture_cancelled","fixture_id":5,"round":3,"opponent_id":1}`)
    expect table_records() == [
      "1 B: played 1 (1-0-0), goals 3-0, points 3, walkovers 1",
      "2 D: played 1 (0-1-0), goals 1-1, points 1, walkovers 0",
      "2 E: played 1 (0-1-0), goals 1-1, points 1, walkovers 0",
      "- C: played 3 (0-2-1), goals 2-5, points 2, walkovers 1",
    ]
  })
}

test "a match between two teams that withdraw is cancelled, whichever is recorded first" {
  with_server(() => {
    _ = draw_season(a_to_d, with_walkovers)
    enter_ties([1, 2, 3, 4])
    for team in each([a, c], [c, a]) {
      expect withdraw(team).json_at("ruling") == `{"played":2,"matches":3,"results":"stand"}`
    }

    expect states([5]) == ["cancelled"]
    record = "played 2 (0-2-0), goals 2-2, points 2, walkovers 0"
    expect table_records() == ["1 B", "1 D", "- A", "- C"].map(team => "{team}: {record}")
  })
}

test "walkovers that are chosen in midseason are awarded, and then can't be changed" {
  with_server(() => {
    captain = draw_season(a_to_d)[0]
    enter_ties([1, 2, 3, 4])
    expect choose_walkovers(captain.client, 2).status() == 403
    expect [0, 100, 2].map(goals => choose_walkovers(secretary(), goals).status())
      == [400, 400, 200]
    expect secretary().get("/seasons").int_at("items.0.walkover_goals") == 2

    expect withdraw(a).status() == 200 and states([5]) == ["walkover 0-2"]
    expect choose_walkovers(secretary(), 2).text_at("code") == "rules_are_fixed"
    expect secretary().delete("/seasons/1/walkovers").text_at("code") == "rules_are_fixed"
  })
}

test "walkovers can be turned off after a team has left before the draw" {
  with_server(() => {
    _ = open_season(a_to_e, with_walkovers)
    expect withdraw(e).status() == 200
    expect make_draw().status() == 201
    for _ in 0..2 {
      expect secretary().delete("/seasons/1/walkovers").status() == 204
    }

    enter_ties([1, 2, 3, 4])

    report = withdraw(a)
    expect states([5]) == ["cancelled"] and change_types(report)[2] == "C: bye"
    for reply in [report, secretary().get("/seasons"), secretary().get("/seasons/1/table")] {
      expect not reply.contains("walkover")
    }

    expect choose_walkovers(secretary(), 3).text_at("code") == "rules_are_fixed"
  })
}

test "a change of walkovers that races a withdrawal either applies to it or is refused" {
  with_server(() => {
    // A shorter set-up lets the simulation try more orders, so one result is enough to stand here.
    _ = draw_season(a_to_d, Rules { ..with_walkovers, percent_to_stand: 0 })
    enter_ties([1])
    turns_off = each(false, true)
    statuses = simulate(only: [], () => tasks.map_index(2, i => match i {
      0 => withdraw(a).status()
      _ if turns_off => secretary().delete("/seasons/1/walkovers").status()
      else => choose_walkovers(secretary(), 2).status()
    }))

    expect statuses[0] == 200
    expect (statuses[1], states([5])[0]) is (409, "walkover 0-3")
      | (200, "walkover 0-2")
      | (204, "cancelled")
  })
}

// ## Mergers

test "a merged side takes over no match, and is awarded its own against the joiner" {
  with_server(() => {
    _ = draw_season(a_to_e, with_walkovers)
    enter_ties([1, 2, 3, 4])
    _ = scenes.register(secretary(), c, "Kim", 9)
    expect merge(c, b).json_at("ruling") == `{"played":2,"matches":4,"results":"stand"}`
    expect states([5, 8]) == ["walkover 3-0", "walkover 0-3"]
    expect rounds()[2..] == ["1v3 5v4 bye:2", "4v1 3v2 bye:5", "1v5 2v4"]
    expect scenes.roster(b) == ["9 Kim"]

    enter_ties([6, 7, 9, 10])
    expect table_records() == [
      "1 A: played 4 (1-3-0), goals 6-3, points 6, walkovers 1",
      "1 B: played 4 (1-3-0), goals 6-3, points 6, walkovers 1",
      "3 D: played 4 (0-4-0), goals 4-4, points 4, walkovers 0",
      "3 E: played 4 (0-4-0), goals 4-4, points 4, walkovers 0",
      "- C: played 4 (0-2-2), goals 2-8, points 2, walkovers 2",
    ]
  })
}

test "nobody gains a match or a walkover from a joiner whose results are voided" {
  with_server(() => {
    _ = draw_season(a_to_e, with_walkovers)
    enter_ties([1, 2])
    expect merge(c, b).json_at("ruling") == `{"played":1,"matches":4,"results":"voided"}`
    expect states([2, 4, 5, 8]) == ["voided 1-1", "cancelled", "cancelled", "cancelled"]
    expect rounds()[2] == "5v4 bye:1 bye:2"
    expect table_records().all(line => line.ends_with("walkovers 0"))

    enter_ties([3, 6, 7, 9, 10])
    record = "played 3 (0-3-0), goals 3-3, points 3, walkovers 0"
    expect table_records() == ["A", "B", "D", "E"].map(team => "1 {team}: {record}")
  })
}

test "a walkover's winner keeps it if it's joined, and loses it if it joins another team" {
  with_server(() => {
    _ = draw_season(a_to_e, with_walkovers)
    enter_ties([1, 2, 3, 4, 7])
    expect withdraw(c).status() == 200 and states([5, 8]) == ["walkover 3-0", "walkover 0-3"]

    report = merge(a, b, name: "United")
    expect report.json_at("ruling") == `{"played":2,"matches":4,"results":"stand"}`
    expect states([5, 8, 9]) == ["cancelled", "walkover 0-3", "walkover 0-3"]
    expect change_types(report)[..3] == [
      "A: merged_into fixture_cancelled walkover_conceded standing_changed",
      "United: joined_by renamed",
      "C: fixture_cancelled standing_changed",
    ]
  })
}
