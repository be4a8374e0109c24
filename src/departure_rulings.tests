// Whether a leaving team's results stand or are voided.
import keys
import server/scenarios
import ./samples { five_teams, four_teams, lions, owls, play_first_round, pumas, rams, seals }
import ./scenes {
  Rules, draw_season, enter_result, make_draw, merge, open_season, rounds, secretary, table_lines,
  with_server, withdraw,
}

with scenarios
with Keys, keys.KeyChecks = scenes.fake_keys()

test "a team that withdraws early has its results voided, and its opponents get byes" {
  with_server(() => {
    _ = play_first_round()
    report = withdraw(rams)
    expect report.json_at("ruling") == `{"played":1,"matches":3,"results":"voided"}`
    expect report.json_at("standings") == secretary().get("/seasons/1/table").body
    expect table_lines() == ["1 Pumas 3", "2 Lions 0", "3 Owls 0"]
    expect rounds() == ["1v4 3v2", "2v1 bye:3", "1v3 bye:2"]
  })
}

test "a team that withdraws late keeps its results, but not its position" {
  with_server(() => {
    _ = play_first_round()
    _ = enter_result(secretary(), 3, 1, 1)
    expect withdraw(lions).json_at("ruling") == `{"played":2,"matches":3,"results":"stand"}`
    expect table_lines() == ["1 Pumas 3", "2 Owls 1", "3 Rams 0", "- Lions 4"]

    // A result that stands can still be corrected.
    expect enter_result(secretary(), 3, 2, 1).status() == 200
    expect table_lines() == ["1 Pumas 3", "2 Owls 3", "3 Rams 0", "- Lions 3"]
  })
}

test "two teams that fold get the same rulings, whichever is recorded first" {
  with_server(() => {
    _ = play_first_round()
    for team in each([lions, owls], [owls, lions]) {
      expect withdraw(team).json_at("ruling") == `{"played":1,"matches":3,"results":"voided"}`
    }

    expect table_lines() == ["1 Pumas 0", "1 Rams 0"]
  })
}

test "a match that's lost to another team's departure counts as unplayed" {
  with_server(() => {
    _ = draw_season(four_teams, Rules { percent_to_stand: 100 })
    for fixture in 1..=4 { _ = enter_result(secretary(), fixture, 1, 0) }

    expect withdraw(lions).status() == 200 and rounds()[2] == "2v4 bye:3"
    expect withdraw(pumas).json_at("ruling") == `{"played":2,"matches":3,"results":"voided"}`
  })
}

test "a match that's taken over counts as played, and doesn't raise the merged side's bar" {
  with_server(() => {
    _ = draw_season(five_teams)
    _ = enter_result(secretary(), 9, 1, 0)
    expect merge(seals, lions).json_at("ruling") == `{"played":1,"matches":4,"results":"voided"}`
    for fixture in [1, 3, 5, 7] { _ = enter_result(secretary(), fixture, 1, 0) }
    expect withdraw(lions).json_at("ruling") == `{"played":5,"matches":4,"results":"stand"}`
  })
}

test "a team that left before the draw has no matches, and adds none to the others'" {
  with_server(() => {
    _ = open_season(five_teams)
    expect withdraw(seals).json_at("ruling") == `{"played":0,"matches":0,"results":"voided"}`

    _ = make_draw(legs: 2)
    for fixture in 1..=6 { _ = enter_result(secretary(), fixture, 1, 0) }
    for team in [lions, owls] {
      expect withdraw(team).json_at("ruling") == `{"played":3,"matches":6,"results":"stand"}`
    }
  })
}
