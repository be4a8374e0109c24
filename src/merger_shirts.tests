// Who keeps a contested number in a merger, and who is told of the new ones.
import json
import keys
import server/scenarios
import ./samples { lions, owls, play_first_round, pumas, rams }
import ./scenes { merge, register, register_in, roster, secretary, with_server }

with scenarios
with Keys, keys.KeyChecks = scenes.fake_keys()

test "the longer-registered player keeps a contested number, whichever team they came from" {
  with_server(() => {
    captains = play_first_round()
    (host, joiner) = (captains[0].client, captains[1].client)
    _ = register(host, lions, "Kim", 9)
    _ = register(joiner, owls, "Lee", 9)
    _ = register(joiner, owls, "Max", 7)
    ned = register(host, lions, "Ned", 7).int_at("id")
    _ = register(joiner, owls, "Oz", 1)
    _ = register(host, lions, "Pat", 5)
    _ = register_in(2015, owls, "Quin", 5)

    report = merge(owls, lions)
    expect roster(lions) == ["1 Oz", "2 Lee", "3 Ned", "4 Pat", "5 Quin", "7 Max", "9 Kim"]
    expect roster(owls) == []
    expect report.contains("\{\"type\":\"shirt_changed\",\"player_id\":{ned},\"from\":7,\"to\":3\}")
    expect register(joiner, lions, "Ray", 20).status() == 403
    expect register(host, lions, "Ray", 20).status() == 201
  })
}

test "those who lose a number choose by seniority, and not by team, number or order of entry" {
  with_server(() => {
    _ = play_first_round()
    _ = register_in(2022, lions, "Kim", 2)
    _ = register_in(2021, owls, "Lee", 8)
    _ = register_in(2021, lions, "Max", 7)
    _ = register_in(2020, owls, "Ned", 9)
    for (team, shirt) in [(owls, 2), (owls, 7), (lions, 8), (lions, 9)] {
      _ = register_in(2010, team, "Veteran", shirt)
    }

    expect merge(owls, lions).status() == 200
    expect roster(lions)[..5] == ["1 Ned", "2 Veteran", "3 Lee", "4 Max", "5 Kim"]
  })
}

// Describes each new number in a team's list of changes, as in "player 2: 9 to 1".
fn renumberings(changes_json: Str) -> List<Text> {
  parsed = json.parse(changes_json)
  parsed.root().items().filter_map(change => {
    if change.at("type").text() != "shirt_changed" { return none }
    "player {change.at("player_id").int()}: {change.at("from").int()} to {change.at("to").int()}"
  })
}

test "a new number is told to the merged side and to the player's old team, and to no other" {
  with_server(() => {
    captains = play_first_round()
    for (team, shirt) in [(lions, 9), (owls, 9), (owls, 7), (lions, 7), (pumas, 9), (rams, 7)] {
      expect register(secretary(), team, "Player", shirt).status() == 201
    }

    report = merge(owls, lions)
    expect List.filled_by(4, i => renumberings(report.json_at("teams.{i}.changes")))
      == [["player 2: 9 to 1", "player 4: 7 to 2"], ["player 2: 9 to 1"], [], []]
    for i, captain in captains {
      kept = captain.client.get("/teams/{i + 1}/changes")
      expect kept.json_at("0.changes") == report.json_at("teams.{i}.changes")
    }

    expect roster(pumas) == ["9 Player"] and roster(rams) == ["7 Player"]
  })
}
