import keys
import tasks
import server/scenarios
import ./scenes { add_person, add_season, draw_season, enter_team, make_draw, rounds, with_server }

with scenarios
with Keys, keys.KeyChecks = scenes.fake_keys()

test "an odd number of teams take turns to have a bye" {
  with_server(() => {
    _ = draw_season(["Lions", "Owls", "Pumas"])
    expect rounds() == ["3v2 bye:1", "2v1 bye:3", "1v3 bye:2"]
  })
}

test "a season is drawn once, when it has two teams, and then takes no more" {
  with_server(() => {
    (season, ann) = (add_season("Spring"), add_person("Ann", "captain"))
    _ = enter_team(season, "Lions", ann)
    expect make_draw(legs: 2).text_at("code") == "too_few_teams"
    _ = enter_team(season, "Owls", ann)
    expect make_draw(legs: 2, by: ann.client).status() == 403

    statuses = tasks.map_index(2, _ => make_draw(legs: 2).status())
    expect statuses.sorted() == [201, 409]
    expect rounds() == ["1v2", "2v1"]
    expect enter_team(season, "Pumas", ann).text_at("code") == "already_drawn"
  })
}
