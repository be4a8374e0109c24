import keys
import tasks
import server/scenarios
import ./scenes { add_person, book, draw_season, secretary, with_server }

with scenarios
with Keys, keys.KeyChecks = scenes.fake_keys()

test "a field or a referee has one match at a time" {
  with_server(() => {
    captains = draw_season(["Lions", "Owls", "Pumas", "Rams"])
    (north, south) = (scenes.add_field("North"), scenes.add_field("South"))
    (rex, sue) = (add_person("Rex", "referee"), add_person("Sue", "referee"))
    expect book(1, north, rex, hour: 10).int_at("booking.referee_id") == rex.id
    expect book(2, north, sue, hour: 11).text_at("code") == "field_taken"
    expect book(2, south, rex, hour: 9).text_at("code") == "referee_taken"
    expect book(2, south, captains[0]).text_at("code") == "not_a_referee"
    expect book(2, 99, sue).text_at("code") == "not_a_field"

    // One may start as another ends, and a match may be moved across its own time.
    expect book(2, north, sue, hour: 12).status() == 200
    expect book(1, north, rex, hour: 9).status() == 200

    expect rex.client.get("/bookings?field_id={north}").int_at("items.size") == 2
    own = sue.client.get("/bookings?referee_id={sue.id}")
    expect own.int_at("items.size") == 1 and own.int_at("items.0.id") == 2

    expect secretary().delete("/fixtures/1/booking").status() == 204
    expect book(3, north, rex, hour: 9).status() == 200
  })
}

test "when two matches are booked on a field at once, only one gets it" {
  with_server(() => {
    _ = draw_season(["Lions", "Owls", "Pumas", "Rams"])
    north = scenes.add_field("North")
    referees = [add_person("Rex", "referee"), add_person("Sue", "referee")]
    statuses = tasks.map_index(2, i => book(i + 1, north, referees[i]).status())
    expect statuses.sorted() == [200, 409]
  })
}
