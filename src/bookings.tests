import keys
import tasks
import server/scenarios
import server/test_db
import ./scenes { add_person, book, draw_season, secretary, with_server }

with scenarios
with Keys, keys.KeyChecks = scenes.fake_keys()

test "a field or a referee has one match at a time" {
  with_server(() => {
    captains = draw_season(["Lions", "Owls", "Pumas", "Rams"])
    (north, south) = (scenes.add_field("North"), scenes.add_field("South"))
    (rex, sue) = (add_person("Rex", "referee"), add_person("Sue", "referee"))
    expect book(1, north, rex, hour: 10).int_at("booking.referee_id") == rex.id
    expect book(2, north, sue, hour: 11).text_at("code") == "field_taken"
    expect book(2, south, rex, hour: 9).text_at("code") == "referee_taken"
    expect book(2, south, captains[0]).text_at("code") == "not_a_referee"
    expect book(2, 99, sue).text_at("code") == "not_a_field"

    // One may start as another ends, and a match may be moved across its own time.
    expect book(2, north, sue, hour: 12).status() == 200
    expect book(1, north, rex, hour: 9).status() == 200

    expect rex.client.get("/bookings?field_id={north}").int_at("items.size") == 2
    own = sue.client.get("/bookings?referee_id={sue.id}")
    expect own.int_at("items.size") == 1 and own.int_at("items.0.id") == 2

    expect secretary().delete("/fixtures/1/booking").status() == 204
    expect book(3, north, rex, hour: 9).status() == 200
  })
}

test "when two matches are booked on a field at once, only one gets it" {
  with_server(() => {
    _ = draw_season(["Lions", "Owls", "Pumas", "Rams"])
    north = scenes.add_field("North")
    referees = [add_person("Rex", "referee"), add_person("Sue", "referee")]
    statuses = tasks.map_index(2, i => book(i + 1, north, referees[i]).status())
    expect statuses.sorted() == [200, 409]
  })
}

// A scene never pauses a request between its write and its commit, so the test plays the winner.
test "a booking that loses a race is told what was taken" {
  (field, referee, code) = each((0, 1, "field_taken"), (1, 0, "referee_taken"))
  with_server(() => {
    _ = draw_season(["Lions", "Owls", "Pumas", "Rams"])
    fields = [scenes.add_field("North"), scenes.add_field("South")]
    referees = [add_person("Rex", "referee"), add_person("Sue", "referee")]
    expect book(1, fields[0], referees[0], hour: 8).status() == 200
    (_, loser) = tasks.all(
      () => slowly_extend_first_booking(),
      () => {
        scenarios.wait(100ms)
        book(2, fields[field], referees[referee], hour: 10)
      },
    )

    expect loser.status() == 409 and loser.text_at("code") == code
  })
}

fn slowly_extend_first_booking() {
  with db.Pool = db.new_pool(), db.Db = test_db.of_scene() {
    db.transaction_no_retry(tx => {
      _ = tx.execute_and_count("update fixture set ends_at = ends_at + {1h} where id = 1")
      scenarios.wait(500ms)
    })
  }
}
