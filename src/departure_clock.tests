// A team can't leave while one of its booked matches disagrees with the clock.
import keys
import server/scenarios
import server/test_db
import ./samples { lions, owls, play_first_round, pumas, rams }
import ./scenes {
  Person, add_field, add_person, book, enter_result, merge, outcome, rounds, secretary, with_server,
  withdraw,
}

with scenarios
with Keys, keys.KeyChecks = scenes.fake_keys()

// The Rams are at home to the Pumas in the second round, and the match has kicked off. Returns its
// referee.
fn leave_a_result_outstanding() -> Person {
  _ = play_first_round()
  rex = add_person("Rex", "referee")
  expect book(4, add_field("North"), rex).status() == 200
  scenes.move_clock_to(hour: 20)
  rex
}

test "a withdrawal waits for the result of a match that has kicked off" {
  with_server(() => {
    rex = leave_a_result_outstanding()
    expect withdraw(rams).text_at("code") == "result_outstanding"
    _ = enter_result(rex.client, 4, 0, 0)
    expect withdraw(rams).text_at("ruling.results") == "stand"
  })
}

test "a merger waits for the joining team's result, and the refusal changes nothing" {
  with_server(() => {
    rex = leave_a_result_outstanding()
    before = test_db.read_rows()
    for refusal in [merge(rams, lions), merge(pumas, lions), merge(rams, pumas), withdraw(pumas)] {
      expect outcome(refusal) == "409 result_outstanding"
    }

    expect test_db.read_rows() == before
    _ = enter_result(rex.client, 4, 0, 0)
    expect merge(rams, lions).json_at("ruling") == `{"played":2,"matches":3,"results":"stand"}`
  })
}

test "another team's outstanding result holds up no departure, even if it's the host's" {
  with_server(() => {
    rex = leave_a_result_outstanding()
    expect withdraw(lions).status() == 200
    expect merge(owls, rams).status() == 200
    expect enter_result(rex.client, 4, 1, 0).status() == 200
  })
}

test "a team can leave once the booking of a match that wasn't played is released" {
  with_server(() => {
    _ = leave_a_result_outstanding()
    expect secretary().delete("/fixtures/4/booking").status() == 204
    report = if each(false, true) { merge(rams, lions) } else { withdraw(rams) }
    expect report.json_at("ruling") == `{"played":1,"matches":3,"results":"voided"}`
    expect report.json_at("released") == "[]"
    expect rounds()[1] == "2v1 bye:3"
  })
}

test "a result for a match that's still to come doesn't decide a departure" {
  with_server(() => {
    _ = play_first_round()
    rex = add_person("Rex", "referee")
    _ = book(4, add_field("North"), rex)
    expect enter_result(rex.client, 4, 1, 0).status() == 200

    before = test_db.read_rows()
    for refusal in [withdraw(rams), merge(rams, lions), withdraw(pumas)] {
      expect outcome(refusal) == "409 result_before_kickoff"
    }

    expect test_db.read_rows() == before
    expect rex.client.delete("/fixtures/4/result").status() == 204
    report = withdraw(rams)
    expect report.json_at("ruling") == `{"played":1,"matches":3,"results":"voided"}`
    expect report.int_at("released.0.fixture_id") == 4 and rounds()[1] == "2v1 bye:3"
  })
}

test "a match that was played early counts once its booking is released, and gets no later one" {
  with_server(() => {
    _ = play_first_round()
    (north, rex) = (add_field("North"), add_person("Rex", "referee"))
    _ = enter_result(secretary(), 4, 1, 0)
    expect book(4, north, rex).status() == 200
    leaver = each(rams, pumas)
    expect withdraw(leaver).text_at("code") == "result_before_kickoff"

    expect secretary().delete("/fixtures/4/booking").status() == 204
    expect withdraw(leaver).json_at("ruling") == `{"played":2,"matches":3,"results":"stand"}`
    expect book(4, north, rex).text_at("code") == "team_has_left"

    // Where and when it was played can still be recorded.
    scenes.move_clock_to(hour: 11)
    expect book(4, north, rex).status() == 200
  })
}
