// The secretary books a field and a referee for each match. All seasons share them.
import error
import json { Json }
import sql { Row }
import server/db { Page, Tx }
import server/http { Created }
import server/owned
import server/verbs { Verbs }
import ./access { AccountId, FieldId, FixtureId, Reader, Secretary }
import ./accounts
import ./fixture_rows
import ./names { Name }
import ./schedule { Booking, Fixture }
import ./teams

pub fn add_routes(edit router: http.Router<access.Bearer>) {
  router.change("POST /fields", add_field)
  router.read("GET /fields", list_fields)
  router.change("PUT /fixtures/:id/booking", set_booking)
  router.change("DELETE /fixtures/:id/booking", release_booking)
  router.read("GET /bookings", list_bookings)
}

data Field is Json, Row { id: FieldId, name: Text }
data NewField is Json { name: Name }

fn add_field(secretary: Secretary, edit tx: Tx, new: NewField) -> Created<Field> {
  field = tx.execute_one<Field>("""
    insert into {access.writable_fields(secretary)} (name, name_key)
    values ({new.name}, {names.key(new.name)}) on conflict (name_key) do nothing returning *
    """)

  Created(field else fail error.conflict("A field has that name.", code: "name_taken"))
}

fn list_fields(_: Reader, paging: owned.Wanted<100>) -> Page<Field> {
  db.page<Field>(access.fields(), "id", paging.page())
}

fn set_booking(secretary: Secretary, edit tx: Tx, id: FixtureId, booking: Booking) -> Fixture {
  fixture = fixture_rows.find(edit tx, id)
  check_is_bookable(edit tx, fixture, booking.starts_at)
  check_length(booking)
  check_field_and_referee_exist(secretary, edit tx, booking)
  booked = reserve_field_and_referee(secretary, edit tx, fixture, booking)

  // This follows the save so that every other refusal comes first. Failing undoes the save.
  check_teams_are_free(edit tx, fixture, booking)
  booked
}

// Where and when a match was played can still be recorded after one of its teams has left.
fn check_is_bookable(edit tx: Tx, fixture: Fixture, starts_at: Moment) {
  fixture.check_is_scheduled_or_played()
  if starts_at > Clock.now() { teams.check_both_are_active(edit tx, fixture) }
}

const longest_booking = 24h

fn check_length(booking: Booking) {
  error.check(booking.starts_at < booking.ends_at, "A booking has to end after it starts.")
  length = booking.ends_at - booking.starts_at
  error.check(length <= longest_booking, "A booking can't last over 24 hours.", code: "too_long")
}

fn check_field_and_referee_exist(secretary: Secretary, edit tx: Tx, booking: Booking) {
  is_field = tx.find<Field>(access.fields(), booking.field_id) is not none
  error.check(is_field, "There's no such field.", code: "not_a_field")
  is_referee = accounts.has_role(secretary, edit tx, booking.referee_id, :referee)
  error.check(is_referee, "That isn't a referee's account.", code: "not_a_referee")
}

// Saves the booking, unless either is taken. Only the database can see a clash with a booking
// that's being made at the same moment, so its constraints decide.
fn reserve_field_and_referee(
  secretary: Secretary,
  edit tx: Tx,
  fixture: Fixture,
  booking: Booking,
) -> Fixture {
  access.lock_field_and_referee(edit tx, booking.field_id, booking.referee_id)
  booked = Fixture { ..fixture, booking }
  rows = access.writable_fixtures(secretary)
  tx.savepoint(same => fixture_rows.save(edit same, rows, fixture, booked)) catch e {
    fail explain_clash(e)
  }

  booked
}

fn explain_clash(take refusal: error.Error) -> error.Error {
  match refusal.cause {
    :duplicate("field_is_booked_once") =>
      error.conflict("The field is booked then.", code: "field_taken")
    :duplicate("referee_is_booked_once") =>
      error.conflict("The referee is booked then.", code: "referee_taken")
    else => refusal
  }
}

// A cancelled match or a walkover has no booking, so any that has one counts, even if it's voided.
fn check_teams_are_free(edit tx: Tx, fixture: Fixture, booking: Booking) {
  teams = [fixture.home_id, fixture.away_id]

  // With `limit 1`, Postgres would expect an early clash, and scan the whole table for it.
  clashes = tx.all<Int>("""
    select id from {access.fixtures()}
    where id <> {fixture.id} and (home_id in ({teams}) or away_id in ({teams}))
      and starts_at < {booking.ends_at} and {booking.starts_at} < ends_at
    """)

  if not clashes.is_empty() {
    fail error.conflict("One of the teams has another match then.", code: "team_busy")
  }
}

fn release_booking(secretary: Secretary, edit tx: Tx, id: FixtureId) {
  fixture = fixture_rows.find(edit tx, id)
  fixture_rows.save(edit tx, access.writable_fixtures(secretary), fixture, Fixture {
    ..fixture,
    booking: none,
  })
}

data Filter is http.Query { field_id: FieldId? = none, referee_id: AccountId? = none }

fn list_bookings(_: Reader, filter: Filter, paging: owned.Wanted<100>) -> Page<Fixture> {
  var booked = access.fixtures().where("starts_at is not null")
  if filter.field_id is some(id) { booked = booked.where("field_id = {id}") }
  if filter.referee_id is some(id) { booked = booked.where("referee_id = {id}") }
  fixture_rows.page_by_start(booked, paging.page())
}
