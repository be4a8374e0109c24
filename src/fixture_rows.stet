// Loads and saves fixtures. A row is flat, and has nulls for the parts that a fixture lacks.
import error
import sql { Row }
import server/db { Page, Tx }
import ./access { AccountId, FieldId, FixtureId, Fixtures, SeasonId, TeamId }
import ./schedule { Booking, Fixture }

data FixtureRow is Row {
  id: FixtureId,
  season_id: SeasonId,
  round: Int,
  home_id: TeamId,
  away_id: TeamId,
  field_id: FieldId?,
  referee_id: AccountId?,
  starts_at: Moment?,
  ends_at: Moment?,
}

fn FixtureRow.of(fixture: Fixture) -> FixtureRow {
  FixtureRow {
    id: fixture.id,
    season_id: fixture.season_id,
    round: fixture.round,
    home_id: fixture.home_id,
    away_id: fixture.away_id,
    field_id: fixture.booking?.field_id,
    referee_id: fixture.booking?.referee_id,
    starts_at: fixture.booking?.starts_at,
    ends_at: fixture.booking?.ends_at,
  }
}

fn FixtureRow.fixture(self) -> Fixture {
  Fixture {
    id: @id,
    season_id: @season_id,
    round: @round,
    home_id: @home_id,
    away_id: @away_id,
    booking: @booking(),
  }
}

fn FixtureRow.booking(self) -> Booking? {
  Booking {
    field_id: try @field_id,
    referee_id: try @referee_id,
    starts_at: try @starts_at,
    ends_at: try @ends_at,
  }
}

test "a fixture reads back as it was saved" (fixture: Fixture) {
  expect FixtureRow.of(fixture).fixture() == fixture
}

pub fn find(edit tx: Tx, id: FixtureId) -> Fixture {
  error.found(tx.find<FixtureRow>(access.fixtures(), id)).fixture()
}

pub fn in_season(edit tx: Tx, id: SeasonId) -> List<Fixture> {
  rows = tx.all<FixtureRow>(
    "select * from {access.fixtures()} where season_id = {id} order by round, id"
  )
  rows.map(row => row.fixture())
}

pub fn page_by_start(booked: sql.Rows<Fixtures>, wanted: db.PageRequest) -> Page<Fixture> {
  page = db.page<FixtureRow>(booked, "starts_at, id", wanted)
  Page { items: page.items.map(row => row.fixture()), next: page.next }
}

pub fn save(
  edit tx: Tx,
  rows: sql.Writable<Fixtures, sql.Everyone>,
  before: Fixture,
  after: Fixture,
) {
  tx.save(rows, FixtureRow.of(before), FixtureRow.of(after))
}
