// Loads and saves fixtures. A row is flat, and has nulls for the parts that a fixture lacks.
import error
import sql { Row }
import server/db { Page, Tx }
import ./access { AccountId, FieldId, FixtureId, Fixtures, SeasonId, TeamId }
import ./schedule { Booking, Fixture, Goals, Score, State }

type Status = scheduled | played | voided | cancelled | walkover
Status is Row

data FixtureRow is Row {
  id: FixtureId,
  season_id: SeasonId,
  round: Int,
  home_id: TeamId,
  away_id: TeamId,
  status: Status,
  home_goals: Goals?,
  away_goals: Goals?,
  field_id: FieldId?,
  referee_id: AccountId?,
  starts_at: Moment?,
  ends_at: Moment?,
}

fn FixtureRow.of(fixture: Fixture) -> FixtureRow {
  status: Status = match fixture.state {
    :scheduled => :scheduled
    :played(_) => :played
    :voided(_) => :voided
    :cancelled => :cancelled
    :walkover(_) => :walkover
  }

  FixtureRow {
    id: fixture.id,
    season_id: fixture.season_id,
    round: fixture.round,
    home_id: fixture.home_id,
    away_id: fixture.away_id,
    status,
    home_goals: fixture.score()?.home_goals,
    away_goals: fixture.score()?.away_goals,
    field_id: fixture.booking?.field_id,
    referee_id: fixture.booking?.referee_id,
    starts_at: fixture.booking?.starts_at,
    ends_at: fixture.booking?.ends_at,
  }
}

fn FixtureRow.fixture(self) -> Fixture {
  Fixture {
    id: @id,
    season_id: @season_id,
    round: @round,
    home_id: @home_id,
    away_id: @away_id,
    state: @state(),
    booking: @booking(),
  }
}

fn FixtureRow.state(self) -> State {
  match @status {
    :scheduled => :scheduled
    :played => :played(@score())
    :voided => :voided(@score())
    :cancelled => :cancelled
    :walkover => :walkover(@score())
  }
}

fn FixtureRow.score(self) -> Score {
  (some(home_goals), some(away_goals)) = (@home_goals, @away_goals)
    else panic("the constraint score_fits_status gives each result and walkover its goals")
  Score { home_goals, away_goals }
}

fn FixtureRow.booking(self) -> Booking? {
  Booking {
    field_id: try @field_id,
    referee_id: try @referee_id,
    starts_at: try @starts_at,
    ends_at: try @ends_at,
  }
}

test "a fixture reads back as it was saved" (fixture: Fixture) {
  expect FixtureRow.of(fixture).fixture() == fixture
}

pub fn find(edit tx: Tx, id: FixtureId) -> Fixture {
  error.found(tx.find<FixtureRow>(access.fixtures(), id)).fixture()
}

pub fn season_of(edit tx: Tx, id: FixtureId) -> SeasonId { find(edit tx, id).season_id }

pub fn in_season(edit tx: Tx, id: SeasonId) -> List<Fixture> {
  rows = tx.all<FixtureRow>(
    "select * from {access.fixtures()} where season_id = {id} order by round, id"
  )
  rows.map(row => row.fixture())
}

pub fn page_by_start(booked: sql.Rows<Fixtures>, wanted: db.PageRequest) -> Page<Fixture> {
  page = db.page<FixtureRow>(booked, "starts_at, id", wanted)
  Page { items: page.items.map(row => row.fixture()), next: page.next }
}

pub fn save(
  edit tx: Tx,
  rows: sql.Writable<Fixtures, sql.Everyone>,
  before: Fixture,
  after: Fixture,
) {
  tx.save(rows, FixtureRow.of(before), FixtureRow.of(after))
}
