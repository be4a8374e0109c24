// The tables, and the rules that the database keeps whichever route writes to it.
import tasks
import server/db
import server/db_rules
import server/idempotency_sql

// A database that's cut off may just go silent, and its connections may stay so once it's back. The
// pool only replaces those after a call has waited on one for about 2 s, so this has to wait
// longer.
pub fn is_reachable() -> Bool {
  _ = tasks.limit_waits(3s, () => db.one<Int>("select 1")) catch _ { return false }
  true
}

pub type Migrations {}

// At startup the server runs any of these that it hasn't run before. To change a table, add a step
// at the end, and never edit one that has run.
pub Migrations is db.Schema {
  steps = [
    db.app_id("16d91b177da450ee"),
    idempotency_sql.create_table,
    db.step(
      "create_season",
      """
        create table season (
          id bigserial primary key,
          name text not null,
          name_key text not null unique,
          percent_to_stand integer not null check (percent_to_stand between 0 and 100),
          win_points integer not null,
          draw_points integer not null,
          check (0 <= draw_points and draw_points <= win_points and win_points <= 100))
        """,
    ),
    db.step(
      "create_account",
      """
        create table account (
          id bigserial primary key,
          name text not null,
          role text not null check (role in ('captain', 'referee', 'secretary')),
          token_hash bytea unique);
        insert into account (name, role) values ('League secretary', 'secretary')
        """,
    ),
    db.step(
      "create_team",
      """
        create table team (
          id bigserial primary key,
          season_id bigint not null references season,
          name text not null,
          name_key text not null,
          captain_id bigint not null references account,
          unique (season_id, name_key),
          unique (season_id, id))
        """,
    ),
    db.step(
      "create_player",
      """
        create table player (
          id bigserial primary key,
          team_id bigint not null references team,
          name text not null,
          shirt integer not null check (shirt between 1 and 99),
          registered_at timestamptz not null,
          constraint shirt_is_unique unique (team_id, shirt))
        """,
    ),
    db.step(
      "create_fixture",
      """
        create table fixture (
          id bigserial primary key,
          season_id bigint not null references season,
          round integer not null check (round >= 1),
          home_id bigint not null,
          away_id bigint not null,
          foreign key (season_id, home_id) references team (season_id, id),
          foreign key (season_id, away_id) references team (season_id, id),
          constraint not_against_itself check (home_id <> away_id));
        create index fixture_by_round on fixture (season_id, round);
        create index fixture_by_home on fixture (home_id);
        create index fixture_by_away on fixture (away_id)
        """,
    ),
    db.step(
      "add_bookings",
      """
        create table field (
          id bigserial primary key,
          name text not null,
          name_key text not null unique);
        alter table fixture
          add field_id bigint references field,
          add referee_id bigint references account,
          add starts_at timestamptz,
          add ends_at timestamptz,
          add constraint booking_is_whole
            check (num_nulls(field_id, referee_id, starts_at, ends_at) in (0, 4) and starts_at < ends_at),
          add constraint field_is_booked_once exclude using gist
            (int8range(field_id, field_id, '[]') with &&, tstzrange(starts_at, ends_at) with &&)
            where (field_id is not null),
          add constraint referee_is_booked_once exclude using gist
            (int8range(referee_id, referee_id, '[]') with &&, tstzrange(starts_at, ends_at) with &&)
            where (referee_id is not null);
        create index fixture_by_field on fixture (field_id, ends_at);
        create index fixture_by_referee on fixture (referee_id, ends_at)
        """,
    ),
    db.step(
      "add_results",
      """
        alter table fixture
          add status text not null default 'scheduled',
          add home_goals integer check (home_goals between 0 and 999),
          add away_goals integer check (away_goals between 0 and 999),
          add constraint score_fits_status check (
            status = 'scheduled' and num_nulls(home_goals, away_goals) = 2
            or status = 'played' and num_nulls(home_goals, away_goals) = 0)
        """,
    ),
    db.step(
      "add_withdrawals",
      """
        alter table team
          add status text not null default 'active',
          add results text check (results in ('stand', 'voided')),
          add constraint leaver_has_a_verdict check ((status = 'active') = (results is null));
        alter table fixture
          drop constraint score_fits_status,
          add constraint score_fits_status check (
            status in ('scheduled', 'cancelled') and num_nulls(home_goals, away_goals) = 2
            or status in ('played', 'voided') and num_nulls(home_goals, away_goals) = 0),
          add constraint cancelled_holds_nothing check (status <> 'cancelled' or field_id is null)
        """,
    ),
    db_rules.always(
      "once_in_a_round",
      "fixture",
      """
        status = 'cancelled' or not exists (
          select 1 from fixture other
          where other.season_id = fixture.season_id and other.round = fixture.round
            and other.id <> fixture.id and other.status <> 'cancelled'
            and (other.home_id in (fixture.home_id, fixture.away_id)
              or other.away_id in (fixture.home_id, fixture.away_id)))
        """,
    ),
    db_rules.always(
      "fixture_follows_departures",
      "fixture",
      """
        exists (
          select 1 from team home, team away
          where home.id = fixture.home_id and away.id = fixture.away_id and case fixture.status
            when 'scheduled' then home.status = 'active' and away.status = 'active'
            when 'cancelled' then home.status <> 'active' or away.status <> 'active'
            else (fixture.status = 'voided') = coalesce('voided' in (home.results, away.results), false)
          end)
        """,
    ),
    db.step(
      "create_notice",
      """
        create table notice (
          id bigserial primary key,
          team_id bigint not null references team,
          departed_team_id bigint not null references team,
          recorded_at timestamptz not null default now(),
          changes jsonb not null,
          unique (team_id, departed_team_id))
        """,
    ),
    // A merger saves its players one at a time, so their numbers are only unique at the commit.
    db.step(
      "add_mergers",
      """
        alter table team
          add merged_into_id bigint,
          add foreign key (season_id, merged_into_id) references team (season_id, id),
          add check (status in ('active', 'withdrawn', 'merged')),
          add check ((status = 'merged') = (merged_into_id is not null) and merged_into_id <> id);
        alter table player
          drop constraint shirt_is_unique,
          add constraint shirt_is_unique unique (team_id, shirt) deferrable initially deferred
        """,
    ),
    db_rules.on_update(
      "leaving_is_final",
      "team",
      """
        old.status = 'active' or (new.status, new.results, new.merged_into_id)
          is not distinct from (old.status, old.results, old.merged_into_id)
        """,
    ),
    db_rules.on_update(
      "voided_keeps_its_score",
      "fixture",
      """
        new.status <> 'voided'
          or (new.home_goals, new.away_goals) is not distinct from (old.home_goals, old.away_goals)
        """,
    ),
    db_rules.always(
      "merger_leaves_no_player",
      "team",
      "status <> 'merged' or not exists (select 1 from player where player.team_id = team.id)",
    ),
    // An account has one token, and the first secretary's is a setting.
    db.step(
      "one_token_each",
      """
        update account set token_hash = null where id = 1;
        alter table account add constraint one_token_each check (id <> 1 or token_hash is null)
        """,
    ),
    // Gives each key plain spaces, as `names.key` does. If several rows would then share one, only
    // one of them gets it. Teams are compared by their names, so their keys can stay.
    db.step(
      "respace_name_keys",
      """
        update season set name_key = respaced.key from (
          select distinct on (key) id, key from season, regexp_replace(
            name_key, '[\\t-\\r \\u0085\\u00a0\\u1680\\u2000-\\u200a\\u2028\\u2029\\u202f\\u205f\\u3000]+', ' ', 'g') key
          order by key, name_key <> key, id) respaced
        where season.id = respaced.id;
        update field set name_key = respaced.key from (
          select distinct on (key) id, key from field, regexp_replace(
            name_key, '[\\t-\\r \\u0085\\u00a0\\u1680\\u2000-\\u200a\\u2028\\u2029\\u202f\\u205f\\u3000]+', ' ', 'g') key
          order by key, name_key <> key, id) respaced
        where field.id = respaced.id
        """,
    ),
    db.step(
      "add_walkover_goals",
      "alter table season add walkover_goals integer check (walkover_goals between 1 and 99)",
    ),
    db.step(
      "add_walkovers",
      """
        alter table fixture
          drop constraint score_fits_status,
          add constraint score_fits_status check (
            status in ('scheduled', 'cancelled') and num_nulls(home_goals, away_goals) = 2
            or status in ('played', 'voided', 'walkover') and num_nulls(home_goals, away_goals) = 0),
          add constraint walkover_is_won_to_nil
            check (status <> 'walkover' or (home_goals = 0) <> (away_goals = 0)),
          add constraint walkover_holds_nothing check (status <> 'walkover' or field_id is null)
        """,
    ),
    db_rules.always(
      "walkover_is_rightly_held",
      "fixture",
      """
        status <> 'walkover' or exists (
          select 1 from team home, team away
          where home.id = fixture.home_id and away.id = fixture.away_id and case
            when fixture.home_goals > 0 then home.status = 'active' and away.results = 'stand'
            else away.status = 'active' and home.results = 'stand'
          end)
        """,
    ),
    // The secretary can call a match off, so a cancelled one no longer needs a team that has left.
    db_rules.drop("fixture_follows_departures"),
    db_rules.always(
      "fixture_agrees_with_departures",
      "fixture",
      """
        status = 'cancelled' or exists (
          select 1 from team home, team away
          where home.id = fixture.home_id and away.id = fixture.away_id and case fixture.status
            when 'scheduled' then home.status = 'active' and away.status = 'active'
            else (fixture.status = 'voided') = coalesce('voided' in (home.results, away.results), false)
          end)
        """,
    ),
    // Takes the characters that can't be seen out of each key, as `names.key` does, and joins the
    // spaces or accents that they kept apart. Twins and teams are treated as in respace_name_keys.
    db.step(
      "drop_unseen_from_name_keys",
      """
        create function key_as_seen(key text) returns text language sql as $$
          select btrim(regexp_replace(normalize(regexp_replace(
            key,
            '[\\u00ad\\u034f\\u061c\\u115f\\u1160\\u17b4\\u17b5\\u180b-\\u180f\\u200b-\\u200f\\u202a-\\u202e'
              || '\\u2060-\\u206f\\u3164\\ufe00-\\ufe0f\\ufeff\\uffa0\\ufff0-\\ufff8'
              || '\\U0001bca0-\\U0001bca3\\U0001d173-\\U0001d17a\\U000e0000-\\U000e0fff]',
            '', 'g')), ' +', ' ', 'g'))
        $$;
        update season set name_key = seen.key from (
          select distinct on (key) id, key from season, key_as_seen(name_key) key
          order by key, name_key <> key, id) seen
        where season.id = seen.id and name_key <> seen.key;
        update field set name_key = seen.key from (
          select distinct on (key) id, key from field, key_as_seen(name_key) key
          order by key, name_key <> key, id) seen
        where field.id = seen.id and name_key <> seen.key;
        drop function key_as_seen
        """,
    ),
  ]
}
