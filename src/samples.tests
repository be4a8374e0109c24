// The seasons that most tests start from, and the ids that a new server gives their teams and
// fixtures.
import keys
import server/scenarios
import ./scenes { Person, draw_season, enter_result, enter_ties, rounds, secretary, with_server }

with scenarios
with Keys, keys.KeyChecks = scenes.fake_keys()

// ## Teams with letters

// These are drawn A-D C-B, B-A D-C and A-C B-D.
pub const a_to_d: [Str] = ["A", "B", "C", "D"]

// These are drawn E-B D-C, B-A C-E, A-C E-D, D-A C-B and A-E B-D.
pub const a_to_e: [Str] = ["A", "B", "C", "D", "E"]

pub const a = 1
pub const b = 2
pub const c = 3
pub const d = 4
pub const e = 5

// The fixtures of `a_to_d`.
pub const a_d = 1
pub const c_b = 2
pub const b_a = 3
pub const d_c = 4
pub const a_c = 5
pub const b_d = 6

// Draws A to D, whose first two matches end 1-1. Returns each team's captain.
pub fn tie_first_round() -> List<Person> {
  captains = draw_season(a_to_d)
  enter_ties([a_d, c_b])
  captains
}

// ## Teams with names

pub const four_teams: [Str] = ["Lions", "Owls", "Pumas", "Rams"]
pub const five_teams: [Str] = ["Lions", "Owls", "Pumas", "Rams", "Seals"]

pub const lions = 1
pub const owls = 2
pub const pumas = 3
pub const rams = 4
pub const seals = 5

// Draws four teams. The Lions beat the Rams, and the Pumas beat the Owls. Returns their captains.
pub fn play_first_round() -> List<Person> {
  captains = draw_season(four_teams)
  _ = enter_result(secretary(), 1, 2, 0)
  _ = enter_result(secretary(), 2, 1, 0)
  captains
}

test "four teams are drawn as the other tests assume" {
  with_server(() => {
    _ = draw_season(four_teams)
    expect rounds() == ["1v4 3v2", "2v1 4v3", "1v3 2v4"]
  })
}

test "five teams are drawn as the other tests assume" {
  with_server(() => {
    _ = draw_season(five_teams)
    expect rounds()
      == ["5v2 4v3 bye:1", "2v1 3v5 bye:4", "1v3 5v4 bye:2", "4v1 3v2 bye:5", "1v5 2v4 bye:3"]
  })
}
