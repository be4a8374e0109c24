// Players and their shirt numbers.
import json { Json }
import sql { Row }
import ./access { PlayerId, TeamId }

pub const highest_shirt = 99
pub type Shirt = Int where 1 <= it <= highest_shirt

pub data Player is Json, Row {
  id: PlayerId,
  team_id: TeamId,
  name: Text,
  shirt: Shirt,
  registered_at: Moment,
}

// Lower is more senior. Of two who registered at the same moment, that's the one entered first.
fn Player.seniority(self) -> (Moment, Int) { (@registered_at, @id.value) }

fn Player.is_senior_to(self, other: Player) -> Bool { @seniority() < other.seniority() }

pub fn by_seniority(players: [Player]) -> List<Player> {
  claim is_permutation(result, players) and is_by_seniority(result)

  players.sorted_by(player => player.seniority())
}

pub spec fn is_by_seniority(players: [Player]) -> Bool {
  every i in 0..players.size {
    every j in 0..i { not registered_first(players[i], players[j]) }
  }
}

// Returns the same players in the same order, with numbers that they can wear in one team. Those
// who have to change take the lowest that are free, in that order.
pub fn settle(players: [Player]) -> List<Player> {
  require players.size <= highest_shirt

  claim never panics  // So a free number is always found.
  claim result.size == players.size
  claim every i in 0..players.size { result[i] == Player { ..players[i], shirt: result[i].shirt } }
  claim if players.all_distinct(player => player.id) { result.all_distinct(player => player.shirt) }

  // A number is lost only to someone who had it too, and was registered for longer.
  claim every i in 0..players.size {
    (result[i].shirt != players[i].shirt) == has_a_senior_rival(players, players[i])
  }

  // Whoever loses a number takes the lowest that nobody wore, and that isn't already given out.
  claim every i in 0..players.size {
    if result[i].shirt != players[i].shirt {
      not is_worn(players, result[i].shirt) and every lower in 1..result[i].shirt {
        is_worn(players, lower) or any j in 0..i { result[j].shirt == lower }
      }
    }
  }

  // Of two who both lose their numbers, the one who's listed first gets the lower.
  claim every i in 0..players.size {
    every j in 0..i {
      if result[j].shirt != players[j].shirt and result[i].shirt != players[i].shirt {
        result[j].shirt < result[i].shirt
      }
    }
  }

  var settled = copy players
  for at, player in players {
    invariant every i in 0..players.size {
      if i < at and has_a_senior_rival(players, players[i]) {
        settled[i] == Player { ..players[i], shirt: settled[i].shirt }
          and settled[i].shirt != players[i].shirt
          and every j in 0..players.size { j == i or settled[j].shirt != settled[i].shirt }
      } else {
        settled[i] == players[i]
      }
    }

    if players.any(other => other.shirt == player.shirt and other.is_senior_to(player)) {
      // Whoever keeps a number is still wearing it, so it's never handed out.
      prove every other in players { is_worn(settled, other.shirt) }

      proof someone_keeps(players, player.shirt)
      proof a_number_is_free(settled, at)
      settled[at].shirt = lowest_free(settled)
    }
  }

  settled
}

spec fn has_a_senior_rival(players: [Player], player: Player) -> Bool {
  any other in players {
    other.shirt == player.shirt and registered_first(other, player)
  }
}

pub spec fn registered_first(a: Player, b: Player) -> Bool {
  a.registered_at < b.registered_at
    or (a.registered_at == b.registered_at and a.id.value < b.id.value)
}

spec fn is_worn(players: [Player], shirt: Int) -> Bool {
  any player in players { player.shirt == shirt }
}

fn lowest_free(players: [Player]) -> Shirt {
  proved require any shirt in 1..=highest_shirt { not is_worn(players, shirt) }

  claim never panics
  claim not is_worn(players, result)
  claim every lower in 1..result { is_worn(players, lower) }

  for shirt in 1..=highest_shirt {
    invariant every lower in 1..shirt { is_worn(players, lower) }

    if players.all(player => player.shirt != shirt) { return shirt }
  }

  panic("there are no more players than numbers, and two of them share one")
}

// Of those who wear a number, one is the most senior.
proof fn someone_keeps(players: [Player], shirt: Int) {
  claim if is_worn(players, shirt) {
    any player in players {
      player.shirt == shirt and not has_a_senior_rival(players, player)
    }
  }

  if players.size > 0 { someone_keeps(players[..players.size - 1], shirt) }
}

// If one player shares a number, then the others wear all that are in use, and they're too few to
// wear every one.
proof fn a_number_is_free(players: [Player], at: Int) {
  require 0 <= at < players.size <= highest_shirt
  require any i in 0..players.size { i != at and players[i].shirt == players[at].shirt }

  claim any shirt in 1..=highest_shirt { not is_worn(players, shirt) }

  if every shirt in 1..=highest_shirt { is_worn(players, shirt) } {
    worn = players.without(at).map(player => Int(player.shirt))
    prove every shirt in 1..=highest_shirt { worn.has(shirt) }

    pigeonhole(range_list(1, highest_shirt + 1), shirt => shirt, worn)
  }
}
