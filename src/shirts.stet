// Players and their shirt numbers.
import json { Json }
import sql { Row }
import ./access { PlayerId, TeamId }

pub const highest_shirt = 99
pub type Shirt = Int where 1 <= it <= highest_shirt

pub data Player is Json, Row {
  id: PlayerId,
  team_id: TeamId,
  name: Text,
  shirt: Shirt,
  registered_at: Moment,
}

// Of two who registered at the same moment, the one who was entered first is senior.
fn Player.is_senior_to(self, other: Player) -> Bool {
  (@registered_at, @id.value) < (other.registered_at, other.id.value)
}

// Returns the same players in the same order, with numbers that they can wear in one team. Those
// who have to change take the lowest that are free, in that order.
pub fn settle(players: [Player]) -> List<Player> {
  require players.size <= highest_shirt

  claim result.size == players.size
  claim every i in 0..players.size { result[i] == Player { ..players[i], shirt: result[i].shirt } }
  claim if players.all_distinct(player => player.id) { result.all_distinct(player => player.shirt) }

  // A number is lost only to someone who had it too, and was registered for longer.
  claim every i in 0..players.size {
    (result[i].shirt != players[i].shirt) == has_a_senior_rival(players, players[i])
  }

  var settled = copy players
  for at, player in players {
    invariant every i in 0..players.size {
      if i < at and has_a_senior_rival(players, players[i]) {
        settled[i] == Player { ..players[i], shirt: settled[i].shirt }
          and settled[i].shirt != players[i].shirt
          and every j in 0..players.size { j == i or settled[j].shirt != settled[i].shirt }
      } else {
        settled[i] == players[i]
      }
    }

    if players.any(other => other.shirt == player.shirt and other.is_senior_to(player)) {
      settled[at].shirt = lowest_free(settled)
    }
  }

  settled
}

spec fn has_a_senior_rival(players: [Player], player: Player) -> Bool {
  any other in players {
    other.shirt == player.shirt
      and (other.registered_at < player.registered_at
        or (other.registered_at == player.registered_at and other.id.value < player.id.value))
  }
}

fn lowest_free(players: [Player]) -> Shirt {
  claim every player in players { player.shirt != result }

  for shirt in 1..=highest_shirt {
    if players.all(player => player.shirt != shirt) { return shirt }
  }

  panic("there are no more players than numbers, and two of them share one")
}
