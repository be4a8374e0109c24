// Draws a round robin, in which every team meets every other once in each leg.

pub type Legs = Int where 1 <= it <= 4

// The teams are numbered from 0, and the rounds from 1.
pub data Pairing { round: Int, home: Int, away: Int }

// An odd number of the teams stand in a circle, and two of them meet in the round that their
// numbers add up to, modulo its size. That leaves one over in each round, which plays the team
// outside the circle, or has a bye if there isn't one. Each leg swaps the last one's grounds.
pub fn round_robin(team_count: Size, legs: Legs) -> List<Pairing> {
  require team_count >= 2

  circle = if team_count % 2 == 1 { team_count } else { team_count - 1 }
  var pairings = List<Pairing>()
  for leg in 0..legs {
    for turn in 0..circle {
      for team in 0..circle {
        across = (turn - team).floor_mod(circle)
        opponent = if across == team { circle } else { across }
        if opponent < team or opponent == team_count { continue }

        // Going by parity makes a team alternate between home and away.
        parity = leg + if across == team { turn } else { team + opponent }
        (home, away) = if parity % 2 == 0 { (team, opponent) } else { (opponent, team) }
        pairings.push(Pairing { round: leg * circle + turn + 1, home, away })
      }
    }
  }

  pairings
}
