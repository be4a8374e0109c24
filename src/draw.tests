import ./teams { max_teams }

test "every draw that a season can have is a fair round robin" {
  for team_count in 2..=max_teams {
    for legs in 1..=4 { expect_round_robin(team_count, legs) }
  }
}

fn expect_round_robin(team_count: Size, legs: Legs) {
  rounds = legs * if team_count % 2 == 0 { team_count - 1 } else { team_count }
  var busy = Set<(Int, Int)>(), hosted = List.filled_by(team_count, _ => List.filled(team_count, 0))
  for pairing in round_robin(team_count, legs) {
    expect pairing.home != pairing.away and 1 <= pairing.round <= rounds
    for team in [pairing.home, pairing.away] {
      expect not busy.has((pairing.round, team))
      busy.add((pairing.round, team))
    }

    hosted[pairing.home][pairing.away] += 1
  }

  for team in 0..team_count {
    for other in 0..team { expect hosted[team][other] + hosted[other][team] == legs }
    (home, away) = (hosted[team].sum(), hosted.sum(row => row[team]))
    expect (home - away).abs() <= 1
  }
}
