// Each player is given as a number and the day on which they registered.
fn settled(players: [(Shirt, Int)]) -> List<Int> {
  settle(List.filled_by(players.size, i => Player {
    id: PlayerId(i + 1),
    team_id: TeamId(1),
    name: "Player {i}",
    shirt: players[i].0,
    registered_at: Moment.epoch() + 24h * players[i].1,
  })).map(player => Int(player.shirt))
}

test "the longer-registered player keeps a contested number, wherever they're listed" {
  expect settled([(9, 10), (9, 20)]) == [9, 1]
  expect settled([(9, 20), (9, 10)]) == [1, 9]
  expect settled([]) == []
}

test "a tie goes to whoever was entered first" { expect settled([(9, 10), (9, 10)]) == [9, 1] }

test "a player who has to change takes nobody else's number, even a newcomer's" {
  expect settled([(9, 1), (9, 2), (7, 3), (7, 4), (1, 50), (3, 60)]) == [9, 2, 7, 4, 1, 3]
}

test "the largest squad gets every number" {
  squad = List.filled_by(highest_shirt, i => (Shirt(i / 2 + 1), i))
  expect settled(squad).sorted() == List.filled_by(highest_shirt, i => Int(i + 1))
}
