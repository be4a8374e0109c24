// Players and their shirt numbers.
import json { Json }
import sql { Row }
import ./access { PlayerId, TeamId }

pub const highest_shirt = 99
pub type Shirt = Int where 1 <= it <= highest_shirt

pub data Player is Json, Row {
  id: PlayerId,
  team_id: TeamId,
  name: Text,
  shirt: Shirt,
  registered_at: Moment,
}
