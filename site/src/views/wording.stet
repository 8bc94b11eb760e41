// Phrases that several views share.
import ../rules/centering { Target }
import ../rules/room { Misfit, Wall }

// "1", "1 and 2", or "1, 2 and 3".
pub fn series(items: [Text]) -> Text {
  last = items.size - 1
  if last == 0 { items[0] } else { "{items[..last].join(", ")} and {items[last]}" }
}

// "Wall 2", or "Wall 2 window". No two in a room have the same name.
pub fn target_name(target: Target, walls: [Wall]) -> Text {
  wall = "Wall {target.wall + 1}"
  index = target.opening else return wall
  "{wall} {walls[target.wall].opening_name(index).lower_ascii()}"
}

pub table explain(misfit: Misfit) -> Str {
  :past_corner   => "Runs past the corner"
  :above_ceiling => "Goes above the ceiling"
  :overlapping   => "Overlaps another"
}
