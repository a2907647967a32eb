// Draws blocks that are grids of traditional units, each two squares by two.
import ./fixtures { points }

pub type Unit = plain | diamond | four_patch | hourglass

fn Unit.outlines(self) -> List<Str> {
  match self {
    :plain => ["0,0 2,0 2,2 0,2"]
    :diamond => ["1,0 2,1 1,2 0,1", "0,0 1,0 0,1", "1,0 2,0 2,1", "2,1 2,2 1,2", "0,1 1,2 0,2"]
    :four_patch => ["0,0 1,0 1,1 0,1", "1,0 2,0 2,1 1,1", "0,1 1,1 1,2 0,2", "1,1 2,1 2,2 1,2"]
    :hourglass => ["0,0 2,0 1,1", "2,0 2,2 1,1", "2,2 0,2 1,1", "0,2 0,0 1,1"]
  }
}

// The patches are named p0, p1 and so on, row by row. `unit_at` is given a column and a row.
pub fn draw_units(columns: Int, rows: Int, unit_at: fn(Int, Int) -> Unit) -> Text {
  var text = "block {2 * columns} {2 * rows}\n", id = 0
  for row in 0..rows {
    for column in 0..columns {
      for outline in unit_at(column, row).outlines() {
        corners = points(outline).map(at => "{2 * column + at.x},{2 * row + at.y}")
        text.add("p{id}: {corners.join(" ")}\n")
        id += 1
      }
    }
  }

  text
}
