// Fits a picture to the paper. Lengths are whole ten-thousandths of an inch, as a page prints them.

// The width and height are those of the area that can be printed on.
pub table Paper | title: Str | width: Int | height: Int {
  letter        | "Letter"   | 72_500     | 100_000
  a4            | "A4"       | 72_500     | 100_000
  legal         | "Legal"    | 72_500     | 130_000
  tabloid       | "Tabloid"  | 100_000    | 160_000
  a3            | "A3"       | 105_000    | 155_000
}

// How a picture is printed. A turn is a quarter turn clockwise.
pub data Tiling { is_turned: Bool }

// Returns none if the picture doesn't fit either way round.
pub fn arrange(width: Int, height: Int, paper: Paper) -> Tiling? {
  if width <= paper.width and height <= paper.height { return Tiling { is_turned: false } }
  if height <= paper.width and width <= paper.height { return Tiling { is_turned: true } }
  none
}
