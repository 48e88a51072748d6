// The outlines of a course's stones. They're only decoration, and have no part in the model.
import random

pub const meter = 100
pub const height = 40

// An SVG path. A course keeps its stones when the wall is made longer.
pub fn path(course: Int, meters: Int) -> Text {
  end = meters * meter
  var dice = random.new(course), outlines = "", left = 0
  while left < end {
    reach = left + 55 + dice.below(80)
    right = if reach + 40 > end { end } else { reach }
    outlines.add(outline(left + 4, right - 4, edit dice))
    left = right
  }

  outlines
}

// A block whose four corners are worn by different amounts.
fn outline(left: Int, right: Int, edit dice: random.Rng) -> Text {
  (top, bottom) = (2 + dice.below(4), height - 2 - dice.below(3))
  middle = height / 2
  var wear = [0; 4]
  for edit corner in wear { corner = 6 + dice.below(14) }

  "M{left} {middle}Q{left} {top} {left + wear[0]} {top}"
    + "H{right - wear[1]}Q{right} {top} {right} {middle}"
    + "Q{right} {bottom} {right - wear[2]} {bottom}"
    + "H{left + wear[3]}Q{left} {bottom} {left} {middle}Z"
}
