// The valley is seen from the side, and cut into columns that are each a meter wide. Heights are
// whole centimeters above the bottom of the picture, so that no rule depends on rounding.

pub const columns = 240
pub const meter = 100
pub const sky_height = 135 * meter

// A brush draws no higher than this, so that a tram and its ironwork stay in the picture.
pub const highest_stroke = 128 * meter

pub type Column = Int where 0 <= it < columns
pub type Height = Int where 0 <= it <= sky_height

// A boundary between columns. Post n is on the left of column n.
pub type Post = Int where 0 <= it <= columns

pub data Spot { column: Column, height: Height }

// `step` leads from a column to its neighbor on that side.
pub table Side | step: Int {
  left         | -1
  right        | 1
}

pub fn nearest_column(column: Int) -> Column { column.clamp(0, columns - 1) }

pub fn nearest_height(height: Int) -> Height { height.clamp(0, sky_height) }
