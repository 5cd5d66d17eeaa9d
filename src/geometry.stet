// Every length is a whole number of hundredths of a millimeter. The origin is the paper's top left
// corner, and y grows downward.

pub const units_per_mm = 100

pub data Paper { width: Int, height: Int }

// What the scanner needs: the size of a bubble and of an alignment mark, the blank space around a
// bubble, and the strip along each edge of the paper that it can't see.
pub data Scanner { radius: Int, clearance: Int, margin: Int, mark_size: Int }
  where radius > 0, clearance >= 0, margin >= 0, mark_size > 0
