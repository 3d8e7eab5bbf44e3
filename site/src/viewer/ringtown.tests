// Facts about Ringtown, the city that the page opens with.
import ../ring { Cell }

// Two of its ramps.
pub const northgate: Cell = 8
pub const tannery: Cell = 97

// What `week_totals` reads for its week.
pub const ringtown_totals: List<Text> = ["25.0 min", "10.5 min", "saves 14.5 min", "3.7 min"]
