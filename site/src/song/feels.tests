// Feels for the tests of songs.
import ../rules/feel { Feel, Lean }
import ../rules/groove { Groove }

// Its beats are on time, and each "&" leans by this much.
pub fn leaning_by(lean: Lean) -> Feel { Feel { leans: [0, lean, 0, lean, 0, lean, 0, lean] } }

// Swing and Snatch are the feels of the shoes that `open_on_swing` and `open_on_snatch` put on.
pub const swing = leaning_by(250)
pub const snatch = leaning_by(-300)
pub const skip = leaning_by(500)
pub const drag = Feel { leans: [-100, -100, 100, 100, -100, -100, 100, 100] }

pub fn as_tapped(feel: Feel) -> Groove { Groove(feel, 100) }
