// Learns which hand holds the pen, from the side that the palm rests on in each stroke.

pub type Hand = left | right

const full_lean = 5
const sure_lean = 3

// Negative for the left hand and positive for the right. It's bounded so that a tablet that's
// handed to someone else can learn again in a few strokes.
pub type Lean = Int where -full_lean <= it <= full_lean

pub type Handedness { pub readonly lean: Lean, pub readonly has_counted_stroke: Bool = false }

pub fn Handedness.new(hand: Hand?) -> Handedness {
  known = hand else return Handedness { lean: 0 }
  Handedness { lean: direction(known) * full_lean }
}

pub fn Handedness.hand(self) -> Hand? {
  if @lean >= sure_lean { :right } else if @lean <= -sure_lean { :left } else { none }
}

// Takes the side that a palm is on while the pen is down. A stroke counts once, however long it is
// and however often the tablet reports.
pub fn Handedness.see_palm(edit self, side: Hand) {
  if @has_counted_stroke { return }
  @has_counted_stroke = true
  @lean = (@lean + direction(side)).clamp(-full_lean, full_lean)
}

pub fn Handedness.end_stroke(edit self) { @has_counted_stroke = false }

table direction(hand: Hand) -> Int {
  :left  => -1
  :right => 1
}
