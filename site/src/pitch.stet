// How steep a face is.
import json { Json }

// This counts half inches in a foot, so 6/12 is 12.
pub type Rise = Int where 2 <= it <= 48

// `meets` is the rise of the faces on the other side of its hips and valleys, if that was given.
pub data Pitch { rise: Rise, meets: Rise? = none }
Pitch is Json

pub fn Pitch.label(self) -> Text {
  other = @meets else return over_twelve(@rise)
  "{over_twelve(@rise)} meets {over_twelve(other)}"
}

fn over_twelve(rise: Rise) -> Text { if rise % 2 == 0 { "{rise / 2}/12" } else { "{rise / 2}.5/12" } }

expect Pitch { rise: 9, meets: 24 }.label() == "4.5/12 meets 12/12"
