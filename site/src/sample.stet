// The roof that the page opens with. On its front, "sixteen four" was once heard as "thirteen
// four".
import ./job { Face, Job }
import ./length { FaceWidth, foot, inch }
import ./pitch { Pitch }
import ./shorthand

const six_in_twelve = Pitch { rise: 12 }

pub const roof = Job {
  name: "Sample roof",
  material: "26 ga snap-lock, green",
  faces: [
    face("Front", 40 * foot, "2 11 to 16 4 x10, 16 4 x5, 13 4, 16 4 x4, 16 4 to 2 11 x10"),
    face("East hip", 26 * foot + 8 * inch, "2 11 to 16 4 x10, 16 4 to 2 11 x10"),
    face("Porch wing", 18 * foot + 6 * inch, "10 4 1/2 x8, 10 4 1/2 to 2 11 x6 v"),
  ],
}

fn face(name: Str, width: FaceWidth, calls: Str) -> Face {
  runs = shorthand.read_runs(calls) catch _ { panic("the sample can be read") }
  Face { name, runs, pitch: six_in_twelve, width }
}

test "the sample has just one bad tooth" {
  expect each(roof.doubts(1), roof.doubts(2)) == []
  expect roof.doubts(0) == [:tooth(15, 2560)]
  expect roof.misfits(each(0..3)) == []
}
