import ./job { Face }
import ./measure { Measure }

// A face's pitch and width, if it has either.
pub view Shape(face: Face) {
  if face.pitch is none and face.width is none { return }

  <span class="shape">
    if face.pitch is some(pitch) { "pitch {pitch.label()}" }
    if face.width is some(width) {
      if face.pitch is not none { ", " }
      "width "
      <Measure sixteenths={width}/>
    }
  </span>
}
