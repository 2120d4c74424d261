import ./length

// A length with its fraction set small, so that 6 1/2 can't be taken for 61/2.
pub view Measure(sixteenths: Int) {
  fraction = length.fraction(sixteenths)

  <span class="measure">
    {length.whole_part(sixteenths)}
    if not fraction.is_empty() { <span class="fraction">" {fraction}"</span> }
    "\""
  </span>
}
