// The boxes at the top of the pad, which apply to the whole job.
import ./commands
import ./desk
import ./job { Width }
import ./length { inches }
import ./mistake { Mistake }
import ./run { Rounding }

pub view Details() {
  <div
    class="details"
    on.input={desk.set_box_open(true)}
    on.change={desk.set_box_open(false)}
    on.focusout={desk.set_box_open(false)}
  >
    <label class="name">
      "Job"
      <input
        placeholder="name or PO"
        value={desk.job.name}
        on.change={desk.change_details(it => it.name = value.trim())}
        on.keydown.enter.prevent={Window.focus("entry")}
      />
    </label>
    <label class="material">
      "Panel"
      <input
        placeholder="gauge, profile, color"
        value={desk.job.material}
        on.change={desk.change_details(it => it.material = value.trim())}
        on.keydown.enter.prevent={Window.focus("entry")}
      />
    </label>
    <label>
      "Panel covers"
      <select
        value={desk.job.width}
        on.change={desk.change_details(it => it.width = value)}
        on.keydown={commands.press_in_list(event)}
      >
        for width in Width.all { <option value={width.name}>"{width.inches}\""</option> }
      </select>
    </label>
    <label>
      "Round up to"
      <select
        value={desk.job.rounding}
        on.change={desk.change_details(it => it.rounding = value)}
        on.keydown={commands.press_in_list(event)}
      >
        for rounding in Rounding.all { <option value={rounding.name}>{rounding.label}</option> }
      </select>
    </label>
    <OverhangField/>
    if desk.job.within is some(distance) {
      <div class="within">"Near lengths share a line " <b>"within {inches(distance)}"</b></div>
    }
  </div>
}

view OverhangField() {
  <label>
    "Eave overhang"
    <input
      value={desk.unread_overhang else inches(desk.job.overhang)}
      aria-invalid={desk.unread_overhang is not none}
      on.change={desk.set_overhang(value)}
      on.keydown.enter.prevent={
        desk.set_overhang(value)
        if desk.unread_overhang is none { Window.focus("entry") }
      }
    />
  </label>
  if desk.unread_overhang is not none {
    <p role="alert">"{Mistake.bad_overhang.message()} It's still {inches(desk.job.overhang)}."</p>
  }
}
