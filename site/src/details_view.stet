// The boxes at the top of the pad, which apply to the whole job.
import ./cursor
import ./desk
import ./job { Cover }
import ./length { inches }
import ./mistake { Mistake }
import ./run { Rounding }

pub view Details() {
  <div
    class="details"
    on.input={desk.set_box_open(true)}
    on.change={desk.set_box_open(false)}
    on.focusout={desk.set_box_open(false)}
  >
    <label class="name">
      "Job"
      <input
        placeholder="name or PO"
        value={desk.job.name}
        on.change={desk.change_details(it => it.name = value.trim())}
        on.keydown.enter.prevent={cursor.focus_entry()}
      />
    </label>
    <label class="material">
      "Panel"
      <input
        placeholder="gauge, profile, color"
        value={desk.job.material}
        on.change={desk.change_details(it => it.material = value.trim())}
        on.keydown.enter.prevent={cursor.focus_entry()}
      />
    </label>
    <fieldset class="cover">
      <legend>"Panel covers"</legend>
      for cover in Cover.all {
        <Choice
          group="cover"
          label="{cover.inches}\""
          is_picked={cover == desk.job.cover}
          on.pick={desk.change_details(it => it.cover = cover)}
        />
      }
    </fieldset>
    <fieldset class="rounding">
      <legend>"Round up to"</legend>
      for rounding in Rounding.all {
        <Choice
          group="rounding"
          label={rounding.label}
          is_picked={rounding == desk.job.rounding}
          on.pick={desk.change_details(it => it.rounding = rounding)}
        />
      }
    </fieldset>
    <OverhangField/>
    if desk.job.within is some(distance) {
      <div class="within">"Near lengths share a line " <b>"within {inches(distance)}"</b></div>
    }
  </div>
}

// These aren't in a drop-down list, since an open one keeps what's typed from the page and picks by
// it.
view Choice(group: Literal, label: Str, is_picked: Bool, on.pick) {
  <label class="choice">
    <input
      type="radio"
      name={group}
      checked={is_picked}
      on.change={on.pick()}
      on.keydown.space={cursor.keep_space_from_picking(event)}
    />
    {label}
  </label>
}

view OverhangField() {
  <label class="overhang">
    "Eave overhang"
    <input
      value={desk.unread_overhang else inches(desk.job.overhang)}
      aria-invalid={desk.unread_overhang is not none}
      on.change={desk.set_overhang(value)}
      on.keydown.enter.prevent={
        desk.set_overhang(value)
        if desk.unread_overhang is none { cursor.focus_entry() }
      }
    />
  </label>
  if desk.unread_overhang is not none {
    <p role="alert">"{Mistake.bad_overhang.message()} It's still {inches(desk.job.overhang)}."</p>
  }
}
