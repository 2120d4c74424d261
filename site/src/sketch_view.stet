// The picture of one roof face.
import ./drawing { Bar, Scale }
import ./job { Panel }
import ./length { feet_and_inches }
import ./queries { Query }

// Which length is written on each panel.
pub type Figures = measured | cut

// `draft` is the face as the entry would leave it, and `drafted` has the places that it writes.
pub data Pencil { draft: List<Panel> = [], drafted: List<Int> = [] }

const letter_width = 6.6

// A sketch shows the face's outline, so it's always one row.
pub view Sketch(
  label: Str,
  panels: List<Panel>,
  has_overhang: Bool,
  queries: List<Query>,
  chosen_line: Int?,
  pencil: Pencil,
  on.pick: Panel,
) {
  live scale = Scale(panels + pencil.draft)

  <svg viewBox="0 0 {drawing.width} {drawing.height}" role="img" aria-label={label}>
    <Bars
      bars={@scale.bars(panels)}
      scale={@scale}
      figures={:measured}
      has_overhang={has_overhang}
      queries={queries}
      chosen_line={chosen_line}
      on.pick={on.pick(value)}
    />
    for bar in @scale.bars(pencil.draft) key bar.panel.place {
      if pencil.drafted.has(bar.panel.place) {
        <rect class="penciled" x={bar.x} y={bar.y} width={bar.width} height={bar.height}/>
      }
    }
    <Eave/>
    if panels.is_empty() and pencil.draft.is_empty() {
      <text class="hint" x={drawing.width / 2.0} y="100">
        "Panels stand up here as you type their lengths."
      </text>
    }
  </svg>
}

// Each row of a laying plan is a picture of its own, so a page can only break between rows.
pub view Plan(
  label: Str,
  panels: List<Panel>,
  has_overhang: Bool,
  queries: List<Query>,
  on.pick: Panel,
) {
  live scale = Scale.for_plan(panels)
  live rows = @scale.rows(panels)

  for row, bars in @rows key row {
    <svg
      viewBox="0 0 {drawing.width} {drawing.height}"
      role="img"
      aria-label={if @rows.size == 1 { "{label}" } else { "{label}, row {row + 1}" }}
    >
      <Bars
        bars={bars}
        scale={@scale}
        figures={:cut}
        has_overhang={has_overhang}
        queries={queries}
        on.pick={on.pick(value)}
      />
      <Eave/>
    </svg>
  }
}

view Bars(
  bars: List<Bar>,
  scale: Scale,
  figures: Figures,
  has_overhang: Bool,
  queries: List<Query>,
  chosen_line: Int? = none,
  on.pick: Panel,
) {
  for bar in bars key bar.panel.place {
    <g
      class="panel"
      role="presentation"
      class.doubted={queries.any(query => query.covers(bar.panel))}
      class.chosen={chosen_line == bar.panel.line}
      on.click={on.pick(bar.panel)}
    >
      <rect class="metal" x={bar.x} y={bar.y} width={bar.width} height={bar.height}/>
      if has_overhang {
        <rect class="overhang" x={bar.x} y={bar.bottom()} width={bar.width} height="4"/>
      }
      if scale.is_labeled() { <Figure bar={bar} figures={figures}/> }
      if scale.is_numbered(bar.panel.place) {
        <text class="place" x={bar.middle()} y={drawing.eave + 19.0}>"{bar.panel.place + 1}"</text>
      }
    </g>
  }
}

view Eave() {
  <line x1="6" x2={drawing.width - 6.0} y1={drawing.eave} y2={drawing.eave}/>
}

// The length reads up the panel. If the panel is too short for it, it goes past the cut end.
view Figure(bar: Bar, figures: Figures) {
  text = feet_and_inches(if figures is :cut { bar.panel.cut } else { bar.panel.measured })
  room = F64(text.size) * letter_width + 8.0
  start = if bar.height >= room {
    bar.bottom()
  } else if bar.panel.is_valley and bar.bottom() + room < drawing.eave {
    bar.bottom() + room + 4.0
  } else {
    max(bar.y, room)
  }

  <text class="figure" transform="translate({bar.middle()} {start - 5.0}) rotate(-90)">{text}</text>
}
