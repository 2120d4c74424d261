// Works out where each panel stands in a sketch. The scale is stretched to fit, so that a panel
// stays wide enough to have its length written on it.
import ./job { Panel }

// These are in the units of the sketch's viewBox.
pub const width = 720.0
pub const height = 200.0
pub const eave = 172.0
pub const margin = 16.0
const tallest_bar = 160.0
const widest_bar = 32.0
const digit_width = 6.0
const number_gap = 4.0

// With any more in one row, the panels are too narrow to have their lengths written on them.
const most_labeled = 62

// `tallest` is the length that fills the height.
pub data Scale { bar_width: F64, tallest: Int, row_size: Int }

// A panel's part on the roof, which leaves out its overhang.
pub data Bar { panel: Panel, x: F64, y: F64, width: F64, height: F64 }

pub fn Bar.middle(self) -> F64 { @x + @width / 2.0 }

pub fn Bar.bottom(self) -> F64 { @y + @height }

pub fn Scale.new(panels: [Panel], row_count: Int = 1) -> Scale {
  row_size = (panels.map(panel => panel.place + 1).max() else 1).ceil_div(row_count)
  bar_width = min(widest_bar, (width - 2.0 * margin) / F64(row_size))
  Scale { bar_width, tallest: longest(panels), row_size }
}

// A face that's too long for one row gets the fewest that leave room for every panel's number.
pub fn Scale.for_plan(panels: [Panel]) -> Scale {
  require panels.size > 0

  number_width = F64("{panels.size}".size) * digit_width + number_gap
  most_in_row =
    ((width - 2.0 * margin) / number_width).floor().to_int() else panic("it's a small number")
  Scale(panels, row_count: panels.size.ceil_div(most_in_row))
}

// The bars are placed as one face, so a valley hangs from one ridge even if it runs over two rows.
pub fn Scale.rows(self, panels: [Panel]) -> List<List<Bar>> {
  claim result.flat_map(row => row).map(bar => bar.panel) == panels

  bars = @bars(panels)
  var rows = List<List<Bar>>()
  for row in bars.chunks(@row_size) { rows.push(row) }
  rows
}

// `panels` are those of one face, in laying order.
pub fn Scale.bars(self, panels: [Panel]) -> List<Bar> {
  // Every panel is drawn once, in its turn.
  claim result.map(bar => bar.panel) == panels

  var bars = List<Bar>()
  stretches = panels.chunks_by(panel => panel.is_valley)
  for done, stretch in stretches {
    invariant bars.map(bar => bar.panel) == stretches[..done].flat_map(earlier => earlier)

    // Panels that end in a valley hang from the same ridge as their neighbors.
    ridge = longest(panels[max(0, bars.size - 1)..min(panels.size, bars.size + stretch.size + 1)])
    spec drawn = bars.map(bar => bar.panel)
    for at, panel in stretch {
      invariant bars.map(bar => bar.panel) == drawn + stretch[..at]

      bars.push(Bar {
        panel,
        x: margin + @bar_width * F64(panel.place % @row_size),
        y: eave - @height_of(if panel.is_valley { ridge } else { panel.measured }),
        width: @bar_width,
        height: @height_of(panel.measured),
      })
    }
  }

  bars
}

pub fn Scale.is_labeled(self) -> Bool { @row_size <= most_labeled }

// When the panels are narrow, only every fifth, tenth or so has room for its number.
pub fn Scale.is_numbered(self, place: Int) -> Bool {
  if @bar_width >= 16.0 { return true }
  (place + 1) % (5 * (6.0 / @bar_width).ceil().to_int_clamped(1, 1000)) == 0
}

fn Scale.height_of(self, length: Int) -> F64 { tallest_bar * F64(length) / F64(@tallest) }

fn longest(panels: [Panel]) -> Int { panels.map(panel => Int(panel.measured)).max() else 1 }

test "a laying plan of any size has room for every panel's number and length" {
  var panels = List<Panel>()
  for place in 0..1100 {
    panels.push(Panel { face: 0, line: 0, place, measured: 1, cut: 1, is_valley: false })
    scale = Scale.for_plan(panels)
    expect scale.is_labeled() and panels.all(panel => scale.is_numbered(panel.place))
  }
}
