// The pink copy, which goes to the supplier, and its laying plan, which goes up on the roof.
import extra/data_table
import ./desk
import ./entry { Row }
import ./marks
import ./measure { Measure }
import ./order_text
import ./queries
import ./query_view { QueryNote }
import ./sketch_view { Plan }

pub view OrderSheet() {
  <section class="sheet" aria-label="Supplier's copy">
    <header>
      <h2>"Cut order"</h2>
      <p class="printed">"Supplier's copy"</p>
    </header>
    <Cautions/>
    <dl>
      <div class="long"><dt>"Job"</dt><dd>{desk.job.name}</dd></div>
      <div class="long"><dt>"Panel"</dt><dd>{order_text.material(desk.job)}</dd></div>
      <div><dt>"Panels"</dt><dd>"{desk.order.panel_count()}"</dd></div>
      <div><dt>"Total length"</dt><dd><Measure sixteenths={desk.order.total_length()}/></dd></div>
      <div>
        <dt>"Area"</dt>
        <dd>"{order_text.square_feet(desk.job, desk.order).with_commas()} sq ft"</dd>
      </div>
    </dl>
    <p class="note">{order_text.cutting_note(desk.job)}</p>
    <CutList/>
    if desk.order.panel_count() > 0 { <LayingPlan/> }
  </section>
}

// Whatever ought to be settled before the order is sent.
view Cautions() {
  for i, warning in desk.unentered key i { <p class="caution">{warning}</p> }
  for face in 0..desk.job.faces.size {
    for query in queries.open_on(desk.job, face) key query {
      <QueryNote face={face} query={query}/>
    }
  }
}

view CutList() {
  live lines = order_text.lines(desk.order)
  live columns = [
    data_table.column("quantity", "Qty", sortable: false),
    data_table.column("cut", "Cut length", sortable: false),
    data_table.column("marks", "Mark the panels", sortable: false, cell_class: "wrap"),
    data_table.column("total", "Total", sortable: false),
  ]

  // An order is never split into pages.
  live everything = data_table.Query { page_size: max(1, @lines.size) }
  live table = data_table.table(@lines, line => "{line.cut}", @columns, @everything)

  <data_table.Table
    table={@table}
    label="Lengths to cut"
    empty="There's nothing to order yet. Type a length on the pad."
    cards={false}
    class="cut-list"
  >
    view cell(line, field) {
      match field {
        "quantity" => <b class="quantity">"{line.quantity}"</b>
        "cut" => <b class="cut"><Measure sixteenths={line.cut}/></b>
        "marks" => <span class="marks">{line.marks}</span>
        else => <span class="total"><Measure sixteenths={line.total}/></span>
      }
    }
  </data_table.Table>
}

view LayingPlan() {
  <div class="plan">
    <header>
      <h2>"Laying plan"</h2>
      <p class="printed">"Cut lengths, laid from 1"</p>
    </header>
    for index, panels in desk.order.sketches key index {
      if panels.is_empty() { continue }
      <figure>
        <figcaption>
          "Face {marks.letter(index)} " <span>{desk.job.faces[index].name}</span>
        </figcaption>
        <Plan
          label="Laying plan of face {marks.letter(index)}"
          panels={panels}
          has_overhang={desk.job.overhang > 0}
          queries={queries.open_on(desk.job, index)}
          on.pick={desk.correct(Row.at_panel(desk.job, value))}
        />
      </figure>
    }
  </div>
}
