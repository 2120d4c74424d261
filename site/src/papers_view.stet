// What lies beside the pad: the sketches, or the finished order.
import widgets/tabs
import ./desk { Paper }
import ./faces_view { Faces }
import ./order_view { OrderSheet }
import ./toolbar_view { Toolbar }

pub view Papers() {
  <div class="papers">
    <div class="bar">
      <tabs.Tabs
        id="papers"
        aria-label="Papers"
        items={Paper.all}
        selected={desk.paper}
        on.select={desk.show(value)}
      >
        view label(paper) {
          match paper {
            :sketches => "Sketches"
            :order => "Order · {desk.order.panel_count().with_noun("panel", "panels")}"
          }
        }
      </tabs.Tabs>
      <Toolbar/>
    </div>
    <tabs.Panel id="papers" class="pile" key={desk.paper}>
      if desk.paper is :sketches { <div class="sketches"><Faces/></div> }
      // The order is always there, so that it's what the browser prints.
      <div class.underneath={desk.paper is not :order}><OrderSheet/></div>
    </tabs.Panel>
  </div>
}
