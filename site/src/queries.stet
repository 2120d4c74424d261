// Says which queries are open on a face. To the foreman a query is one thing: a number to call
// again. doubts.stet and misfits.stet each find one kind, and query_text.stet words both.
import ./doubts { Doubt }
import ./job { Job, Panel }
import ./misfits { Misfit }
import ./sheet { Sheet }

pub type Query = doubt(Doubt) | misfit(Misfit)

// Gives every query on a face that has no "ok", as the order shows them. Those about the outline
// come first, which is also the order in which a panel's "ok"s settle them.
pub fn open_on(job: Job, face: Int) -> List<Query> {
  claim every query: Query {
    result.has(query) == match query {
      :doubt(doubt) => job.doubts(face).has(doubt)
      :misfit(misfit) => job.misfits(face).has(misfit)
    }
  }

  job.doubts(face).map(it => Query.doubt(it)) + job.misfits(face).map(it => Query.misfit(it))
}

// Gives those that a face's sketch shows. If the face that's being called is short, it may just be
// unfinished, so its sketch says how many panels are to go instead.
pub fn sketched_on(sheet: Sheet, face: Int) -> List<Query> {
  open_on(sheet.job, face).filter(query => {
    not (face == sheet.face and query is :misfit(misfit) and misfit.to_go() is not none)
  })
}

pub fn panels_to_go(job: Job, face: Int) -> Int? {
  job.misfits(face).filter_map(misfit => misfit.to_go()).first()
}

pub fn sketched_count(sheet: Sheet) -> Int {
  var count = 0
  for face in 0..sheet.job.faces.size { count += sketched_on(sheet, face).size }
  count
}

pub fn any_open(job: Job) -> Bool {
  for face in 0..job.faces.size {
    if not open_on(job, face).is_empty() { return true }
  }

  false
}

// Whether it's about this panel of its face. A count is about no panel in particular.
pub fn Query.covers(self, panel: Panel) -> Bool {
  match self {
    :doubt(doubt) => doubt.covers(panel.place)
    :misfit(misfit) => misfit.is_on(panel.line)
  }
}
