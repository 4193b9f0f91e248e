// Works out which sheets each disturbance needs. Pages, sheets and disturbances are counted from 0.
import ./grouping
import ./sheets { PagesPerSheet, Plan }
import ./ties { Ties }

// `sheets` are those to be remade that hold its pages. No other disturbance needs `sheets_alone`.
pub data Disturbance { pages: List<Int>, sheets: List<Int>, sheets_alone: List<Int> }

// Returns the disturbances, with the costliest first.
pub fn find(plan: Plan, ties: Ties) -> List<Disturbance> {
  groups = grouping.find(plan.changed_pages, ties)
  remade = Set.of(plan.remake)
  needs = groups.map(pages => sheets_holding(pages, remade, plan.pages_per_sheet))
  needed_by = who_needs(needs)
  found = List.filled_by(groups.size, at => Disturbance {
    pages: groups[at],
    sheets: needs[at],
    sheets_alone: needs[at].filter(sheet => needed_by[sheet].all(other => other == at)),
  })

  found.sorted_by(one => (-one.sheets_alone.size, -one.sheets.size, one.pages[0]))
}

fn sheets_holding(pages: [Int], remade: Set<Int>, pages_per_sheet: PagesPerSheet) -> List<Int> {
  Set.of(pages.map(page => page / pages_per_sheet)).keys().filter(sheet => remade.has(sheet))
}

// Takes the sheets of each disturbance, and returns the disturbances of each sheet, in order.
pub fn who_needs(needs: [List<Int>]) -> Map<Int, List<Int>> {
  var needed_by = Map<Int, List<Int>>()
  for at, needed in needs {
    for sheet in needed { needed_by.get_or_insert(sheet, []).push(at) }
  }

  needed_by
}
