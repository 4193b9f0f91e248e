// Works out which sheets each disturbance needs. Pages, sheets and disturbances are counted from 0.
import ./grouping
import ./page { Page }
import ./sheets { PagesPerSheet, Plan }
import ./ties { Ties }

// `sheets` are those to be remade that hold its pages. No other disturbance needs `sheets_alone`.
pub data Disturbance { pages: List<Int>, sheets: List<Int>, sheets_alone: List<Int> }

// It needs the sheets to be remade that hold one of its pages.
spec fn needs_its_sheets(one: Disturbance, plan: Plan) -> Bool {
  every sheet: Int {
    one.sheets.has(sheet)
      == (plan.remake.has(sheet) and any page in one.pages { page / plan.pages_per_sheet == sheet })
  }
}

// It needs a sheet alone if every changed page there is its own.
spec fn needs_its_own_alone(one: Disturbance, plan: Plan) -> Bool {
  every sheet: Int {
    one.sheets_alone.has(sheet)
      == (one.sheets.has(sheet) and every page in plan.changed_pages {
        if page / plan.pages_per_sheet == sheet { one.pages.has(page) }
      })
  }
}

// Returns the disturbances, with the costliest first.
pub fn find(plan: Plan, ties: Ties) -> List<Disturbance> {
  claim grouping.is_partition(result.map(one => one.pages), plan.changed_pages)
  claim every one in result { needs_its_sheets(one, plan) }
  claim every one in result { needs_its_own_alone(one, plan) }

  found = with_sheets(grouping.find(plan.changed_pages, ties), plan)
  found.sorted_by(one => (-one.sheets_alone.size, -one.sheets.size, one.pages[0]))
}

fn with_sheets(groups: [List<Int>], plan: Plan) -> List<Disturbance> {
  proved require grouping.is_partition(groups, plan.changed_pages)

  claim result.size == groups.size and every at, one in result { one.pages == groups[at] }
  claim every one in result { needs_its_sheets(one, plan) }
  claim every one in result { needs_its_own_alone(one, plan) }

  remade = Set.of(plan.remake)
  needs = groups.map(pages => sheets_holding(pages, remade, plan.pages_per_sheet))
  prove every at, needed in needs {
    every sheet: Int {
      needed.has(sheet)
        == (plan.remake.has(sheet)
          and any page in groups[at] { page / plan.pages_per_sheet == sheet })
    }
  }

  needed_by = who_needs(needs)
  var found = List<Disturbance>()
  for at, pages in groups {
    invariant found.size == at and every done, one in found { one.pages == groups[done] }
    invariant every one in found { needs_its_sheets(one, plan) }
    invariant every one in found { needs_its_own_alone(one, plan) }

    sheets_alone = needs[at].filter(sheet => needed_by[sheet].all(other => other == at))
    one = Disturbance { pages, sheets: needs[at], sheets_alone }
    prove every sheet in needs[at] {
      one.sheets_alone.has(sheet)
        == every other, needed in needs { other == at or not needed.has(sheet) }
    }

    // A sheet that another disturbance needs has a changed page that isn't this one's.
    prove every other, needed in needs {
      other == at or every sheet in needed {
        any page in plan.changed_pages {
          page / plan.pages_per_sheet == sheet and not pages.has(page)
        }
      }
    }

    prove needs_its_sheets(one, plan)
    prove needs_its_own_alone(one, plan)
    found.push(one)
  }

  found
}

fn sheets_holding(pages: [Int], remade: Set<Int>, pages_per_sheet: PagesPerSheet) -> List<Int> {
  claim every sheet: Int {
    result.has(sheet)
      == (remade.has(sheet) and any page in pages { page / pages_per_sheet == sheet })
  }

  Set.of(pages.map(page => page / pages_per_sheet)).keys().filter(sheet => remade.has(sheet))
}

spec fn lists(needed_by: Map<Int, List<Int>>, sheet: Int, at: Int) -> Bool {
  needed_by.get(sheet) is some(indexes) and indexes.has(at)
}

// Takes the sheets of each disturbance, and returns the disturbances of each sheet, in order.
pub fn who_needs(needs: [List<Int>]) -> Map<Int, List<Int>> {
  claim every sheet: Int, index: Int {
    lists(result, sheet, index) == (0 <= index < needs.size and needs[index].has(sheet))
  }

  var needed_by = Map<Int, List<Int>>()
  for at, needed in needs {
    invariant every sheet: Int, index: Int {
      lists(needed_by, sheet, index) == (0 <= index < at and needs[index].has(sheet))
    }

    for done, next in needed {
      invariant every sheet: Int, index: Int {
        lists(needed_by, sheet, index)
          == if index == at {
            needed[..done].has(sheet)
          } else {
            0 <= index < at and needs[index].has(sheet)
          }
      }

      needed_by.get_or_insert(next, []).push(at)
    }
  }

  needed_by
}

// Take any book that has this disturbance's pages as they were, and its others as they are now. No
// page looks different on a sheet that the disturbance needed alone.
pub proof fn putting_back_clears_its_sheets(
  before: [Page],
  after: [Page],
  pages_per_sheet: PagesPerSheet,
  ties: Ties,
  at: Size,
  undone: [Page],
  index: Int,
) {
  claim if find(sheets.plan(before, after, pages_per_sheet), ties).get(at) is some(one)
      and one.sheets_alone.has(index / pages_per_sheet)
      and sheets.ink_on(undone, index)
        == sheets.ink_on(if one.pages.has(index) { before } else { after }, index) {
    sheets.looks_same(before, undone, index)
  }
}
