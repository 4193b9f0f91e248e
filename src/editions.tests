// Sets two editions for a test, and takes them as far through the program as the test needs.
import ./changes { Changes }
import ./costs { Disturbance }
import ./page { Page }
import ./pairing { Pairing }
import ./sheets { PagesPerSheet, Plan }
import ./typesetter { resolved }

pub data Editions { before: List<Page>, after: List<Page>, plan: Plan }

// The texts are as `typesetter.book` takes them.
pub fn editions(old_text: Str, new_text: Str, pages_per_sheet: PagesPerSheet = 1) -> Editions {
  (before, after) = (resolved(old_text), resolved(new_text))
  plan = sheets.plan(before, after, pages_per_sheet)
  Editions { before, after, plan }
}

pub fn Editions.paired(self) -> Pairing { pairing.pair_lines(@before, @after, @plan.changed_pages) }

pub fn Editions.changes(self) -> Changes { changes.find(@before, @after, @plan.changed_pages) }

pub fn Editions.disturbances(self) -> List<Disturbance> { costs.find(@plan, @changes().ties) }
