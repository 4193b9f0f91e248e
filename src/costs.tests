import ./changes
import ./typesetter { resolved }

// Gives each disturbance's pages, its sheets and those that it needs alone, all counted from 1.
fn costed(old_text: Str, new_text: Str, pages_per_sheet: PagesPerSheet) -> List<Text> {
  (before, after) = (resolved(old_text), resolved(new_text))
  plan = sheets.plan(before, after, pages_per_sheet)
  find(plan, changes.find(before, after, plan.changed_pages).ties).map(one => {
    [one.pages, one.sheets, one.sheets_alone].map(list => "{list.map(at => at + 1)}").join(" ")
  })
}

test "a disturbance comes first by sheets alone, then by sheets needed, and then by page" {
  expect costed("a p|b;c|d|e p|f|g p|h p|i;j|k|l", "a x|b|c;d|e x|f|g x|h x|i|j;k|l", 2) == [
    "[8, 9] [4, 5] [5]",
    "[6] [3] [3]",
    "[2, 3] [1, 2] []",
    "[1] [1] []",
    "[4] [2] []",
    "[7] [4] []",
  ]
  expect costed("a p|b|c;d|e;f|g", "a x|b|c|d;e|f;g", 2)
    == ["[3, 4, 5] [2, 3] [2, 3]", "[1] [1] [1]"]
  expect costed("a|b;c|d|e p|f|g|h p", "a|b|c;d|e x|f|g|h x", 2)
    == ["[2, 3] [1, 2] [1]", "[7] [4] [4]", "[4] [2] []"]
}

test "a sheet that's dropped costs nothing, unlike one that's only emptied" {
  expect costed("a|b|c|d|e", "a|b|c", 2) == ["[4, 5] [2] [2]"]
  expect costed("a|b|c", "a|b", 2) == ["[3] [] []"]
}
