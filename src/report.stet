// Words the result of a comparison. Readers count pages, sheets and lines from 1.
import ./sheets { Plan }

pub fn summary(plan: Plan, old_page_count: Size, new_page_count: Size) -> Text {
  var text = ""
  if old_page_count != new_page_count {
    text += "The book had {old_page_count.with_noun("page")}, and now has {new_page_count.with_commas()}.\n"
  }

  text += match plan.changed_pages.size {
    0 => "No page looks different.\n"
    1 => "1 page looks different: {ranges(plan.changed_pages)}.\n"
    else => "{plan.changed_pages.size.with_commas()} pages look different: {ranges(plan.changed_pages)}.\n"
  }

  total = sheets.sheet_count(new_page_count, plan.pages_per_sheet)
  text += if plan.remake.is_empty() {
    "No sheet has to be remade.\n"
  } else {
    "Remake {plan.remake.size.with_commas()} of {total.with_noun("sheet")}:\n{sheet_list(plan.remake, plan)}"
  }

  if not plan.drop.is_empty() {
    text += "Drop {plan.drop.size.with_noun("sheet")}, past the end of the new edition:\n"
    text += sheet_list(plan.drop, plan)
  }

  text
}

fn sheet_list(list: [Int], plan: Plan) -> Text {
  size = plan.pages_per_sheet
  list.map(sheet => "  sheet {sheet + 1}, {numbered("page", sheet * size, size)}\n").join("")
}

// As in "page 3" or "lines 4-7".
fn numbered(noun: Str, first_index: Int, count: Int) -> Text {
  "{noun}{if count == 1 { "" } else { "s" }} {range(first_index, count)}"
}

fn range(first_index: Int, count: Int) -> Text {
  if count == 1 { "{first_index + 1}" } else { "{first_index + 1}-{first_index + count}" }
}

// As in "1-3, 7".
fn ranges(indexes: [Int]) -> Text {
  var parts = List<Text>(), start = 0
  for at, index in indexes {
    if indexes.get(at + 1) != index + 1 {
      parts.push(range(indexes[start], at + 1 - start))
      start = at + 1
    }
  }

  parts.join(", ")
}

test ranges {
  [4]                => "5"
  [0, 1, 2, 6, 8, 9] => "1-3, 7, 9-10"
}
