// Decides which pages have changed, and which sheets have to be remade. Pages and sheets are
// counted from 0 here.
must only panic explicitly

import ./page { Glyph, Mark, Page }

pub type PagesPerSheet = Int where 1 <= it <= 65_535, "has to be from 1 to 65,535"

pub type Plan {
  pub readonly pages_per_sheet: PagesPerSheet,
  pub readonly changed_pages: List<Int>,
  pub readonly remake: List<Int>,  // the sheets to print
  pub readonly drop: List<Int>,    // the sheets that only the old edition has
}
  claim is_ascending(@changed_pages) and is_ascending(@remake) and is_ascending(@drop)

// The numbers are in order, and none is there twice.
pub spec fn is_ascending(list: [Int]) -> Bool {
  every later in 0..list.size {
    every earlier in 0..later { list[earlier] < list[later] }
  }
}

// Every mark on `one` is also on `other`.
pub spec fn is_covered(one: [Glyph], other: [Glyph]) -> Bool {
  every glyph in one {
    any twin in other { twin.mark == glyph.mark }
  }
}

// Past the end of a book, the paper is blank.
pub spec fn ink_on(pages: [Page], index: Int) -> [Glyph] {
  if 0 <= index < pages.size { pages[index] } else { [] }
}

pub spec fn looks_same(before: [Page], after: [Page], index: Int) -> Bool {
  is_covered(ink_on(before, index), ink_on(after, index))
    and is_covered(ink_on(after, index), ink_on(before, index))
}

// The book has at least one page on this sheet.
pub spec fn has_sheet(pages: [Page], sheet: Int, pages_per_sheet: Int) -> Bool {
  sheet >= 0 and sheet * pages_per_sheet < pages.size
}

pub fn plan(before: [Page], after: [Page], pages_per_sheet: PagesPerSheet) -> Plan {
  claim result.pages_per_sheet == pages_per_sheet
  claim every index: Int {
    result.changed_pages.has(index) == not looks_same(before, after, index)
  }

  // Nothing is missed: each page of the new edition is reprinted, or is right as it was printed.
  claim every index in 0..after.size {
    result.remake.has(index / pages_per_sheet)
      or (has_sheet(before, index / pages_per_sheet, pages_per_sheet)
        and looks_same(before, after, index))
  }

  // Nothing is left over: ink past the end of the new edition is on a sheet that goes.
  claim every index in after.size..before.size {
    before[index].is_empty()
      or result.remake.has(index / pages_per_sheet)
      or result.drop.has(index / pages_per_sheet)
  }

  // Nothing is wasted: a sheet is only made if it's new, or has a changed page.
  claim every sheet in result.remake {
    has_sheet(after, sheet, pages_per_sheet)
      and (not has_sheet(before, sheet, pages_per_sheet)
        or any index in result.changed_pages { index / pages_per_sheet == sheet })
  }

  claim every sheet: Int {
    result.drop.has(sheet)
      == (has_sheet(before, sheet, pages_per_sheet)
        and not has_sheet(after, sheet, pages_per_sheet))
  }

  changed_pages = find_changed_pages(before, after)
  old_count = sheet_count(before.size, pages_per_sheet)
  new_count = sheet_count(after.size, pages_per_sheet)
  remake = sheets_to_remake(changed_pages, pages_per_sheet, old_count, new_count)
  Plan { pages_per_sheet, changed_pages, remake, drop: numbers(new_count, old_count) }
}

pub fn sheet_count(page_count: Size, pages_per_sheet: PagesPerSheet) -> Size {
  claim every sheet: Int { (sheet < result) == (sheet * pages_per_sheet < page_count) }
  claim every index in 0..page_count { 0 <= index / pages_per_sheet < result }

  page_count.ceil_div(pages_per_sheet)
}

fn sheets_to_remake(
  changed_pages: [Int],
  pages_per_sheet: PagesPerSheet,
  old_count: Size,
  new_count: Size,
) -> List<Int> {
  claim is_ascending(result)
  claim every sheet in old_count..new_count { result.has(sheet) }
  claim every index in changed_pages {
    if 0 <= index / pages_per_sheet < new_count { result.has(index / pages_per_sheet) }
  }

  claim every sheet in result {
    0 <= sheet < new_count
      and (sheet >= old_count or any index in changed_pages { index / pages_per_sheet == sheet })
  }

  disturbed = Set.of(changed_pages.map(index => index / pages_per_sheet))
  numbers(0, new_count).filter(sheet => sheet >= old_count or disturbed.has(sheet))
}

fn numbers(from: Size, end: Size) -> List<Int> {
  claim is_ascending(result)
  claim every number: Int { result.has(number) == (from <= number < end) }

  var list = List<Int>()
  for number in from..end { list.push(number) }
  list
}

fn find_changed_pages(before: [Page], after: [Page]) -> List<Int> {
  claim is_ascending(result)
  claim every index: Int { result.has(index) == not looks_same(before, after, index) }
  claim every index in after.size..before.size { before[index].is_empty() or result.has(index) }

  numbers(0, max(before.size, after.size))
    .filter(index => not have_same_marks(page_or_blank(before, index), page_or_blank(after, index)))
}

pub fn page_or_blank(pages: [Page], index: Int) -> [Glyph] {
  claim result == ink_on(pages, index)

  if 0 <= index < pages.size { pages[index] } else { [] }
}

fn have_same_marks(one: [Glyph], other: [Glyph]) -> Bool {
  claim result == (is_covered(one, other) and is_covered(other, one))

  ours = sorted_marks(one)
  theirs = sorted_marks(other)
  proof if is_covered(one, other) and is_covered(other, one) {
    same_members_sorted(ours, theirs, (a, b) => a < b)
  }

  ours == theirs
}

// Neither the order of the marks nor striking one twice shows on paper.
fn sorted_marks(glyphs: [Glyph]) -> List<Mark> {
  claim every glyph in glyphs { result.has(glyph.mark) }
  claim every mark in result {
    any glyph in glyphs { glyph.mark == mark }
  }

  claim result.strictly_sorted((a, b) => a < b)

  var marks = glyphs.map(glyph => glyph.mark)
  marks.sort()
  marks.dedup()
  marks
}
