import ./editions { Editions, editions }
import ./report

// Gives each disturbance's pages, its sheets and those that it needs alone, all counted from 1.
fn sheets_needed(old_text: Str, new_text: Str, pages_per_sheet: PagesPerSheet) -> List<Text> {
  editions(old_text, new_text, pages_per_sheet).disturbances().map(one => {
    [one.pages, one.sheets, one.sheets_alone].map(list => "{list.map(at => at + 1)}").join(" ")
  })
}

test "a disturbance comes first by sheets alone, then by sheets needed, and then by page" {
  expect sheets_needed("a p|b;c|d|e p|f|g p|h p|i;j|k|l", "a x|b|c;d|e x|f|g x|h x|i|j;k|l", 2) == [
    "[8, 9] [4, 5] [5]",
    "[6] [3] [3]",
    "[2, 3] [1, 2] []",
    "[1] [1] []",
    "[4] [2] []",
    "[7] [4] []",
  ]
  expect sheets_needed("a p|b|c;d|e;f|g", "a x|b|c|d;e|f;g", 2)
    == ["[3, 4, 5] [2, 3] [2, 3]", "[1] [1] [1]"]
  expect sheets_needed("a|b;c|d|e p|f|g|h p", "a|b|c;d|e x|f|g|h x", 2)
    == ["[2, 3] [1, 2] [1]", "[7] [4] [4]", "[4] [2] []"]
}

test "a sheet that's dropped costs nothing, unlike one that's only emptied" {
  expect sheets_needed("a|b|c|d|e", "a|b|c", 2) == ["[4, 5] [2] [2]"]
  expect sheets_needed("a|b|c", "a|b", 2) == ["[3] [] []"]
}

// A book is drawn as both editions at once. No word is in it twice, so there's no doubt what
// changed.
table Step  | in_old: Bool | in_new: Bool | separator: Str? {
  word      | true         | true         | none
  cut       | true         | false        | none
  added     | false        | true         | none
  line      | true         | true         | ";"
  old_line  | true         | false        | ";"
  page      | true         | true         | "|"
  same_page | true         | true         | "|"
  old_page  | true         | false        | "|"
  new_page  | false        | true         | "|"
}

// What a page has besides its text, if both editions have that page. `#` stands for its index.
table Extra      | new_head: Str | old_note: Str | new_note: Str {
  nothing        | "Head"        | ""            | ""
  other_head     | "Title"       | ""            | ""
  slid_head      | "~Head"       | ""            | ""
  note           | "Head"        | "_a# _b# _c#" | "_a# _b# _c#"
  respaced_note  | "Head"        | "_a# _b# _c#" | "_a#~ _b# _c#"
  corrected_note | "Title"       | "_a# _b# _c#" | "_a# _x# _c#"
}

type Steps = List<Step> where it.size <= 24
type SmallSheet = Int where 1 <= it <= 3
data Drawn { steps: Steps, extras: [Extra; 6] }

// Returns the text of each page of one edition.
fn Drawn.bodies(self, is_new: Bool) -> List<Text> {
  var text = ""
  for at, step in @steps {
    if (if is_new { step.in_new } else { step.in_old }) { text += step.separator else "w{at} " }
  }

  text.split('|').map(body => copy body)
}

fn Drawn.shared_page_count(self) -> Int { min(@bodies(false).size, @bodies(true).size) }

fn Drawn.extra(self, page: Int) -> Extra {
  if page < @shared_page_count() { @extras[page % 6] } else { :nothing }
}

// A title that's on only one page would be a correction, which report.tests and run_ons.tests try.
fn Drawn.new_head(self, page: Int) -> Str {
  titles = List.filled_by(@shared_page_count(), at => @extra(at).new_head == "Title")
  head = @extra(page).new_head
  if head == "Title" and titles.count(is_title => is_title) < 2 { "Head" } else { head }
}

fn Drawn.text(self, is_new: Bool) -> Text {
  margin = ";".repeat(20)  // This sets a head apart, however widely the text is spaced.
  var pages = List<Text>()
  for at, body in @bodies(is_new) {
    extra = @extra(at)
    (head, note) = if is_new { (@new_head(at), extra.new_note) } else { ("Head", extra.old_note) }
    gap = ";".repeat(25 - body.count(";"))
    pages.push("{head}{margin}{body}{gap}{note.replace("#", "{at}")}{margin}#{at + 1}")
  }

  pages.join("|")
}

// Returns the pages of each unchanged word, and of each run of changed ones, in both editions.
fn Drawn.stretches(self) -> List<List<Int>> {
  var found: List<List<Int>> = [[]], old_page = 0, new_page = 0
  for step in @steps {
    match step {
      :word => found += [[old_page, new_page], []]
      :cut => found[found.size - 1].push(old_page)
      :added => found[found.size - 1].push(new_page)
      else => if step.separator == "|" {
        if step.in_old { old_page += 1 }
        if step.in_new { new_page += 1 }
      }
    }
  }

  found
}

// Groups the changed pages by the rules, from what was really done to the book.
fn Drawn.disturbances(self, changed: [Int]) -> List<List<Int>> {
  stretches = @stretches()
  (before, after) = (@bodies(false), @bodies(true))
  var groups = List<List<Int>>(), heads = List<Int>()
  for page in changed {
    extra = @extra(page)
    has_same_text = extra.old_note == extra.new_note
      and (before.get(page) else "").trim_end_chars(";")
        == (after.get(page) else "").trim_end_chars(";")
    if stretches.any(pages => pages.any(one => one < page) and pages.any(one => one >= page)) {
      groups[groups.size - 1].push(page)
    } else if has_same_text {
      heads.push(page)
    } else {
      groups.push([page])
    }
  }

  (groups + [heads]).filter(pages => not pages.is_empty()).sorted()
}

// Returns each correction in compare's report, with its page. It leaves out what's said of heads
// and page numbers, and the old page's copy of what's given twice.
fn corrections_in(details: Str) -> List<(Int, Text)> {
  var found = List<(Int, Text)>(), page = 0
  for line in details.lines() {
    if line.strip_prefix("Page ")?.cut(':').0.to_int() is some(number) { page = number }
    is_left_out = ["Head", "#", ", now on page"].any(words => line.contains(words))
    if line.contains("\"") and not is_left_out {
      found.push((page - 1, "  page {page}, {line.trim()}"))
    }
  }

  found
}

test "the disturbances are what was done to the book, and list all of compare's corrections" (
  drawn: Drawn,
) {
  both = editions(drawn.text(false), drawn.text(true), 2)
  (plan, changed) = (both.plan, both.changes())
  found = find(plan, changed.ties)
  expect found.map(one => one.pages).sorted() == drawn.disturbances(plan.changed_pages)

  heads = plan.changed_pages.filter(
    page => page >= drawn.shared_page_count() or drawn.new_head(page) != "Head"
  )
  expect changed.ties.margin_pages == Set.of(heads)

  corrections = corrections_in(report.details(plan, changed))
  blocks = report.disturbances(found, changed).split_text("\n\n").list()
  for at, one in found {
    expect blocks[at].lines().filter(line => line.starts_with("  page ")).map(line => copy line)
      == corrections.filter(((page, _)) => one.pages.has(page)).map(((_, text)) => text)
  }
}

test "putting a disturbance's pages back clears just the sheets that it needs alone" (
  drawn: Drawn,
  size: SmallSheet,
) {
  both = editions(drawn.text(false), drawn.text(true), size)
  Editions { before, after, plan } = both
  found = both.disturbances()
  expect found.flat_map(one => one.pages).sorted() == plan.changed_pages
  expect found.map(one => (-one.sheets_alone.size, -one.sheets.size, one.pages)).is_sorted()

  for one in found {
    undone = List.filled_by(max(before.size, after.size), page => {
      copy sheets.page_or_blank(if one.pages.has(page) { before } else { after }, page)
    })

    left = sheets.plan(before, undone, size).changed_pages.map(page => page / size)
    expect one.sheets == plan.remake.filter(sheet => one.pages.any(page => page / size == sheet))
    expect one.sheets_alone == one.sheets.filter(sheet => not left.has(sheet))
  }
}
