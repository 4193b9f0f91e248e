// Lists the text of pages, with the line numbers that a comparison refers to.
import printf
import ./edition
import ./format
import ./lines
import ./page { Page }
import ./replacements

// `file` is a book, or a file of replacements.
pub fn of_file(file: [u8]) -> Text fails edition.Invalid {
  if not format.holds_replacements(file) { return of_pages(edition.read(file).pages, 1) }
  sheets = replacements.read(file)
  if sheets.is_empty() { return "No sheets\n" }
  sheets.map(sheet => "Sheet {sheet.number}\n{of_pages(sheet.pages, sheet.first_page)}").join("\n")
}

fn of_pages(pages: [Page], first_number: Size) -> Text {
  var text = ""
  for index, page in pages { text += of_page(first_number + index, page) }
  text
}

fn of_page(number: Int, page: Page) -> Text {
  if page.is_empty() { return "Page {number} is blank\n" }
  var text = "Page {number}\n"
  for index, line in lines.find(page) {
    label = "{index + 1}".pad_start(4)
    text += "{label}  {printf.replace_control_chars(line.text())}\n"
  }

  text
}
