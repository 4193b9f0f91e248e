// Lists the text of pages, with the line numbers that a comparison refers to.
import printf
import ./edition { Edition }
import ./lines
import ./page { Page }

pub fn of_edition(edition: Edition) -> Text {
  var text = ""
  for index, page in edition.pages { text += of_page(index + 1, page) }
  text
}

fn of_page(number: Int, page: Page) -> Text {
  if page.is_empty() { return "Page {number} is blank\n" }
  var text = "Page {number}\n"
  for index, line in lines.find(page) {
    label = "{index + 1}".pad_start(4)
    text += "{label}  {printf.replace_control_chars(line.text())}\n"
  }

  text
}
