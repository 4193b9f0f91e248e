import ./typesetter { resolved }

fn roles_on_first_page(text: Str) -> List<Role> {
  pages = resolved(text).map(page => lines.find(page))
  roles(pages[0], margin_baselines(pages))
}

test roles_on_first_page {
  ";"                           => []
  "a;b;c"                       => [:body, :body, :body]
  "head;;a;;b;;7"               => [:margin, :body, :body, :margin]
  "a;_small;b;c;_note;_note;;7" => [:body, :body, :body, :body, :footnote, :footnote, :margin]
}

test "a line that's set apart isn't in the margin if other pages have text there" {
  expect roles_on_first_page("heading;;a;b|c;d;e") == [:body, :body, :body]
}

test "a page's only line is in the margin if other pages have their numbers there" {
  expect roles_on_first_page(";;;7") == [:body]
  expect roles_on_first_page(";;;7|a;b;;8") == [:margin]
}
