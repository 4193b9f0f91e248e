import ./typesetter { resolved }

fn roles_on(text: Str) -> List<Role> { roles(lines.find(resolved(text)[0])) }

test roles_on {
  ";"                           => []
  "7"                           => [:margin]
  "a;b;c"                       => [:body, :body, :body]
  "head;;a;;b;;7"               => [:margin, :body, :body, :margin]
  "a;_small;b;c;_note;_note;;7" => [:body, :body, :body, :body, :footnote, :footnote, :margin]
}
