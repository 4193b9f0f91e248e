// Finds the fonts whose widths differ between two editions. The books hold no letter shapes, so
// that's the only sign that a font was redrawn.
must only panic explicitly

import ./fonts { Face, Fonts }

// Letters with their widths. A table may list a face more than once, so a letter may have several.
type Widths = Set<(Char, u32)>

// Returns the faces in order of name, and then of size.
pub fn find(before: Fonts, after: Fonts) -> List<Face> {
  (old_faces, new_faces) = (widths_by_face(before), widths_by_face(after))
  var found = List<Face>()
  for face, was in old_faces {
    now = new_faces.get(face) else continue
    if has_other_width(was, now) or has_other_width(now, was) { found.push(face) }
  }

  found.sorted()
}

fn widths_by_face(table: Fonts) -> Map<Face, Widths> {
  var by_face = Map<Face, Widths>()
  for _, font in table {
    edit widths = by_face.get_or_insert(font.face, Set())
    for letter, width in font.widths { widths.add((letter, width)) }
  }

  by_face
}

// A letter that's in both has a width in `ours` that it never has in `theirs`.
fn has_other_width(ours: Widths, theirs: Widths) -> Bool {
  letters = Set.of(theirs.map(((letter, _)) => letter))
  ours.any(((letter, width)) => letters.has(letter) and not theirs.has((letter, width)))
}
