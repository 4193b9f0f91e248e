// Finds the fonts whose widths differ between two editions. The books hold no letter shapes, so
// that's the only sign that a font was redrawn.
must only panic explicitly

import ./fonts { Face, Fonts }

// Letters with their widths. A table may list a face more than once, so a letter may have several.
type Widths = Set<(Char, u32)>

spec fn gives(table: Fonts, face: Face, letter: Char, width: u32) -> Bool {
  any _, font in table { font.face == face and font.widths.get(letter) == width }
}

// Both tables list some letter for the face, and `ours` gives it a width that `theirs` never does.
spec fn departs_from(ours: Fonts, theirs: Fonts, face: Face) -> Bool {
  any letter: Char, width: u32, other: u32 {
    gives(ours, face, letter, width)
      and gives(theirs, face, letter, other)
      and not gives(theirs, face, letter, width)
  }
}

spec fn disagree(before: Fonts, after: Fonts, face: Face) -> Bool {
  departs_from(before, after, face) or departs_from(after, before, face)
}

// Returns the faces in order of name, and then of size.
pub fn find(before: Fonts, after: Fonts) -> List<Face> {
  claim every face: Face { result.has(face) == disagree(before, after, face) }

  // A book that's compared with itself gets no warning.
  claim if identical(before, after) { result.is_empty() }

  (old_faces, new_faces) = (widths_by_face(before), widths_by_face(after))
  var found = List<Face>()
  for face, was in old_faces {
    invariant every seen: Face {
      found.has(seen) == (not _rest.has(seen) and disagree(before, after, seen))
    }

    now = new_faces.get(face) else continue
    prove every letter: Char, width: u32 {
      was.has((letter, width)) == gives(before, face, letter, width)
    }

    prove every letter: Char, width: u32 {
      now.has((letter, width)) == gives(after, face, letter, width)
    }

    if has_other_width(was, now) or has_other_width(now, was) { found.push(face) }
  }

  found.sorted()
}

spec fn holds(by_face: Map<Face, Widths>, face: Face, letter: Char, width: u32) -> Bool {
  by_face.get(face) is some(widths) and widths.has((letter, width))
}

fn widths_by_face(table: Fonts) -> Map<Face, Widths> {
  claim every face: Face, letter: Char, width: u32 {
    holds(result, face, letter, width) == gives(table, face, letter, width)
  }

  var by_face = Map<Face, Widths>()
  for _, font in table {
    invariant every face: Face, letter: Char, width: u32 {
      holds(by_face, face, letter, width) == any number, done in table {
        not _rest.has(number) and done.face == face and done.widths.get(letter) == width
      }
    }

    add_widths(edit by_face.get_or_insert(font.face, Set()), font.widths)
  }

  by_face
}

fn add_widths(edit widths: Widths, more: Map<Char, u32>) {
  claim every letter: Char, width: u32 {
    widths.has((letter, width)) == ((old widths).has((letter, width)) or more.get(letter) == width)
  }

  for letter, width in more {
    invariant every seen: Char, given: u32 {
      widths.has((seen, given))
        == ((old widths).has((seen, given)) or (not _rest.has(seen) and more.get(seen) == given))
    }

    widths.add((letter, width))
  }
}

// A letter that's in both has a width in `ours` that it never has in `theirs`.
fn has_other_width(ours: Widths, theirs: Widths) -> Bool {
  claim result == any letter: Char, width: u32, other: u32 {
    ours.has((letter, width)) and theirs.has((letter, other)) and not theirs.has((letter, width))
  }

  letters = Set.of(theirs.map(((letter, _)) => letter))
  ours.any(((letter, width)) => letters.has(letter) and not theirs.has((letter, width)))
}
