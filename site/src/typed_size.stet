// Each dimension of a new cabinet is either typed or suggested. Choosing a template gives its usual
// size to those that are suggested or blank, and leaves those that are typed.
//
// The text can't tell them apart, since someone may type the very length that was suggested. Nor
// can a var, which a reload would lose. So the draft itself says which it is: a suggestion is held
// as 18" and shown as 18, and typing replaces both.
import editing { Draft }
import ../../share/inches { Span }
import ../../share/template { CabinetSize }

pub fn suggest_size(edit size: Draft<CabinetSize>, usual: CabinetSize) {
  if not is_typed(size.width) { suggest(edit size.width, "{usual.width}") }
  if not is_typed(size.height) { suggest(edit size.height, "{usual.height}") }
  if not is_typed(size.depth) { suggest(edit size.depth, "{usual.depth}") }
}

fn suggest(edit field: Draft<Span>, length: Str) {
  editing.enter(edit field, "{length}\"", shown: length)
}

fn is_typed(field: Draft<Span>) -> Bool {
  // A draft gives out only the text that it shows. So to learn whether it holds the inch mark, this
  // suggests that same text to a copy, which changes the copy only if the text was typed.
  var suggested = copy field
  suggest(edit suggested, field.text())
  field != suggested and not field.text().is_blank()
}
