// Refuses a new name or title that has hidden characters. This isn't a type's `where`, since a form
// also has to be able to send back one that's already saved.
import calls
import ../share/legible { is_legible }
import ./state { State }

// What a name or a title is for. It may be one that's about to be added.
pub type Named = person(user_id: Text) | library(id: Text) | term(term_number: Int)

pub fn refuse_if_new(db: State, named: Named, text: Str) {
  if is_legible(text) or is_saved(db, named, text) { return }
  field = if named is :term(_) { "title" } else { "name" }
  fail calls.invalid(
    "That {field} has hidden characters. Retype it, without pasting.",
    field: field,
  )
}

fn is_saved(db: State, named: Named, text: Str) -> Bool {
  match named {
    :person(user_id) => db.names.get(user_id) == text
    :library(id) => db.library_has_held(id, text)
    :term(term_number) => db.terms.get(term_number)?.wording.title == text
  }
}
