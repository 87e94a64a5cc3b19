// Refuses a new name or title that has hidden characters. These aren't a type's `where`, since a
// form also has to be able to send back one that's already saved.
import calls
import ../share/legible { is_legible }

pub fn refuse_in_name(name: Str) {
  if not is_legible(name) {
    fail calls.invalid(
      "That name has hidden characters. Retype it, without pasting.",
      field: "name",
    )
  }
}

pub fn refuse_in_title(title: Str) {
  if not is_legible(title) {
    fail calls.invalid(
      "That title has hidden characters. Retype it, without pasting.",
      field: "title",
    )
  }
}
