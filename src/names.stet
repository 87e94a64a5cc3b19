// What people and libraries are called, and were called before.
part of state

// ## People

// For an id that's an account's, or was saved with a row.
pub fn State.name_of_person(self, user_id: Str) -> Name {
  @names.get(user_id) else panic("an account is given its name as it's made")
}

// What the signer was called when they signed. A row with no name of its own is from before anyone
// could change theirs.
pub fn State.signer_name(self, signed: Signature) -> Name {
  claim signed.name is none or signed.name == result

  signed.name else @original_names.get(signed.user_id) else @name_of_person(signed.user_id)
}

// This leaves what they've already entered as it was.
pub fn State.set_own_name(edit self, user_id: Str, name: Name) {
  claim @names.row(user_id) == name and @names.differs_only_at(old @names, user_id)
  claim if old @names.row(user_id) == name { identical(self, old self) }

  // Posts, histories, terms, the record and the calendar are all just as they were.
  claim identical(self, State { ..old self, names: @names, original_names: @original_names })

  // Whatever anyone has signed still shows the same name.
  claim every signed: Signature {
    if (old self).signer_name(signed) returns shown { @signer_name(signed) == shown }
  }

  was = @name_of_person(user_id)
  if was == name { return }
  if not @original_names.has(user_id) { @original_names.insert(user_id, was) }
  @names.put(user_id, name)
}

// ## Libraries

// For an id that was saved with a row.
pub fn State.name_of_library(self, library_id: Str) -> Name {
  @libraries.get(library_id)?.name else panic("a library is never removed")
}

// The library that gave a name up, if one has since there were terms.
pub fn State.former_holder(self, name: Str) -> Text? { @former_names.get(unicode.name_key(name)) }

// Whether this is, to the letter, a library's name or one that it has the right to return to.
pub fn State.library_has_held(self, library_id: Str, name: Str) -> Bool {
  @libraries.get(library_id)?.name == name
    or (@former_holder(name) == library_id
      and @history.all().under(library_id).values().any(line => line.library_name == name))
}

// This also adds the line to its history.
pub fn State.rename_library(edit self, library_id: Str, name: Name, signed: Signature) {
  was = @name_of_library(library_id)
  if was == name { return }
  if @terms.size() > 0 and @former_holder(was) != library_id {
    @former_names.insert(unicode.name_key(was), library_id)
  }

  @add_line(library_id, :renamed(name), signed)
  @libraries.put(library_id, Library { name })
}
