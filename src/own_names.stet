// Changing your own name, which leaves what you've already entered as it was.
part of state

// What the signer was called when they signed. A row with no name of its own is from before anyone
// could change theirs.
pub fn State.signer_name(self, signed: Signature) -> Name {
  claim signed.name is none or signed.name == result

  signed.name
    else @original_names.get(signed.user_id)
    else @names.get(signed.user_id)
    else panic("an account is given its name as it's made")
}

pub fn State.set_own_name(edit self, user_id: Str, name: Name) {
  claim @names.row(user_id) == name and @names.differs_only_at(old @names, user_id)
  claim if old @names.row(user_id) == name { identical(self, old self) }

  // Posts, histories, terms, the record and the calendar are all just as they were.
  claim identical(self, State { ..old self, names: @names, original_names: @original_names })

  // Whatever anyone has signed still shows the same name.
  claim every signed: Signature {
    if (old self).signer_name(signed) returns shown { @signer_name(signed) == shown }
  }

  was = @names.get(user_id) else panic("an account is given its name as it's made")
  if was == name { return }
  if not @original_names.has(user_id) { @original_names.insert(user_id, was) }
  @names.put(user_id, name)
}
