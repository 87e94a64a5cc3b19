// The rules that every change has to follow, whichever mutation or job made it. If one is broken,
// nothing is saved. Each `proved require` has `stet prove` show that no change can break that rule.
// There's one function for each subject, and rules.tests has the same headings.
part of state

pub State is saved_state.Stored {
  keeps_members = true
  keeps_jobs = true
  staff_role = secretary_rank

  fn rules(before: State, after: State, edit tx: saved_state.Tx) {
    // A new table won't compile until it's listed here. Give it its rules below.
    State {
      time_zone: _,
      earlier_zones: _,
      names: _,
      posts: _,
      libraries: _,
      terms: _,
      requirements: _,
      decisions: _,
      history: _,
      former_names: _,
      original_names: _,
    } = after

    signature = before.signature(tx)
    (today, tonight) = (before.date_at(tx.now), before.day_ends(tx.now))
    calendar_rules(before, after, edit tx, today, tonight)
    person_name_rules(before, after, edit tx)
    legibility_rules(before, after, edit tx)
    library_rules(before, after, edit tx)
    history_rules(before, after, edit tx, signature, today)
    director_rules(before, after, edit tx, signature)
    proposal_rules(before, after, edit tx, signature)
    wording_rules(before, after, edit tx)
    record_rules(before, after, edit tx, signature, today)

    // promises.stet goes on from this to what staff are told.
    if not tx.skips_proof {
      proved require is_lawful(before, after, signature, today, tonight)
      proved require if before.director_numbers_tell_apart() { after.director_numbers_tell_apart() }
      proved require if before.decides_only_on_terms() { after.decides_only_on_terms() }
    }
  }
}

fn is_by_secretary(tx: saved_state.Tx) -> Bool { tx.role >= secretary_rank }

// ## The calendar

fn calendar_rules(
  before: State,
  after: State,
  edit tx: saved_state.Tx,
  today: Date,
  tonight: Moment,
) {
  State { time_zone, earlier_zones, .. } = after
  is_same_calendar = time_zone == before.time_zone and earlier_zones == before.earlier_zones

  kept_date_from_going_back = tx.keeps_rule(
    "only the secretary sets the time zone, and once there are terms the date never goes back",
    is_same_calendar
      or (is_by_secretary(tx)
        and (before.terms.size() == 0
          or (date_in(time_zone, tx.now) is some(there) and today <= there))),
  )
  proved require kept_date_from_going_back

  // Every request asks what today is, so with an unknown zone nobody could even put it right.
  kept_zone_known = tx.keeps_rule(
    "a new time zone exists",
    time_zone == before.time_zone or date_in(time_zone, tx.now) is not none,
  )
  proved require kept_zone_known

  kept_today_whole = tx.keeps_rule(
    "once there are terms, a new time zone takes over when today ends",
    is_same_calendar
      or before.terms.size() == 0
      or earlier_zones
        == before.earlier_zones + [EarlierZone { name: before.time_zone, until: tonight }],
  )
  proved require kept_today_whole
}

// ## People's names

fn person_name_rules(before: State, after: State, edit tx: saved_state.Tx) {
  State { names, terms, requirements, decisions, original_names, .. } = after

  tx.guard_rule(
    "only the secretary sets someone else's name, and only until they've accepted",
    names.all_changes(before.names, (id, old_name, new_name) => {
      id == tx.user_id
        or old_name == new_name
        or (is_by_secretary(tx) and not account.has_accepted(tx, id))
    }),
  )

  kept_terms_through_name_change = tx.keeps_rule(
    "a change of name leaves the terms and their record alone",
    names.all_changes(before.names, (_, _, _) => false)
      or (terms.all_changes(before.terms, (_, _, _) => false)
        and requirements.all_changes(before.requirements, (_, _, _) => false)
        and decisions.all_changes(before.decisions, (_, _, _) => false)),
  )
  proved require kept_terms_through_name_change

  kept_original_names = tx.keeps_rule(
    "the name that someone had before they first changed it is remembered for good",
    original_names.all_changes(before.original_names, (id, old_name, new_name) => {
      old_name is none and new_name == before.names.get(id)
    })
      and names.all_changes(before.names, (id, old_name, new_name) => {
        id != tx.user_id or old_name is none or old_name == new_name or original_names.has(id)
      }),
  )
  proved require kept_original_names
}

// ## Hidden characters, in any name or title

fn legibility_rules(before: State, after: State, edit tx: saved_state.Tx) {
  State { names, libraries, terms, .. } = after

  // The saved types can't say this, since older rows have to load.
  kept_new_text_legible = tx.keeps_rule(
    "a new name or title shows, and has no control character or mark of direction",
    names.all_changes(before.names, (_, old_name, new_name) => {
      new_name is not some(name) or old_name == name or is_legible(name)
    })
      and libraries.all_changes(before.libraries, (id, _, new_row) => {
        new_row is not some(row) or before.library_has_held(id, row.name) or is_legible(row.name)
      })
      and terms.all_changes(before.terms, (_, old_row, new_row) => {
        new_row?.wording.title is not some(title)
          or old_row?.wording.title == title
          or is_legible(title)
      }),
  )
  proved require kept_new_text_legible
}

// ## Libraries and their names

fn library_rules(before: State, after: State, edit tx: saved_state.Tx) {
  State { libraries, terms, former_names, .. } = after

  kept_libraries_with_secretary = tx.keeps_rule(
    "only the secretary adds or renames a library, and none is removed",
    libraries.all_changes(before.libraries, (_, _, row) => is_by_secretary(tx) and row is not none),
  )
  proved require kept_libraries_with_secretary

  // A name that's in use is kept from the others by the table's index.
  kept_library_names_from_passing = tx.keeps_rule(
    "once there are terms, a name never passes from one library to another",
    former_names.all_old_rows(before.former_names, _ => false)
      and libraries.all_changes(before.libraries, (id, old_row, new_row) => {
        (terms.size() == 0 or old_row is not some(was) or after.former_holder(was.name) == id)
          and new_row is some(now)
          and (after.former_holder(now.name) else id) == id
      }),
  )
  proved require kept_library_names_from_passing
}

// ## Libraries' histories

fn history_rules(
  before: State,
  after: State,
  edit tx: saved_state.Tx,
  signature: Signature,
  today: Date,
) {
  State { posts, libraries, history, .. } = after

  kept_history_complete = tx.keeps_rule(
    "no library gains or loses a director, or is renamed, without a line in its history",
    posts.all_changes(before.posts, (user_id, _, _) => is_move_recorded(before, after, user_id))
      and libraries.all_changes(before.libraries, (id, old_row, new_row) => {
        old_row is none
          or (new_event(before, after, id) is some(:renamed(to)) and new_row?.name == to)
      }),
  )
  proved require kept_history_complete

  // One line at a time, or two new directors could be given the same number.
  kept_history_only_growing = tx.keeps_rule(
    "a history only gains a line at its end, in the secretary's own name",
    history.all_changes(before.history, (key, old_row, new_row) => {
      old_row is none
        and key == before.next_line(key.0)
        and is_by_secretary(tx)
        and new_row is some(line)
        and line.signed == signature
        and line.date == today
    }),
  )
  proved require kept_history_only_growing

  kept_history_true = tx.keeps_rule(
    "a line in a history says what happened",
    history.all_changes(before.history, ((library_id, _), _, new_row) => {
      new_row is some(line) and is_true_line(before, after, library_id, line)
    }),
  )
  proved require kept_history_true
}

// ## Directors: who is one, and what only they may do

fn director_rules(before: State, after: State, edit tx: saved_state.Tx, signature: Signature) {
  State { posts, terms, decisions, .. } = after
  own_library = before.library_directed_by(tx.user_id)

  kept_posts_with_secretary = tx.keeps_rule(
    "only the secretary gives out positions, and never to themselves",
    posts.all_changes(
      before.posts,
      (user_id, _, _) => is_by_secretary(tx) and user_id != tx.user_id,
    ),
  )
  proved require kept_posts_with_secretary

  kept_proposals_with_director = tx.keeps_rule(
    "a director proposes and amends only their own library's terms, and none is removed",
    terms.all_old_rows(before.terms, term => own_library == term.library_id)
      and terms.all_changes(
        before.terms,
        (_, _, row) => row is some(term) and own_library == term.library_id,
      ),
  )
  proved require kept_proposals_with_director

  kept_decisions_with_director = tx.keeps_rule(
    "only a library's director decides for it, in their own name",
    decisions.all_changes(before.decisions, (_, _, new_row) => {
      new_row is some(row) and own_library == row.library_id and row.signed == signature
    }),
  )
  proved require kept_decisions_with_director

  kept_director_numbers_on_entries = tx.keeps_rule(
    "a proposal or a decision has the number of the director who entered it",
    terms.all_changes(before.terms, (_, old_row, new_row) => {
      new_row is some(term)
        and term.director_number == match old_row {
          none => some(before.director_number(term.library_id, tx.user_id))
          some(earlier) => earlier.director_number
        }
    })
      and decisions.all_changes(before.decisions, (_, _, new_row) => {
        new_row is some(row)
          and row.director_number == before.director_number(row.library_id, tx.user_id)
      }),
  )
  proved require kept_director_numbers_on_entries

  kept_daily_limits = tx.keeps_rule(
    "nobody proposes or decides once they've reached the day's limit",
    terms.all_changes(
      before.terms,
      (_, old_row, _) => old_row is not none or before.has_room_to_propose(signature),
    )
      and decisions.all_changes(before.decisions, ((term_number, _), _, new_row) => {
        new_row is some(row) and before.has_room_to_decide(term_number, row.act, signature)
      }),
  )
  proved require kept_daily_limits
}

// ## Proposals and replacements

fn proposal_rules(before: State, after: State, edit tx: saved_state.Tx, signature: Signature) {
  State { terms, .. } = after

  kept_proposer_and_retraction = tx.keeps_rule(
    "a proposal keeps the name and time of its making, and a retraction is final",
    terms.all_changes(before.terms, (_, old_row, new_row) => match old_row {
      none => new_row?.proposed == signature
      some(term) => new_row?.proposed == term.proposed and not term.is_retracted
    }),
  )
  proved require kept_proposer_and_retraction

  kept_term_numbers_rising = tx.keeps_rule(
    "a new term has a higher number than any before it",
    terms.all_changes(
      before.terms,
      (term_number, old_row, _) => old_row is not none or term_number >= before.next_term_number(),
    ),
  )
  proved require kept_term_numbers_rising

  kept_replacement_links = tx.keeps_rule(
    "a replacement names a term that has been ratified, and what a term replaces never changes",
    terms.all_changes(before.terms, (_, old_row, new_row) => match old_row {
      none => new_row?.replaces is not some(replaced)
        or (before.was_ever_ratified(replaced.number)
          and replaced.original == before.original_of(replaced.number))
      some(term) => new_row?.replaces == term.replaces
    }),
  )
  proved require kept_replacement_links
}

// ## A term's wording

fn wording_rules(before: State, after: State, edit tx: saved_state.Tx) {
  State { terms, requirements, decisions, .. } = after

  kept_wording_after_ratification = tx.keeps_rule(
    "a term that has been ratified never changes, and a retracted one isn't ratified",
    terms.all_changes(
      before.terms,
      (term_number, old_row, _) => old_row is none or decisions.count_under(term_number) == 0,
    )
      and decisions.all_changes(
        before.decisions,
        ((term_number, _), _, _) => terms.get(term_number)?.is_retracted == false,
      ),
  )
  proved require kept_wording_after_ratification

  kept_wording_after_requirement = tx.keeps_rule(
    "a term's wording never changes once it has a number",
    terms.all_changes(before.terms, (term_number, old_row, new_row) => {
      old_row is none
        or requirements.count_under(term_number) == 0
        or new_row?.wording == old_row?.wording
    }),
  )
  proved require kept_wording_after_requirement
}

// ## The record: each term's requirements and decisions

fn record_rules(
  before: State,
  after: State,
  edit tx: saved_state.Tx,
  signature: Signature,
  today: Date,
) {
  State { requirements, decisions, .. } = after

  kept_record_unchanged = tx.keeps_rule(
    "nothing on the record is changed or erased",
    requirements.all_old_rows(before.requirements, _ => false)
      and decisions.all_old_rows(before.decisions, _ => false),
  )
  proved require kept_record_unchanged

  kept_record_in_order = tx.keeps_rule(
    "a new row goes at the end of its term's record",
    requirements.all_changes(
      before.requirements,
      ((term_number, place), _, _) => place >= next_place(before.requirements, term_number),
    )
      and decisions.all_changes(
        before.decisions,
        ((term_number, place), _, _) => place >= next_place(before.decisions, term_number),
      ),
  )
  proved require kept_record_in_order

  kept_requirements_with_secretary = tx.keeps_rule(
    "only the secretary sets a number, in their own name",
    requirements.all_new_values(
      before.requirements,
      row => row.signed,
      signed => is_by_secretary(tx) and signed == signature,
    ),
  )
  proved require kept_requirements_with_secretary

  kept_requirements_from_backdating = tx.keeps_rule(
    "a number isn't backdated, and doesn't stop a term today",
    requirements.all_changes(before.requirements, ((term_number, _), _, new_row) => {
      new_row is some(row)
        and before.ledger(term_number).may_require(row.starts, row.required, today)
    }),
  )
  proved require kept_requirements_from_backdating

  kept_decisions_from_backdating = tx.keeps_rule(
    "a decision isn't backdated, and a withdrawal gives a day's notice",
    decisions.all_changes(before.decisions, (_, _, new_row) => {
      new_row is some(row) and may_decide(row.starts, row.act.is_ratified, today)
    }),
  )
  proved require kept_decisions_from_backdating

  kept_versions_for_today = tx.keeps_rule(
    "no number or decision moves a pair from one version to another today",
    requirements.all_changes(
      before.requirements,
      ((term_number, _), _, _) => moves_no_pair(before, after, term_number, today),
    )
      and decisions.all_changes(
        before.decisions,
        ((term_number, _), _, _) => moves_no_pair(before, after, term_number, today),
      ),
  )
  proved require kept_versions_for_today
}
