// What the server saves. Rows are held in memory, and each change is synced to a log on disk before
// the reply is sent. rules.stet has the rules that every change has to follow.
part days
part library_history
part names
part pace
part posts
part promises
part replacements
part replay
part rules

import time { Date }
import tzdata
import unicode
import server/members
import server/saved_state
import server/store
import ../share/acts { Act }
import ../share/ledger { agree_on, count_follows_ratifiers, honors, Ledger, may_decide, Required }
import ../share/legible { is_legible }
import ../share/versions { Spell, Version }
import ../share/wording { Note, Wording }
import ./account
import ./lookup { Finding }
import ./roles { secretary_rank }

// A form shows the message that follows each `where`.
pub type Name = Text
  where not it.is_blank() and it.char_count() <= 100, "Enter a name of up to 100 characters."

pub data Library { name: Name }

pub data LibraryIndexes { name: store.Index<Text> }

pub LibraryIndexes is store.Indexes<Text, Library> {
  fn add_keys(edit self, _id: Text, library: Library) {
    @name.add_unique(unicode.name_key(library.name))
  }
}

// Where someone works.
pub data Post { library_id: Text, is_director: Bool }

pub data PostIndexes { directed: store.Index<Text> }

pub PostIndexes is store.Indexes<Text, Post> {
  fn add_keys(edit self, _user_id: Text, post: Post) {
    if post.is_director { @directed.add_unique(post.library_id) }
  }
}

// Who entered something, when, and what they were called then. A row from before people could
// change their names has no `name`.
pub data Signature { user_id: Text, at: Moment, name: Name? = none }

pub fn State.signature(self, tx: saved_state.Tx) -> Signature {
  // The rules and the mutations both call this, so only this claim would notice a mistake in it.
  claim result.user_id == tx.user_id
    and result.at == tx.now
    and result.name == @names.get(tx.user_id)

  Signature { user_id: tx.user_id, at: tx.now, name: @names.get(tx.user_id) }
}

// `library_id` is the library that proposed it. `director_number` is the signer's number among its
// directors, here and in a decision, and is none in a row from before they were numbered.
pub data Term {
  wording: Wording,
  library_id: Text,
  proposed: Signature,
  is_retracted: Bool = false,
  director_number: Int? = none,
  replaces: Replaced? = none,
}

// How many ratifications a term needs, from a date on.
pub data Requirement { required: Required, starts: Date, signed: Signature }

// What a library has done about a term, from a date on.
pub data Decision {
  library_id: Text,
  act: Act,
  starts: Date,
  note: Note,
  signed: Signature,
  director_number: Int? = none,
}

// Everyone who is signed in may see all of these rows. Email addresses are kept with the accounts.
pub type State {
  pub time_zone: Text = "UTC",
  pub earlier_zones: List<EarlierZone> = [],                                        // oldest first
  pub names: store.Table<Text, Name> = store.Table(),                               // by user id
  pub posts: store.Table<Text, Post, store.InMemory, PostIndexes> = store.Table(),  // by user id
  pub libraries: store.Table<Text, Library, store.InMemory, LibraryIndexes> = store.Table(),
  // by term number, from 1
  pub terms: store.Table<Int, Term, store.InMemory, TermIndexes> = store.Table(),

  // The record, which only grows. A key is a term number, and then the row's place in its order.
  pub requirements: store.Table<(Int, Int), Requirement> = store.Table(),
  pub decisions: store.Table<(Int, Int), Decision> = store.Table(),

  // This only grows too. A key is a library's id, and then the line's place in its order.
  pub history: store.Table<(Text, Int), HistoryLine> = store.Table(),

  // The id of the library that gave up each name since there were terms, by the name's `name_key`.
  pub former_names: store.Table<Text, Text> = store.Table(),

  // What each person was called before they first changed their own name, by user id.
  pub original_names: store.Table<Text, Name> = store.Table(),
}

pub State is store.Tables

pub const database = saved_state.Database<State>.new()

// Users sign in with an email address that they've shown is theirs. Their session is in a cookie.
pub const store_options: saved_state.Options = saved_state.Options {
  members: members.Options {
    token_transport: :cookie,
    names: :confirmed_emails,
    top_role: secretary_rank,  // so that a secretary who leaves can be removed by the next
  },
}
