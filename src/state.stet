// What the server saves, and the rules that it follows. Rows are held in memory, and each change is
// synced to a log on disk before the reply is sent.
import unicode
import server/members
import server/saved_state
import server/store
import ./roles { secretary_rank }

// A form shows the message that follows each `where`.
pub type Name = Text
  where not it.is_blank() and it.char_count() <= 100, "Enter a name of up to 100 characters."

pub data Library { name: Name }

pub data LibraryIndexes { name: store.Index<Text> }

pub LibraryIndexes is store.Indexes<Text, Library> {
  fn add_keys(edit self, _id: Text, library: Library) {
    @name.add_unique(unicode.name_key(library.name))
  }
}

// Where someone works.
pub data Post { library_id: Text, is_director: Bool }

pub data PostIndexes { directed: store.Index<Text> }

pub PostIndexes is store.Indexes<Text, Post> {
  fn add_keys(edit self, _user_id: Text, post: Post) {
    if post.is_director { @directed.add_unique(post.library_id) }
  }
}

// Everyone who is signed in may see all of these rows. Email addresses are kept with the accounts.
pub type State {
  pub names: store.Table<Text, Name> = store.Table(),                               // by user id
  pub posts: store.Table<Text, Post, store.InMemory, PostIndexes> = store.Table(),  // by user id
  pub libraries: store.Table<Text, Library, store.InMemory, LibraryIndexes> = store.Table(),
}

pub State is store.Tables

pub const database = saved_state.Database<State>.new()

// Users sign in with an email address that they've shown is theirs. Their session is in a cookie.
pub const store_options: saved_state.Options = saved_state.Options {
  members: members.Options {
    token_transport: :cookie,
    names: :confirmed_emails,
    top_role: secretary_rank,  // so that a secretary who leaves can be removed by the next
  },
}

pub State is saved_state.Stored {
  keeps_members = true
  keeps_jobs = true
  staff_role = secretary_rank

  // This runs after every change, whichever mutation or job made it, and if a rule is broken
  // nothing is saved. Each `proved require` has `stet prove` show that no change can break that
  // rule.
  fn rules(before: State, after: State, edit tx: saved_state.Tx) {
    State { names, posts, libraries } = after
    is_secretary = tx.role >= secretary_rank

    only_own_name = names.all_changes(before.names, (member_id, _, _) => member_id == tx.user_id)
    tx.guard_rule("only the secretary sets someone else's name", only_own_name or is_secretary)

    kept_posts = tx.keeps_rule(
      "only the secretary gives out positions, and never to themselves",
      posts.all_changes(before.posts, (user_id, _, _) => is_secretary and user_id != tx.user_id),
    )
    proved require kept_posts

    kept_libraries = tx.keeps_rule(
      "only the secretary adds or renames a library, and none is removed",
      libraries.all_changes(
        before.libraries,
        (_, _, library) => is_secretary and library is not none,
      ),
    )
    proved require kept_libraries
  }
}
