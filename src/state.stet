// What the server saves, and the rules that it follows. Rows are held in memory, and each change is
// synced to a log on disk before the reply is sent.
import server/members
import server/private_rows { Private }
import server/saved_state
import server/store
import ./inquiry { Inquiry }
import ./roles { Role }
import ./search { Notes, Search, notes_owner }
import ./source { Source }

// A form shows the message that follows each `where`.
pub type UserName = Text
  where not it.is_blank() and it.char_count() <= 100, "Enter a name of up to 100 characters."

// The ids of an inquiry and a source.
pub type SearchKey = (Text, Text)

pub type Sources = store.Table<Text, Source, store.InMemory, SourceIndexes>
pub type Searches = store.Table<SearchKey, Search>

pub type State {
  // By user id. Show these to others, and not email addresses.
  pub names: store.Table<Text, UserName> = store.Table(),
  pub sources: Sources = store.Table(),  // by id
  // By id. Each is owned by its asker.
  pub inquiries: store.Table<Text, Private<Inquiry>, store.InMemory, InquiryIndexes> =
    store.Table(),
  pub searches: Searches = store.Table(),
  pub notes: store.Table<SearchKey, Private<Notes>> = store.Table(),
}

pub State is store.Tables

pub data SourceIndexes { subject: store.Index<Text> }

pub SourceIndexes is store.Indexes<Text, Source> {
  fn add_keys(edit self, _id: Text, held: Source) {
    for subject in held.subjects { @subject.add(subject.match_key) }
  }
}

pub data InquiryIndexes { asker: store.Index<Text> }

pub InquiryIndexes is store.Indexes<Text, Private<Inquiry>> {
  fn add_keys(edit self, _id: Text, stored: Private<Inquiry>) { @asker.add(stored.owner) }
}

pub const database = saved_state.Database<State>.new()

// Users sign in with an email address that they've shown is theirs. Their session is in a cookie.
pub const store_options: saved_state.Options = saved_state.Options {
  members: members.Options {
    token_transport: :cookie,
    names: :confirmed_emails,
    // So that an admin who leaves can be removed by another. Any admin can then demote or disable
    // the rest, so say that in your README.
    top_role: Role.admin.rank(),
  },
}

pub State is saved_state.Stored {
  keeps_members = true
  keeps_jobs = true
  staff_role = Role.volunteer.rank()  // The lowest rank for an export that takes `Staff`.

  // This runs after every change, whichever mutation, job or sign-up made it. If a rule is broken,
  // nothing is saved. To add a rule, copy one of these, and test it in state.tests.
  fn rules(before: State, after: State, edit tx: saved_state.Tx) {
    // A new table won't compile until it's listed here. Give it a rule, or write `name: _`.
    State { names, sources, inquiries, searches, notes } = after
    is_volunteer = tx.role >= Role.volunteer.rank()

    only_own_name = names.all_changes(before.names, (member_id, _, _) => member_id == tx.user_id)
    tx.guard_rule("only volunteers can set someone else's name", only_own_name or is_volunteer)

    same_catalog = sources.all_changes(before.sources, (_, _, _) => false)
    tx.guard_rule("only volunteers change the catalog", is_volunteer or same_catalog)

    keeps_asker = inquiries.all_changes(before.inquiries, (_, old_row, new_row) => {
      new_row?.owner == (old_row?.owner else tx.user_id)
    })

    tx.guard_rule("an inquiry is never deleted, or put in another person's name", keeps_asker)

    signed_searches = searches.all_new_values(
      before.searches,
      search => search.volunteer_id,
      id => is_volunteer and id == tx.user_id,
    )
    tx.guard_rule("only a volunteer logs a search, in their own name", signed_searches)

    notes_are_kept_back =
      notes.all_new_values(before.notes, row => row.owner, owner => owner == notes_owner)
    tx.guard_rule("notes never belong to an asker", notes_are_kept_back)
  }
}
