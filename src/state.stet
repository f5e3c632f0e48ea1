// What the server saves, and the rules that it follows. Rows are held in memory, and each change is
// synced to a log on disk before the reply is sent.
import server/members
import server/private_rows { Private }
import server/saved_state { Tx }
import server/store
import ./flag { Flag }
import ./inquiry { Inquiry }
import ./roles { Role }
import ./rules
import ./search { Notes, Search }
import ./source { Source }
import ./subject_index { SubjectIndex }

// A form shows the message that follows each `where`.
pub type UserName = Text
  where not it.is_blank() and it.char_count() <= 100, "Enter a name of up to 100 characters."

// The ids of an inquiry and a source.
pub type SearchKey = (Text, Text)

pub type Sources = store.Table<Text, Source, store.InMemory, SourceIndexes>
pub type Searches = store.Table<SearchKey, Search, store.InMemory, SearchIndexes>

pub type State {
  // By user id. Show these to others, and not email addresses.
  pub names: store.Table<Text, UserName> = store.Table(),
  pub sources: Sources = store.Table(),  // by id
  // By id. Each is owned by its asker.
  pub inquiries: store.Table<Text, Private<Inquiry>, store.InMemory, InquiryIndexes> =
    store.Table(),
  pub searches: Searches = store.Table(),
  pub notes: store.Table<SearchKey, Private<Notes>> = store.Table(),
  pub index: SubjectIndex = store.Table(),  // by id
  // The inquiries that are flagged for a message, by id. Askers aren't shown this, so it's kept
  // apart from their rows.
  pub unread: store.Table<Text, Flag> = store.Table(),
  // Who last sent each invitation or set its role, by the invitee's id. The row stays once they've
  // accepted. An invitation from before this was saved has none.
  pub invited_by: store.Table<Text, Text> = store.Table(),
  // Whether respelling.stet has done its work, which is before anything is served.
  pub is_respelled: Bool = false,
}

pub State is store.Tables

pub data SourceIndexes { subject: store.Index<Text> }

pub SourceIndexes is store.Indexes<Text, Source> {
  fn add_keys(edit self, _id: Text, held: Source) {
    claim every wanted: Text {
      @subject.has(wanted)
        == ((old @subject).has(wanted) or held.subjects.any(it => it.match_key == wanted))
    }

    for subject in held.subjects { @subject.add(subject.match_key) }
  }
}

pub data InquiryIndexes { asker: store.Index<Text> }

pub InquiryIndexes is store.Indexes<Text, Private<Inquiry>> {
  fn add_keys(edit self, _id: Text, stored: Private<Inquiry>) { @asker.add(stored.owner) }
}

pub data SearchIndexes { source: store.Index<Text> }

pub SearchIndexes is store.Indexes<SearchKey, Search> {
  fn add_keys(edit self, key: SearchKey, _made: Search) { @source.add(key.1) }
}

pub const database = saved_state.Database<State>.new()

// Users sign in with an email address that they've shown is theirs. Their session is in a cookie.
pub const store_options: saved_state.Options = saved_state.Options {
  members: members.Options {
    token_transport: :cookie,
    names: :confirmed_emails,
    // So that an admin who leaves can be removed by another. Any admin can then demote or disable
    // the rest.
    top_role: Role.admin.rank(),
  },
}

pub State is saved_state.Stored {
  keeps_members = true
  keeps_jobs = true
  staff_role = Role.volunteer.rank()  // The lowest rank for an export that takes `Staff`.

  // This runs after every change, whichever mutation, job or sign-up made it. If a rule is broken,
  // nothing is saved. Each `proved require` also has `stet prove` show that no mutation breaks one.
  // That only works in this function itself, so the topics can't have functions of their own.
  // rules.stet has the rules' tests under the same headings. The log names the first that's broken.
  fn rules(before: State, after: State, edit tx: Tx) {
    // A new table won't compile until it's listed here. Give it a rule below.
    State {
      names: _,
      sources: _,
      inquiries: _,
      searches: _,
      notes: _,
      index: _,
      unread: _,
      invited_by: _,
      is_respelled: _,
    } = after

    // ## Withdrawn and answered inquiries

    kept_withdrawn = tx.keeps_rule(
      "a withdrawn inquiry never changes",
      rules.leaves_withdrawn_alone(before, after),
    )
    proved require kept_withdrawn

    kept_answered =
      tx.keeps_rule("an answered inquiry stays answered", rules.keeps_answers(before, after))
    proved require kept_answered

    // ## Leads

    kept_returns = tx.keeps_rule(
      "a waiting inquiry returns only if it has a lead",
      rules.returns_only_for_leads(before, after),
    )
    proved require kept_returns

    kept_new_leads = tx.keeps_rule(
      "a waiting inquiry that gains a lead returns",
      rules.misses_no_new_lead(before, after),
    )
    proved require kept_new_leads

    kept_put_backs = tx.keeps_rule(
      "an inquiry is put back only if it has no lead",
      rules.puts_back_only_without_leads(before, after),
    )
    proved require kept_put_backs

    // ## Whose an inquiry is, and who may change it

    kept_askers = tx.keeps_rule(
      "an inquiry is never deleted, or put in another person's name",
      rules.keeps_askers(before, after, tx),
    )
    proved require kept_askers

    kept_changers = tx.keeps_rule(
      "only its asker withdraws an inquiry, and only a volunteer, a message or the upgrade changes it",
      rules.may_change_inquiries(before, after, tx),
    )
    proved require kept_changers

    // ## An inquiry's history

    kept_records = tx.keeps_rule(
      "an inquiry's question and history are never rewritten",
      rules.keeps_records(before, after),
    )
    proved require kept_records

    kept_filings = tx.keeps_rule(
      "a refiled inquiry's old subject and years are kept in its history",
      rules.records_refilings(before, after),
    )
    proved require kept_filings

    kept_beginnings =
      tx.keeps_rule("a new inquiry begins on the desk", rules.begins_on_desk(before, after))
    proved require kept_beginnings

    kept_moves = tx.keeps_rule(
      "an inquiry moves only with the reply or step that tells its asker",
      rules.tells_askers(before, after),
    )
    proved require kept_moves

    kept_steps = tx.keeps_rule(
      "each new step in a history takes effect",
      rules.follows_new_steps(before, after),
    )
    proved require kept_steps

    // ## Messages

    kept_messages = tx.keeps_rule(
      "only its asker adds a message to an unanswered inquiry, and ten at most",
      rules.takes_messages(before, after, tx),
    )
    proved require kept_messages

    kept_flags = tx.keeps_rule(
      "a message flags its inquiry until a volunteer replies or marks it, or it's withdrawn",
      rules.flags_messages(before, after, tx),
    )
    proved require kept_flags

    kept_positions = tx.keeps_rule(
      "a flag stays at the first message that's unread",
      rules.flags_first_unread(before, after),
    )
    proved require kept_positions

    // ## The catalog

    kept_catalog = tx.keeps_rule(
      "only volunteers change the catalog",
      rules.may_change_catalog(before, after, tx),
    )
    proved require kept_catalog

    kept_sources = tx.keeps_rule(
      "a source that has been searched stays in the catalog",
      rules.keeps_searched_sources(before, after),
    )
    proved require kept_sources

    // ## Searches

    kept_searches = tx.keeps_rule(
      "only a volunteer logs a search, in their own name",
      rules.may_log_searches(before, after, tx),
    )
    proved require kept_searches

    kept_authors = tx.keeps_rule(
      "only its volunteer or an admin changes a search",
      rules.may_change_searches(before, after, tx),
    )
    proved require kept_authors

    kept_notes =
      tx.keeps_rule("notes never belong to an asker", rules.holds_notes_back(before, after))
    proved require kept_notes

    kept_pairs = tx.keeps_rule(
      "a search and its notes come and go together",
      rules.keeps_notes_with_searches(before, after),
    )
    proved require kept_pairs

    // ## The subject index

    kept_index =
      tx.keeps_rule("only volunteers change the index", rules.may_change_index(before, after, tx))
    proved require kept_index

    // `main` tests the saved rows for this at each start, since an invariant couldn't name the
    // entries.
    kept_entries_apart =
      tx.keeps_rule("no name belongs to two entries", rules.shares_no_names(before, after))
    proved require kept_entries_apart

    kept_wording = tx.keeps_rule(
      "the index never rewords a source or an inquiry, or moves one that's answered or withdrawn",
      rules.rewords_nothing(before, after),
    )
    proved require kept_wording

    // ## The upgrade

    kept_upgrade = tx.keeps_rule(
      "the upgrade of spellings isn't done again",
      rules.stays_upgraded(before, after),
    )
    proved require kept_upgrade

    // ## The rules that aren't proved

    tx.guard_rule(
      "only volunteers can set someone else's name",
      rules.may_set_names(before, after, tx),
    )

    tx.guard_rule(
      "only a volunteer takes over an invitation, in their own name",
      rules.may_take_invitations(before, after, tx),
    )

    tx.guard_rule(
      "an asker sends at most 50 inquiries in 24 hours",
      rules.limits_new_inquiries(before, after, tx),
      message: "You've sent 50 inquiries in the last 24 hours. Please send this one tomorrow.",
    )
  }

  // This is like `rules`, but a new release also tests all of the saved rows before it starts.
  fn invariants(before: State, after: State, edit checks: saved_state.Checks) {
    kept_keys =
      checks.keeps_rule("a subject's key is made from its name", rules.has_true_keys(before, after))
    proved require kept_keys

    kept_levels = checks.keeps_rule(
      "each entry is within three levels of the top, and so isn't part of itself",
      rules.has_three_levels(before, after),
    )
    proved require kept_levels
  }
}
