// What the server saves. Rows are held in memory, and each change is synced to a log on disk before
// the reply is sent. rules.stet has the tests that every change has to pass, and invariants.stet
// those that all the rows have to.
part invariants
part rules

import time
import server/members
import server/private_rows { Private }
import server/saved_state
import server/store
import ../share/figures { Figure }
import ../share/last_days { LastDays }
import ../share/proposal { Proposal }
import ../share/roles { Role }
import ../share/singapore
import ../share/verdict { Verdict }

// A form shows the message that follows each `where`.
pub type UserName = Text
  where not it.is_blank() and it.char_count() <= 100, "Enter a name of up to 100 characters."

pub type Reason = Text
  where not it.is_blank() and it.char_count() <= 2_000, "Give a reason, in up to 2,000 characters."

// A recommendation's first wording is version 1, and each revision adds one.
pub data Wording { version: Int, proposal: Proposal, written_at: Moment }

pub data Withdrawal { reason: Reason, at: Moment }

pub data Lock { chair_id: Text, at: Moment }

pub type Stage = open | withdrawn(Withdrawal) | locked(Lock)

pub data Recommendation { wording: Wording, stage: Stage = :open }

pub type Note = Text where it.char_count() <= 2_000, "Keep the note to 2,000 characters."

pub data Rating { approves: Bool, note: Note }

pub data Result { actual: Figure, note: Note, chair_id: Text, at: Moment }

// What a morning mail said of one recommendation, under one heading.
pub type Fact = waiting(version: Int) | locked | lapsed | judged(Verdict)

pub data Told { fact: Fact, on: time.Date }

// A mail is `unconfirmed` from just before the relay can take it, until it says that it has.
pub type Handover = unconfirmed | taken

// How topics.stet saves a morning mail's topic.
pub const morning_topic = "morning"

pub type State {
  // By user id. Show these to others, and not email addresses.
  pub names: store.Table<Text, UserName> = store.Table(),

  // By id. A row's owner is its author.
  pub recommendations: store.Table<Text, Private<Recommendation>> = store.Table(),

  // By recommendation and version. These belong to the recommendation's author too.
  pub earlier_wordings: store.Table<(Text, Int), Private<Wording>> = store.Table(),

  // By recommendation, version and rater. A row's owner is its rater.
  pub ratings: store.Table<(Text, Int, Text), Private<Rating>> = store.Table(),

  // By recommendation, and then in order from 0. Each after the first is a correction. A row's
  // owner is the recommendation's author.
  pub results: store.Table<(Text, Int), Private<Result>> = store.Table(),

  // When each recommendation was last chased.
  pub chases: store.Table<Text, Moment> = store.Table(),

  // By user id. Someone who has no row gets morning mail.
  pub morning_mail_is_on: store.Table<Text, Bool> = store.Table(),

  // By reader, topic and day. A mail that's known not to have been taken has no row.
  pub handovers: store.Table<(Text, Text, time.Date), Handover> = store.Table(),

  // By user id.
  pub latest_mail_failed: store.Table<Text, Bool> = store.Table(),

  // By reader, recommendation and heading. A row's owner is the reader.
  pub told: store.Table<(Text, Text, Text), Private<Told>> = store.Table(),

  // When a release with morning mail first started. Nothing from before then is news.
  pub mail_began_at: Moment? = none,
}

pub State is store.Tables

pub const database = saved_state.Database<State>.new()

// Users sign in with an email address that they've shown is theirs. Their session is in a cookie.
pub const store_options: saved_state.Options = saved_state.Options {
  members: members.Options {
    token_transport: :cookie,
    names: :confirmed_emails,
    // So that a chair who leaves can be removed by another.
    top_role: Role.chair.rank,
  },
}

pub State is saved_state.Stored {
  keeps_members = true
  keeps_jobs = true
  staff_role = Role.chair.rank  // The lowest rank for an export that takes `Staff`.

  // This runs after every change, and nothing is saved if a rule is broken. Each `proved require`
  // shows that no mutation can break that rule. rules.tests breaks each one on purpose.
  fn rules(before: State, after: State, edit tx: saved_state.Tx) {
    // A new table won't compile until it's listed here.
    State {
      names,
      recommendations: _,
      earlier_wordings: _,
      ratings: _,
      results,
      chases: _,
      morning_mail_is_on,
      handovers: _,
      latest_mail_failed: _,
      told: _,
      mail_began_at: _,
    } = after

    // A chair who is added at the start gives themselves their first name.
    is_own_first_name =
      names.all_changes(before.names, (id, old_name, _) => id == tx.user_id and old_name is none)
    kept_names = tx.keeps_rule("only the chair changes a name", is_own_first_name or is_chair(tx))
    proved require kept_names

    kept_closed =
      tx.keeps_rule("only an open recommendation changes", only_open_ones_change(before, after))
    proved require kept_closed

    kept_steps = tx.keeps_rule(
      "each step is taken by the right person, in time",
      steps_are_allowed(before, after, tx),
    )
    proved require kept_steps

    kept_count = tx.keeps_rule(
      "the count of days starts when a recommendation is first written",
      counts_start_today(before, after, tx.now),
    )
    proved require kept_count

    kept_last_changes = tx.keeps_rule(
      "nothing is revised or withdrawn after its last day for changes",
      changes_are_by_their_last_day(before, after, tx.now),
    )
    proved require kept_last_changes

    kept_last_ratings = tx.keeps_rule(
      "nothing is rated after its last day for ratings",
      ratings_are_by_their_last_day(before, after, tx.now),
    )
    proved require kept_last_ratings

    kept_quorum = tx.keeps_rule(
      "nothing is locked on fewer than two ratings while ratings are open",
      locks_have_a_quorum(before, after, tx.now),
    )
    proved require kept_quorum

    kept_wordings = tx.keeps_rule("no wording is lost", wordings_are_kept(before, after))
    proved require kept_wordings

    kept_history =
      tx.keeps_rule("no earlier wording is made up", wordings_are_genuine(before, after))
    proved require kept_history

    kept_raters = tx.keeps_rule(
      "the committee rates in its own names, and never its own work",
      raters_are_allowed(before, after, tx),
    )
    proved require kept_raters

    kept_ratings = tx.keeps_rule(
      "only the current wording is rated, while it's open",
      ratings_are_in_time(before, after, tx.now),
    )
    proved require kept_ratings

    kept_results = tx.keeps_rule(
      "the chair enters a result, once it's locked and due",
      results_are_allowed(before, after, tx),
    )
    proved require kept_results

    kept_figures = tx.keeps_rule(
      "a figure is never changed or erased",
      results.all_old_rows(before.results, _ => false),
    )
    proved require kept_figures

    kept_chases = tx.keeps_rule(
      "a chair chases someone else's, once a day, while ratings are open",
      chases_are_allowed(before, after, tx),
    )
    proved require kept_chases

    kept_switches = tx.keeps_rule(
      "nobody switches someone else's morning mail",
      morning_mail_is_on.all_changes(before.morning_mail_is_on, (id, _, _) => id == tx.user_id),
    )
    proved require kept_switches

    kept_handovers = tx.keeps_rule(
      "a mail is handed over on its own day, and never again once it's taken",
      mail_goes_once(before, after, tx.now),
    )
    proved require kept_handovers

    kept_tellings = tx.keeps_rule(
      "nothing counts as told unless the relay took the mail",
      tellings_were_taken(before, after),
    )
    proved require kept_tellings

    // So no mutation relies on `invariants` to stop it.
    if not tx.skips_proof {
      proved require if before.is_valid() { after.is_valid() }
    }
  }

  // This runs after every change too, and on all the rows if another release may have saved them.
  fn invariants(before: State, after: State, edit checks: saved_state.Checks) {
    checks.guard_rule("a rating belongs to its rater", ratings_are_their_raters(before, after))
    checks.guard_rule(
      "a result belongs to the author of a locked recommendation",
      results_are_of_locked_work(before, after),
    )
    checks.guard_rule(
      "an earlier wording belongs to its author",
      wordings_are_their_authors(before, after),
    )
    checks.guard_rule(
      "a recommendation keeps its author and its lock",
      authors_and_locks_stay(before, after),
    )

    // The parts come one at a time, since a search for all three is too long.
    proved require if before.is_valid() and checks.have_passed() { after.ratings_are_valid() }
    proved require if before.is_valid() and checks.have_passed() { after.results_are_valid() }
    proved require if before.is_valid() and checks.have_passed() { after.wordings_are_valid() }
    proved require if before.is_valid() and checks.have_passed() { after.is_valid() }
  }
}
