// Sends the mail that letters.stet writes, each at most once.
import error
import json { Json }
import smtp
import time
import server/backend { Tx }
import server/jobs
import server/mail
import server/members { Member }
import server/private_rows { Private }
import server/rules
import server/store
import ../share/singapore
import ./access
import ./account
import ./letters { Letter, Telling }
import ./mail_settings { Mailer }
import ./state { database, State, Told }
import ./topics { Topic }

// One mail that may be due. It holds no letter, since each try goes by how things then stand.
data Errand { reader_id: Text, topic: Topic, day: time.Date }

Errand is Json { is_saved = true }

fn Errand.key(self) -> (Text, Text, time.Date) { (@reader_id, "{@topic}", @day) }

data Errands {}

Errands is jobs.Queue {
  name = "errands"
  Value = Errand
}

// An errand ends by itself at midnight.
const queue_options = jobs.Options {
  waits: jobs.doubling(10s, 5m),
  give_up: :not_ever,
  max_concurrent: 8,
  try_timeout: mail.try_timeout,
}

// A relay that hangs is left soon enough for everyone to get their turn within the hour.
const send_options = mail.Options { command_timeout: 1m, stall_timeout: 1m }

pub fn send_today(edit tx: Tx, readers: [Member], topic: Topic) {
  for reader in readers {
    Errands {}.add(edit tx, reader.id, Errand {
      reader_id: reader.id,
      topic,
      day: singapore.date(tx.now),
    })
  }
}

// ## Each morning

// Runs until the server stops. Midnight in UTC is 08:00 in Singapore.
pub fn start_each_morning() {
  _ = mail_settings.mailer() catch _ { return }
  jobs.every(database, "morning mail", 24h, start_morning)
}

fn start_morning(edit _db: State, edit tx: Tx) {
  // A server that missed yesterday's turn takes it as it starts, which may be before today's.
  if singapore.time_of_day(tx.now).hour < 8 { return }
  send_today(edit tx, account.active(tx.members), :morning)
}

// ## Writing

data Draft { reader: Member, letter: Letter }

// Returns none if there's nothing to send now.
fn draft(errand: Errand, site_url: Href) -> Draft? {
  (db, accounts, now) = (database.state(), database.members(), Clock.now())
  reader = try accounts.get(errand.reader_id)
  if not is_wanted(db, errand, reader, now) { return none }
  letter = try errand.topic.letter(db, accounts, access.mailed(reader, now), site_url)
  Draft { reader, letter }
}

fn is_wanted(db: State, errand: Errand, reader: Member, now: Moment) -> Bool {
  errand.day == singapore.date(now)
    and account.is_active(reader)
    and not errand.topic.is_switched_off(db, reader.id)
    and not db.handovers.has(errand.key())
}

// Returns none if the reader's address can't be mailed.
fn Draft.message(self, sender: smtp.Address) -> smtp.Mail? {
  address = try smtp.Address.parse_international(@reader.name)
  smtp.Mail {
    sender: smtp.Mailbox { name: "", address: sender },
    to: [smtp.Mailbox { name: "", address }],
    subject: @letter.subject,
    text: @letter.text,
  }
}

// ## Sending

// None of these is tried again.
type Outcome = not_due | failed | taken(List<Telling>)

// Runs until the server stops.
pub fn run_errands() {
  mailer = mail_settings.mailer() catch _ { return }
  Errands {}.run(database, :exact, job => deliver(mailer, job), save, queue_options)
}

// If this fails, the relay hasn't taken the mail, and the queue tries again.
fn deliver(mailer: Mailer, job: jobs.Job<Errand>) -> Outcome {
  claim mail.try_send_smtp_if.calls.size <= 1
  claim if succeeds and result is :taken(_) { mail.try_send_smtp_if returned :done(_) }

  if has_already_failed(job) { return :failed }
  errand = job.value
  first = draft(errand, mailer.site_url) else return :not_due
  message = first.message(mailer.sender) else return :failed
  var progress = Progress.not_checked
  verdict = mail.try_send_smtp_if(mailer.relay, "", message, send_options, confirm: () => {
    progress = last_check(errand, first, mailer.site_url)
    progress == :handed_over
  })

  match verdict {
    :done(_) => :taken(first.letter.tellings)
    :outcome_unknown(_) if progress == :handed_over => :failed
    :retry(_) if progress == :out_of_date => fail jobs.again_in(1s)
    :retry(why) | :busy(why) | :give_up(why, _) | :outcome_unknown(why) => {
      record_failure(errand, progress)
      fail error.other("{why}")
    }
  }
}

fn has_already_failed(job: jobs.Job<Errand>) -> Bool {
  errand = job.value

  // An earlier try was cut short, and the relay may have taken it.
  if database.state().handovers.get(errand.key()) == :unconfirmed { return true }

  // The server was down until midnight, so no try has recorded that this never went.
  job.earlier_tries == 0
    and singapore.has_ended(errand.day, Clock.now())
    and errand.topic.fails_if_never_tried()
}

// How far one try has got. Only a mail that's `handed_over` can have been taken.
type Progress = not_checked | out_of_date | handed_over

// The relay has all but the end of the mail by now, and a slow one may have taken minutes over it.
fn last_check(errand: Errand, sending: Draft, site_url: Href) -> Progress {
  if draft(errand, site_url) != sending { return :out_of_date }
  is_handed_over =
    database.change(rules.no_caller(), (db, tx) => hand_over(edit db, tx, errand, sending.reader))
  if is_handed_over { :handed_over } else { :out_of_date }
}

// This is saved before the relay can take the mail, so that not even a crash leads to a second one.
fn hand_over(edit db: State, tx: Tx, errand: Errand, reader: Member) -> Bool {
  claim if result {
    (old db).handovers.row(errand.key()) is none
      and db.handovers.row(errand.key()) == :unconfirmed
      and errand.day == singapore.date(tx.now)
      and not reader.disabled
      and not reader.invited
  }

  if tx.members.get(reader.id) != reader or not is_wanted(db, errand, reader, tx.now) {
    return false
  }

  db.handovers.insert(errand.key(), :unconfirmed)
  true
}

// For a mail that the relay is known not to have taken, and so may be handed over again.
fn record_failure(errand: Errand, progress: Progress) {
  database.change(rules.no_caller(), (db, _) => {
    if progress == :handed_over and db.handovers.get(errand.key()) == :unconfirmed {
      db.handovers.remove(errand.key())
    }

    db.latest_mail_failed.put(errand.reader_id, true)
  })
}

// ## Saving the outcome

fn save(edit db: State, edit _tx: Tx, errand: Errand, outcome: Outcome) {
  claim if outcome is not :taken(_) or errand.topic is :chase(_) {
    identical(db.told, (old db).told)
  }

  if outcome is :not_due { return }
  db.latest_mail_failed.put(errand.reader_id, outcome is :failed)
  :taken(tellings) = outcome else return
  if db.handovers.get(errand.key()) != :unconfirmed { panic("what was taken was handed over") }
  db.handovers.put(errand.key(), :taken)
  if errand.topic.is_remembered() { tell(edit db.told, errand, tellings) }
}

type ToldRows = store.Table<(Text, Text, Text), Private<Told>>

fn tell(edit told: ToldRows, errand: Errand, tellings: [Telling]) {
  claim has_only_told(old told, told, errand)

  for telling in tellings {
    invariant has_only_told(old told, told, errand)

    row = Private(errand.reader_id, Told { fact: telling.fact, on: errand.day })
    told.put((errand.reader_id, telling.id, telling.heading.name), row)
  }
}

spec fn has_only_told(before: ToldRows, after: ToldRows, errand: Errand) -> Bool {
  every key: (Text, Text, Text) {
    after.row(key) == before.row(key)
      or (key.0 == errand.reader_id
        and after.row(key)?.owner == errand.reader_id
        and access.saved_in(after.row(key))?.on == errand.day)
  }
}
