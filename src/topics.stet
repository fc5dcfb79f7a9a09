// The two kinds of mail that mailing.stet sends, and all the ways in which they differ.
import server/members { Members }
import ./access { Caller }
import ./account
import ./letters { Letter }
import ./state { State }

// A chase has its recommendation's id.
pub type Topic = morning | chase(id: Text)

// It's saved as this text, in errands and in the keys of `State.handovers`.
pub Topic is Shown {
  fn text(self) -> Text {
    match self {
      :morning => state.morning_topic
      :chase(id) => id
    }
  }
}

pub Topic is FromText {
  fn read(text: Str) -> Topic? {
    if text == state.morning_topic { :morning } else { :chase(text) }
  }
}

// Returns none if there's nothing to say now.
pub fn Topic.letter(self, db: State, accounts: Members, reader: Caller, site_url: Href) -> Letter? {
  match self {
    :morning => letters.morning(db, account.active(accounts), reader, site_url)
    :chase(id) => letters.chase(db, reader, id, site_url)
  }
}

pub fn Topic.is_switched_off(self, db: State, reader_id: Str) -> Bool {
  self is :morning and not account.gets_morning_mail(db, reader_id)
}

// A chase was due when it was queued, but only a try finds out whether a morning mail is.
pub fn Topic.fails_if_never_tried(self) -> Bool { self is :chase(_) }

// Whether its reader counts as told of what's in it, so that later mails go by that.
pub fn Topic.is_remembered(self) -> Bool { self is :morning }
