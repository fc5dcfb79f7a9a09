// Signing in, and a user's own account. Nobody joins by themselves: people.stet invites them.
import server/backend { Password, Session, Tx, User }
import server/members { Member, Members }
import ../share/roles { Role }
import ./access
import ./state { database, State }

pub type UserName = state.UserName

pub fn name_of(db: State, user_id: Str) -> UserName {
  db.names.get(user_id) else panic("every account has a name")
}

// The names are read after the accounts, so one can only be missing if its invitation was cancelled
// in between.
pub fn everyone() -> List<(Member, UserName)> {
  listed = database.members().list().items
  db = database.state()
  listed
    .filter(it => not it.invited or db.names.has(it.id))
    .map(it => (copy it, name_of(db, it.id)))
}

// Those who have accepted their invitation, and haven't been disabled.
pub fn active(accounts: Members) -> List<Member> { accounts.list().items.filter(is_active) }

pub fn is_active(member: Member) -> Bool { not member.disabled and not member.invited }

pub fn gets_morning_mail(db: State, user_id: Str) -> Bool {
  db.morning_mail_is_on.get(user_id) else true
}

pub data Profile {
  id: Text,
  name: Text,
  role: Role,
  may_write: Bool,
  sees_everyone: Bool,
  manages_people: Bool,
  gets_morning_mail: Bool,
}

export query me(user: User, db: State) -> Profile {
  role = roles.with_rank(user.role)
  Profile {
    id: user.id,
    name: name_of(db, user.id),
    role,
    may_write: access.may(role, :write),
    sees_everyone: access.may(role, :see_everyone),
    manages_people: access.may(role, :manage_people),
    gets_morning_mail: gets_morning_mail(db, user.id),
  }
}

export mutation set_morning_mail(edit db: State, edit tx: Tx, is_on: Bool) {
  claim gets_morning_mail(db, tx.user_id) == is_on

  db.morning_mail_is_on.put(tx.user_id, is_on)
}

export mutation sign_in(edit session: Session, email: Text, password: Password) by anyone {
  safe to repeat

  backend.sign_in(edit session, email, password, database)
}

export mutation change_password(
  edit session: Session,
  user: User,
  old_password: Password,
  new_password: Password,
) {
  backend.change_password(edit session, user, old_password, new_password, database, (_, _) => {})
}
