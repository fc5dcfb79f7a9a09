// Who may see and do what. Queries and mutations get their rows from these functions, and don't
// test the user themselves.
import server/backend { User }
import server/private_rows { Private }
import ../share/roles { Role }
import ./state { Recommendation }

pub type Duty = write | see_everyone | rate | preside | manage_people

// A higher role doesn't include a lower one, since the chair doesn't write.
pub table may(role: Role, duty: Duty) -> Bool {
  :adviser or :committee | :write                     => true
  :committee or :chair   | :see_everyone or :rate     => true
  :chair                 | :preside or :manage_people => true
  _                      | _                          => false
}

pub fn read(user: User, row: Private<Recommendation>) -> read Recommendation? {
  from row

  row.read(private_rows.read_as(user.id))
}
