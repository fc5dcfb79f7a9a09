// Who may see and do what. Queries and mutations get their rows from these functions, and don't
// test the user themselves.
import server/backend { User }
import server/private_rows { Private }
import ./state { Recommendation }

pub fn read(user: User, row: Private<Recommendation>) -> read Recommendation? {
  from row

  row.read(private_rows.read_as(user.id))
}
