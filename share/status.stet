// Where a recommendation stands today. It follows from what's saved and from the date. If ratings
// close before the lock, it's `closed` if somebody rated its current wording, and else `lapsed`.
pub table Status | label: Str           | is_in_progress: Bool {
  open           | "Open for rating"    | true
  closed         | "Awaiting the chair" | true
  locked         | "Locked"             | true
  due            | "Result due"         | true
  judged         | "Judged"             | false
  withdrawn      | "Withdrawn"          | false
  lapsed         | "Lapsed"             | false
}
