// Where a recommendation stands today. It follows from what's saved and from the date.
pub table Status | label: Str {
  open           | "Open for rating"
  closed         | "Awaiting the chair"  // It was rated, and its check date came before it was locked.
  locked         | "Locked"
  due            | "Result due"
  judged         | "Judged"
  withdrawn      | "Withdrawn"
  lapsed         | "Lapsed"
}
