// Where a recommendation stands today. It follows from what's saved and from the date.
pub table Status | label: Str {
  open           | "Open for rating"
  withdrawn      | "Withdrawn"
  lapsed         | "Lapsed"
}
