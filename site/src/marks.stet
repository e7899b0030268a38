// The badges that mark a plot, a group or a person. `tone` is the class that colors one.
pub table Mark      | label: Str          | tone: Literal {
  awaiting_approval | "Awaiting approval" | "hue-1"
  planting_returned | "Planting returned" | "danger"
  invited           | "invited"           | "warning"
  disabled          | "disabled"          | "danger"
}

pub view MarkBadge(mark: Mark) { <span class="badge {mark.tone}">{mark.label}</span> }

// What a row's marks say, for a table's search.
pub fn labels_of(marks: [Mark]) -> Text { marks.map(mark => mark.label).join(" ") }
