// One gap takes one replacement. Here `replacements` are those that were planted in this group's
// own gaps, and not in theirs.
part of group

// Whether no tree has to be in this count and among the replacements too.
pub spec fn Group.fits_beside(self, count: Count, replacements: [Planting]) -> Bool {
  count.alive + replacements.sum(it => if it.planted_on <= count.counted_on { it.trees } else { 0 })
    <= @planting.trees
}

// Whether each replacement has a gap of its own.
pub spec fn Group.has_gaps_for(self, replacements: [Planting]) -> Bool {
  replacements.sum(it => it.trees) <= @planting.trees
    and (if @waiting is some(report) { @fits_beside(report.count, replacements) })
    and every it in @accepted { @fits_beside(it.report.count, replacements) }
}

pub fn Group.check_has_room(self, added: Planting, others: [Planting]) {
  claim if succeeds and @has_gaps_for(others) { @has_gaps_for(others + [added]) }
  claim if @has_gaps_for(others + [added]) { succeeds }

  var limits = @accepted.map(it => @room_beside(it.report.count, added.planted_on, others))
  if @waiting is some(report) {
    limits.push(@room_beside(report.count, added.planted_on, others))
  }

  limits.push(@planting.trees - others.sum(it => it.trees))
  room = limits.min() else never
  if added.trees > room {
    fail calls.invalid(
      "One gap takes one replacement. Its counts and other replacements leave Group {@number} room for {max(room, 0).with_noun("tree", "trees")} planted on that day.",
      field: "trees",
    )
  }
}

// The most trees that one count leaves room to plant on a day. It says nothing of those that died
// after it was made.
fn Group.room_beside(self, count: Count, day: Date, others: [Planting]) -> Int {
  if count.counted_on < day { return @planting.trees }
  (@planting.unreplaced_on(count.counted_on, others) else 0) - count.alive
}
