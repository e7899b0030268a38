// A group is the trees that were planted together, which share their birthdays. This file has the
// life of its counts, and knows nothing of the store or of who is asking.
part approving
part earnings
part gaps
part raising

import calls
import time { Date }
import server/backend_uploads { SavedFile }
import ../share/approval { Approval }
import ../share/birthday { Birthday, latest_birthday }
import ../share/details { Alive, Count, Planting }
import ../share/money { Rate, Rates, Usd }
import ../share/raise_offer { RaiseOffer }
import ../share/words { Reason }

// Who did something, by their user id, and when.
pub data Stamp { by: Text, at: Moment }

// A count as it was handed in. It's never edited, so its id stands for all of it.
pub data Report { id: Text, count: Count, handed_in: Stamp, photo: SavedFile? = none }

pub data Accepted { report: Report, stamp: Stamp }

pub type Dismissal = returned(Reason) | withdrawn

// `acceptance` is there if the count was accepted, and then taken back.
pub data Dismissed { report: Report, how: Dismissal, stamp: Stamp, acceptance: Stamp? = none }

// `was` is the planting as it had been until then.
pub data Correction { was: Planting, stamp: Stamp }

// A planting being approved, returned or sent again. `version` is how many corrections it had had.
pub data ApprovalStep { to: Approval, version: Int, stamp: Stamp }

pub data Raise { was: Rates, now: Rates, stamp: Stamp }

pub data Group {
  plot_id: Text,
  number: Int,      // People know it by this, as in "Group 2".
  replaces: Text?,  // the id of the group whose gaps it fills
  planting: Planting,
  rates: Rates,  // as raised
  recorded: Stamp,
  corrections: List<Correction> = [],
  accepted: List<Accepted> = [],
  waiting: Report? = none,
  dismissed: List<Dismissed> = [],
  approval: Approval = :approved,  // The default is for groups that an earlier release saved.
  approval_steps: List<ApprovalStep> = [],
  raises: List<Raise> = [],
}
  where only_dwindles(planting.trees, accepted)
    and (approval is :approved or (waiting is none and accepted.is_empty()))

// A group as it was when it was removed, which only its plot's history shows.
pub data RemovedGroup { group: Group, stamp: Stamp }

// Each accepted count is for a later birthday than all those before it, and has no more trees.
fn only_dwindles(planted: Int, accepted: [Accepted]) -> Bool {
  claim result == every later in 0..accepted.size {
    accepted[later].report.count.alive <= planted and every earlier in 0..later {
      accepted[later].report.count.alive <= accepted[earlier].report.count.alive
        and accepted[later].report.count.birthday.years
          > accepted[earlier].report.count.birthday.years
    }
  }

  for position, later in accepted {
    count = later.report.count
    if count.alive > planted { return false }
    if not accepted[..position].all(earlier => may_follow(count, earlier.report.count)) {
      return false
    }
  }

  true
}

fn may_follow(later: Count, earlier: Count) -> Bool {
  later.birthday.years > earlier.birthday.years and later.alive <= earlier.alive
}

// The trees in the latest accepted count, or all that were planted if there hasn't been one.
pub fn Group.standing(self) -> Alive {
  claim result <= @planting.trees and every it in @accepted { result <= it.report.count.alive }
  claim result == @planting.trees or any it in @accepted { result == it.report.count.alive }

  @accepted.last()?.report.count.alive else @planting.trees
}

// The age in years at the latest accepted count, or 0 if there hasn't been one.
pub fn Group.counted_years(self) -> Int { @accepted.last()?.report.count.birthday.years else 0 }

// The planting as it was after this many corrections.
pub fn Group.planting_at(self, version: Int) -> Planting {
  @corrections.get(version)?.was else @planting
}

pub fn Group.first_recorded(self) -> Planting { @planting_at(0) }

pub fn Group.has_counts(self) -> Bool { @waiting is not none or not @accepted.is_empty() }

// Whether an officer has ever returned the planting, or one of its counts.
pub fn Group.has_returns(self) -> Bool {
  @dismissed.any(it => it.how is :returned(_)) or @approval_steps.any(it => it.to is :returned(_))
}

// Every count that has been handed in, whatever became of it.
pub fn Group.reports(self) -> List<Report> {
  var all = @accepted.map(it => it.report) + @dismissed.map(it => it.report)
  if @waiting is some(report) { all.push(report) }
  all
}

pub fn Group.has_report(self, id: Str) -> Bool {
  @waiting?.id == id
    or @accepted.any(it => it.report.id == id)
    or @dismissed.any(it => it.report.id == id)
}

pub fn Group.accepted_at(self, birthday: Birthday) -> Accepted? {
  @accepted.first_where(accepted => accepted.report.count.birthday == birthday)
}

// A birthday's last dismissed count, if that was returned. If a correction to the planting has made
// nonsense of it, it's left to the history.
pub fn Group.returned_at(self, birthday: Birthday) -> Dismissed? {
  last = try @dismissed.last_where(it => it.report.count.birthday == birthday)
  count = last.report.count
  fits = count.alive <= @planting.trees
    and latest_birthday(@planting.planted_on, count.counted_on) == birthday
  if fits and last.how is :returned(_) { last } else { none }
}

// Whether a count may come next. It has no more trees than were planted or are in any accepted
// count, it leaves room for the replacements, it's for a later birthday than those counts, and it
// was made at that age.
pub spec fn Group.allows(self, count: Count, replacements: [Planting]) -> Bool {
  count.alive <= @planting.trees
    and @fits_beside(count, replacements)
    and latest_birthday(@planting.planted_on, count.counted_on) == count.birthday
    and every earlier in @accepted {
      count.alive <= earlier.report.count.alive
        and count.birthday.years > earlier.report.count.birthday.years
    }
}

pub fn Group.hand_in(edit self, report: Report, replacements: [Planting]) {
  claim succeeds
    == (old @approval is :approved
      and old @waiting is none
      and (old self).allows(report.count, replacements))
  claim identical(self, Group { ..old self, waiting: @waiting })
  claim @commits_no_more_than(old self)
  claim identical(@waiting, if succeeds { some(report) } else { old @waiting })
  claim every birthday: Birthday { @earned_at(birthday) == (old self).earned_at(birthday) }

  if not @is_approved() {
    fail calls.invalid("This planting has to be approved before it takes a count.")
  }

  if @waiting is not none {
    fail calls.invalid("This group already has a count waiting for review.")
  }

  @check_count(report.count, replacements)
  if @has_report(report.id) { panic("each count is given a new id") }
  @waiting = report
}

fn Group.check_count(self, count: Count, replacements: [Planting]) {
  claim succeeds == @allows(count, replacements)

  if count.birthday.years <= @counted_years() {
    fail calls.invalid("A count has already been accepted for that birthday or a later one.")
  }

  if latest_birthday(@planting.planted_on, count.counted_on) != count.birthday {
    fail calls.invalid(@wrong_date_message(count), field: "counted_on")
  }

  unreplaced = @planting.unreplaced_on(count.counted_on, replacements) else fail calls.invalid(
    "By that day this group had more replacements than trees, so no count fits. They have to be corrected first."
  )

  if count.alive > min(unreplaced, @standing()) {
    fail calls.invalid(@too_many_message(unreplaced), field: "alive")
  }
}

fn Group.wrong_date_message(self, count: Count) -> Text {
  (birthday, planted_on) = (count.birthday, @planting.planted_on)
  if latest_birthday(planted_on, count.counted_on) is some(reached)
      and reached.years > birthday.years {
    return "A count made on that day is for the {reached.ordinal} birthday. Hand it in there."
  }

  "The {birthday.ordinal} birthday is on {birthday.date(planted_on)}. Count the trees on or after that day."
}

// This names the lower of the two limits, so that a count of that many is taken.
fn Group.too_many_message(self, unreplaced: Alive) -> Text {
  if unreplaced < @standing() {
    filled = (@planting.trees - unreplaced).with_noun("gap", "gaps")
    return "Replacements had filled {filled} by that day, so at most {unreplaced.with_commas()} of this group's own trees can be alive."
  }

  limit = if @accepted.is_empty() { "planted" } else { "in the last accepted count" }
  "That's more than the {@standing().with_commas()} {limit}. Count replacements in their own group."
}

pub fn Group.accept(edit self, report_id: Str, replacements: [Planting], stamp: Stamp) {
  // This shows that the `where` on Group is never what stops a count.
  claim never panics
  claim @standing() <= old @standing()

  // So a budget never has to stop a count being accepted.
  claim @commits_no_more_than(old self)
  claim succeeds
    == (old @waiting is some(report)
      and report.id == report_id
      and report.handed_in.by != stamp.by
      and (old self).allows(report.count, replacements))
  claim if fails { identical(self, old self) }
  claim every birthday: Birthday {
    (old self).earned_at(birthday) == 0 or @earned_at(birthday) == (old self).earned_at(birthday)
  }

  claim if succeeds {
    old @waiting is some(report)
      and @accepted == old @accepted + [Accepted { report, stamp }]
      and identical(self, Group { ..old self, accepted: @accepted, waiting: none })
  }

  report = @waiting_report(report_id)
  if report.handed_in.by == stamp.by {
    fail calls.forbidden("You handed in this count, so another officer has to accept it.")
  }

  @check_count(report.count, replacements)
  @accepted.push(Accepted { report, stamp })
  @waiting = none
}

pub fn Group.dismiss(edit self, report_id: Str, how: Dismissal, stamp: Stamp) {
  claim succeeds == ((old @waiting)?.id == report_id)
  claim identical(self, Group { ..old self, waiting: @waiting, dismissed: @dismissed })
  claim @commits_no_more_than(old self)
  claim every birthday: Birthday { @earned_at(birthday) == (old self).earned_at(birthday) }

  @dismissed.push(Dismissed { report: @waiting_report(report_id), how, stamp })
  @waiting = none
}

// Returns the latest accepted count to the partner, and gives the birthday that it was for.
pub fn Group.take_back(edit self, report_id: Str, reason: Reason, stamp: Stamp) -> Birthday {
  spec counted = (old @accepted).last()?.report
  claim succeeds == (counted?.id == report_id and old @waiting is none)
  claim if succeeds { counted?.count.birthday == result and @waiting is none }
  claim identical(self, Group { ..old self, accepted: @accepted, dismissed: @dismissed })
  claim if succeeds {
    every other: Birthday {
      other == result or @earned_at(other) == (old self).earned_at(other)
    }
  }

  if @accepted.last()?.report.id != report_id {
    fail calls.invalid("Only a group's latest accepted count can be taken back.")
  }

  if @waiting is not none {
    fail calls.invalid("A later count is waiting. Return that one first.")
  }

  latest = @accepted.pop() else panic("its id has just been read")
  @dismissed.push(Dismissed {
    report: latest.report,
    how: :returned(reason),
    stamp,
    acceptance: latest.stamp,
  })

  latest.report.count.birthday
}

// A screen may be out of date, so this says what has become of a count that's no longer waiting.
fn Group.waiting_report(self, id: Str) -> Report {
  if @waiting is some(report) and report.id == id { return report }
  if @accepted.any(accepted => accepted.report.id == id) {
    fail calls.invalid("That count has already been accepted.")
  }

  match @dismissed.first_where(dismissed => dismissed.report.id == id)?.how {
    some(:returned(_)) => fail calls.invalid("That count has already been returned.")
    some(:withdrawn) => fail calls.invalid("That count has been withdrawn.")
    none => fail calls.not_found("There's no such count.")
  }
}
