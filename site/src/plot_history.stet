// The list of who did what on a plot.
import locale
import ../../share/details { Count }
import ../../src/history { Deed, Event }
import ./wording { dollars, planting_text, rates_text }

const shown_at_first = 8

pub view PlotHistory(events: [Event]) {
  var shows_all = false

  <section>
    <h2>"History"</h2>
    <ol class="list history">
      for i, entry in events if @shows_all or i < shown_at_first key i {
        <li>
          <div>
            <p>"{entry.by} {deed_text(entry.deed)}"</p>
            if remark(entry.deed) is some(text) { <p class="quoted muted">{text}</p> }
          </div>
          <small class="muted">"Group {entry.group_number} · {locale.moment_date(entry.at)}"</small>
        </li>
      }
    </ol>
    if events.size > shown_at_first and not @shows_all {
      <button class="ghost" on.click={@shows_all = true}>"Show all {events.size}"</button>
    }
  </section>
}

pub fn deed_text(deed: Deed) -> Text {
  match deed {
    :recorded(planting) => "recorded {planting.trees.with_noun("tree", "trees")}."
    :corrected(was, now) =>
      "corrected the planting from {planting_text(was)} to {planting_text(now)}."
    :approved(planting) => "approved the planting of {planting.trees.with_noun("tree", "trees")}."
    :returned_planting(planting, _) =>
      "returned the planting of {planting.trees.with_noun("tree", "trees")}."
    :sent_again => "sent the planting again."
    :raised(was, now) => "raised the rates from {rates_text(was)} to {rates_text(now)}."
    :handed_in(count) => "handed in {count_text(count)}."
    :accepted(count) => "accepted {count_text(count)}."
    :returned(count, _) => "returned {count_text(count)}."
    :withdrew(count) => "withdrew {count_text(count)}."
    :paid(birthday, amount) => "paid {dollars(amount)} for the {birthday.ordinal} birthday."
    :removed => "removed the group."
  }
}

fn count_text(count: Count) -> Text {
  "a count of {count.alive.with_commas()} for the {count.birthday.ordinal} birthday"
}

pub fn remark(deed: Deed) -> Text? {
  match deed {
    :handed_in(count) if not count.note.is_blank() => count.note
    :returned(_, reason) | :returned_planting(_, reason) => reason
    else => none
  }
}
