// The dialog in which a partner hands in a count.
import locale
import time { Date }
import widgets/toasts
import ../../share/birthday { latest_birthday }
import ../../src/counts
import ../../src/milestones { Milestone }
import ../../src/portfolio { ShownGroup }
import ./forms { Field, FormButtons, FormDialog }
import ./wording { dollars, percent }

pub view CountDialog(group: ShownGroup, milestone: Milestone, on.close) {
  var today = locale.local_date(Clock.now())
  var typed_alive = ""
  var typed_date: Text? = none
  live suggested = suggested_date(group, milestone, @today)

  // Until a day is chosen, the limit is that of the first day that could be.
  live counted_on = Date.parse(@typed_date else @suggested) else milestone.date

  <FormDialog
    title="Group {group.number} at its {milestone.birthday.ordinal} birthday"
    on.close={on.close()}
  >
    // allow(unchecked-edit): This adds a count, and only suggests today's date.
    <form
      on.submit={
        _ = await Server.counts.hand_in(group.id, form)
        toasts.show("Your count is with the program officer.", kind: :success)
        on.close()
      }
    >
      <p class="muted">
        "Count only the trees that were planted on {locale.date(group.planting.planted_on)}. Replacements are counted in their own group."
      </p>
      <SkipWarning group={group} milestone={milestone}/>
      <input type="hidden" name="birthday" value={milestone.birthday.name}/>
      <div class="side-by-side">
        <Field
          label="Trees alive"
          hint={alive_hint(group, milestone, @counted_on, @typed_alive)}
          name="alive"
          inputmode="numeric"
          autocomplete="off"
          required
          autofocus
          on.input={@typed_alive = value}
        />
        <Field
          label="Counted on"
          hint={date_hint(group, milestone)}
          name="counted_on"
          type="date"
          value={@suggested}
          required
          on.input={@typed_date = value}
        />
      </div>
      <label>
        "Note"
        <textarea name="note" placeholder="How you counted, and what caused any losses"></textarea>
      </label>
      <Field
        label="Photo"
        hint="Optional: the plot or your tally sheet, up to 10 MB."
        name="photo"
        type="file"
        accept="image/jpeg,image/png,image/webp"
      />
      <FormButtons submit="Hand in" on.cancel={on.close()}/>
    </form>
  </FormDialog>
}

// Names the earlier birthdays that accepting this one's count would skip.
pub view SkipWarning(group: ShownGroup, milestone: Milestone) {
  for earlier in group.milestones if earlier.date < milestone.date and earlier.stage.takes_count() {
    <p class="alert warning">
      "The {earlier.birthday.ordinal} birthday has no accepted count. Once this one is accepted, it can't be paid."
    </p>
  }
}

fn alive_hint(group: ShownGroup, milestone: Milestone, day: Date, typed: Str) -> Text {
  unreplaced = group.planting.unreplaced_on(day, group.replacements)
    else return "By that day this group had more replacements than trees."
  most = min(group.totals.standing, unreplaced)
  if typed.trim().to_int() is some(alive) and 0 <= alive <= most {
    return "{percent(alive, group.planting.trees)} alive would earn {dollars(milestone.rate * alive)}."
  }

  "At most {most.with_commas()}."
}

fn date_hint(group: ShownGroup, milestone: Milestone) -> Text {
  from = locale.date(milestone.date)
  next = group.milestones.first_where(it => it.date > milestone.date) else return "From {from}."
  "From {from}, and before {locale.date(next.date)}."
}

// Today is only suggested if a count that's made today is for this birthday.
fn suggested_date(group: ShownGroup, milestone: Milestone, today: Date?) -> Text {
  day = today else return ""
  if latest_birthday(group.planting.planted_on, day) == milestone.birthday { "{day}" } else { "" }
}
