// A birthday whose year has passed with no count is no longer promised.
import test_tabs { css }
import server/scenarios { wait }
import ../share/money { Usd }
import ./cast { Cast }
import ./counts
import ./main { play }
import ./overview
import ./review

with scenarios, test_tabs

// What Ridge's birthdays show, the birthdays in Next counts, and what's earned, could still be
// earned and is out of reach.
data Outlook { badges: List<Text>, next: List<Int>, amounts: (Usd, Usd, Usd) }

fn outlook(cast: Cast) -> Outlook {
  tab = cast.ann.open_tab("/plots/{cast.ridge}")
  badges = tab.texts(css(".birthday .badge"))
  tab.close()
  summary = cast.ann.send(Server.overview.summary(none))
  Outlook {
    badges,
    next: summary.next_counts.map(it => it.milestone.birthday.years),
    amounts: (summary.totals.earned, summary.totals.attainable, summary.totals.lost),
  }
}

test "a missed birthday is out of reach, until a count that was made in its year comes in" {
  play(() => {
    cast = Cast()
    group_id = cast.plant(500, "2024-11-01")
    missed = outlook(cast)
    expect missed == Outlook {
      badges: ["Missed", "Count overdue", "Still growing"],
      next: [2],
      amounts: (0, 1_000, 250),
    }

    id = cast.hand_in(group_id, :first, 400, "2025-11-15")
    expect outlook(cast).amounts == (0, 1_250, 0)
    cast.ann.send(Server.counts.withdraw(group_id, id))
    expect outlook(cast) == missed

    again = cast.hand_in(group_id, :first, 400, "2025-11-15")
    cast.olga.send(Server.review.send_back(group_id, again, "Send the tally sheet."))
    expect outlook(cast) == Outlook {
      badges: ["Returned", "Count overdue", "Still growing"],
      next: [1, 2],
      amounts: (0, 1_250, 0),
    }

    cast.count(group_id, :first, 400, "2025-11-15")
    expect outlook(cast).amounts == (200, 800, 250)
  })
}

test "a birthday is missed from the day of the next one, and the 3rd never is" {
  play(() => {
    cast = Cast()
    _ = cast.plant(500, "2024-03-02")
    expect outlook(cast) == Outlook {
      badges: ["Missed", "Count overdue", "Still growing"],
      next: [2],
      amounts: (0, 1_000, 250),
    }

    wait(15h)
    expect outlook(cast)
      == Outlook { badges: ["Missed", "Missed", "Count due"], next: [3], amounts: (0, 625, 625) }
    _ = cast.plant(100, "2010-01-01")
    expect outlook(cast).badges[3..] == ["Missed", "Missed", "Count overdue"]
  })
}

test "a missed birthday's count can still be handed in from its group" {
  play(() => {
    cast = Cast()
    _ = cast.plant(500, "2024-11-01")
    expect cast.ann.open_tab("/").texts(css(".grant-parts dd"))[2..] == ["$1,000.00", "$250.00"]
    expect cast.ann.open_tab("/plots").texts(css("tbody td"))[4..] == ["$1,000.00", "Count overdue"]

    tab = cast.ann.open_tab("/plots/{cast.ridge}")
    expect tab.texts(css(".worth"))[0] == "Only a count that was made in its year can still earn."
    tab.click("Hand in Group 1's 1st count")
    tab.type("Trees alive", "400")
    tab.type("Counted on", "2025-11-15")
    tab.click("Hand in")
    expect tab.is_visible("$200.00 if it's accepted")
  })
}

test "trees that were planted on February 29 miss and reach their birthdays on February 28" {
  play(() => {
    cast = Cast()
    id = cast.plant(1_000, "2024-02-29")
    expect cast.ann.open_tab("/plots/{cast.ridge}").texts(css(".birthday .titled small"))
      == ["Feb 28, 2025", "Feb 28, 2026", "Feb 28, 2027"]
    expect outlook(cast).badges == ["Missed", "Missed", "Count due"]
    expect cast.hand_in(id, :third, 600, "2027-02-27") fails e
      and e.message.contains("The 3rd birthday is on 2027-02-28.")
    cast.count(id, :third, 600, "2027-02-28")
    expect outlook(cast)
      == Outlook { badges: ["Skipped", "Skipped", "Earned"], next: [], amounts: (750, 0, 1_750) }
  })
}
