// The rows of the table of grants, and of the spreadsheet that it downloads.
import csv
import fields
import time { Date }
import ../../share/money { Usd }
import ../../src/portfolio { Entry }
import ./wording { dollars }

pub data GrantRow {
  id: Text,
  plot_id: Text,
  title: Text,
  birthday: Text,
  partner: Text,
  counted_on: Date,
  alive: Int,
  rate: Usd,
  amount: Usd,
  status: Text,
  paid_on: Date?,
  reference: Text,
  shown: GrantWording,
}

// The cells draw these, and the search reads them. It finds a date as it's shown without our help.
pub data GrantWording { alive: Text, rate: Text, amount: Text }

pub GrantRow is fields.Fields

pub fn GrantRow.new(entry: Entry) -> GrantRow {
  milestone = entry.milestone
  count = milestone.report?.count else panic("a grant has an accepted count")
  GrantRow {
    id: entry.id,
    plot_id: entry.plot_id,
    title: entry.title,
    birthday: "{milestone.birthday.ordinal} birthday",
    partner: entry.partner_name,
    counted_on: count.counted_on,
    alive: count.alive,
    rate: milestone.rate,
    amount: milestone.amount,
    status: if milestone.transfer is none { "Owed" } else { "Paid" },
    paid_on: milestone.transfer?.paid_on,
    reference: milestone.transfer?.reference else "",
    shown: GrantWording {
      alive: count.alive.with_commas(),
      rate: dollars(milestone.rate),
      amount: dollars(milestone.amount),
    },
  }
}

pub fn spreadsheet(rows: [GrantRow]) -> Text {
  var sheet = csv.Writer.for_people(',', [
    :words, :words, :words, :general, :general, :general, :general, :general, :words,
  ])
  sheet.write_row([
    "Partner", "Trees", "Birthday", "Counted on", "Alive", "Rate (USD)", "Grant (USD)", "Paid on",
    "Reference",
  ])
  for row in rows {
    paid_on = row.paid_on.map(day => "{day}") else ""
    sheet.write_row([
      row.partner,
      row.title,
      row.birthday,
      "{row.counted_on}",
      "{row.alive}",
      "{row.rate}",
      "{row.amount}",
      paid_on,
      row.reference,
    ])
  }

  // Without this mark, Excel misreads any letter that isn't in ASCII.
  "\u{feff}{sheet.take_text()}"
}
