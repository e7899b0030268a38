// Lays out survival curves, by the trees' age or by the calendar.
import locale
import time { Date }
import ../../share/birthday { Birthday }
import ../../share/survival { Curve }
import ../../src/portfolio { ShownGroup }
import ./line_chart { Chart, Dot, Line, Tick, position }
import ./wording { percent }

pub fn by_age(curves: [Curve]) -> Chart {
  birthdays = Birthday.all.map(it => Tick {
    at: age_position(it),
    label: it.years.with_noun("year", "years"),
  })

  Chart {
    title: "Survival by age",
    lines: curves.map(line_by_age),
    x_ticks: [Tick { at: 0.0, label: "Planted" }] + birthdays,
    y_ticks: [0, 25, 50, 75, 100].map(share => Tick { at: F64(share), label: "{share}%" }),
  }
}

fn age_position(birthday: Birthday) -> F64 { position(birthday.years, Birthday.third.years) }

fn line_by_age(curve: Curve) -> Line {
  var dots: List<Dot> = [Dot { x: 0.0, y: 100.0, tip: "100% at planting" }]
  for point in curve.points {
    (alive, planted) = (point.alive, point.planted)
    dots.push(Dot {
      x: age_position(point.birthday),
      y: position(alive, planted),
      tip: "{percent(alive, planted)} at the {point.birthday.ordinal} birthday ({alive.with_commas()} of {planted.with_commas()})",
    })
  }

  Line { label: curve.label, is_dashed: curve.is_replacement, dots }
}

// The axes of a chart by date. They cover whole years, and end at a round number of trees.
data Scale { first_year: Int, end_year: Int, most_trees: Int }

pub fn by_date(groups: [ShownGroup]) -> Chart {
  require not groups.is_empty()

  known = groups.flat_map(dated_counts)
  step = round_up((known.map(it => it.1).max() else never).ceil_div(4))
  years = known.map(it => Int(it.0.year))
  scale = Scale {
    first_year: years.min() else never,
    end_year: (years.max() else never) + 1,
    most_trees: 4 * step,
  }

  Chart {
    title: "Trees alive by date",
    lines: groups.map(group => scale.line(group)),
    x_ticks: scale.year_ticks(),
    y_ticks: List.filled_by(5, i => Tick { at: position(i, 4), label: (i * step).with_commas() }),
  }
}

// A group's planting, and then its accepted counts.
fn dated_counts(group: ShownGroup) -> List<(Date, Int)> {
  var counts: List<(Date, Int)> = [(group.planting.planted_on, group.planting.trees)]
  for milestone in group.milestones {
    if milestone.stage.is_accepted and milestone.report?.count is some(count) {
      counts.push((count.counted_on, count.alive))
    }
  }

  counts
}

fn Scale.line(self, group: ShownGroup) -> Line {
  dots = dated_counts(group).map(((day, trees)) => Dot {
    x: @position_of(day),
    y: position(trees, @most_trees),
    tip: "{trees.with_commas()} on {locale.date(day)}",
  })

  Line { label: group.curve.label, is_dashed: group.curve.is_replacement, dots }
}

fn Scale.position_of(self, day: Date) -> F64 {
  position(366 * (day.year - @first_year) + day.day_of_year() - 1, 366 * (@end_year - @first_year))
}

fn Scale.year_ticks(self) -> List<Tick> {
  span = @end_year - @first_year
  step = span.ceil_div(6)
  List.filled_by(span / step + 1, i => Tick {
    at: position(i * step, span),
    label: "{@first_year + i * step}",
  })
}

// Rounds up to a number whose digits are all zeros but the first.
fn round_up(number: Int) -> Int {
  var unit = 1
  while unit * 10 <= number { unit *= 10 }
  number.ceil_div(unit) * unit
}

expect [1, 9, 10, 11, 250, 901].map(round_up) == [1, 9, 10, 20, 300, 1_000]
