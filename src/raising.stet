// Passing a partner's higher rates on to trees that are already growing.
part of group

// Whether a birthday is still to come. A partner whose day begins before UTC's may have counted
// tomorrow's already, and what a count earns never changes.
pub fn Group.has_ahead(self, birthday: Birthday, today: Date) -> Bool {
  claim result
    == (birthday.date(@planting.planted_on) > today
      and (every it in @accepted { it.report.count.birthday.years < birthday.years })
      and (if @waiting is some(report) { report.count.birthday.years < birthday.years }))

  birthday.date(@planting.planted_on) > today
    and birthday.years > @counted_years()
    and birthday.years > (@waiting?.count.birthday.years else 0)
}

fn Group.raised_rate(self, birthday: Birthday, agreed: Rates, today: Date) -> Rate {
  (own, partners) = (@rates.at(birthday), agreed.at(birthday))
  if partners > own and @has_ahead(birthday, today) { partners } else { own }
}

// What a raise would do, if there's one to make. `agreed` is the partner's current rates.
pub fn Group.raise_offer(self, agreed: Rates, today: Date) -> RaiseOffer? {
  claim (result is not none)
    == (@approval is :approved
      and any it: Birthday { @has_ahead(it, today) and agreed.at(it) > @rates.at(it) })
  claim if result is some(offer) {
    offer.was == @rates and every it: Birthday {
      offer.now.at(it)
        == if @has_ahead(it, today) { max(agreed.at(it), @rates.at(it)) } else { @rates.at(it) }
    }
  }

  if not @is_approved() { return none }
  raised = Rates {
    first: @raised_rate(:first, agreed, today),
    second: @raised_rate(:second, agreed, today),
    third: @raised_rate(:third, agreed, today),
  }

  if raised == @rates { return none }
  RaiseOffer {
    revision: @revision(),
    was: @rates,
    now: raised,
    rise: Birthday.all.sum(it => (raised.at(it) - @rates.at(it)) * @standing()),
  }
}

// `seen` is the offer that the officer had open.
pub fn Group.raise(edit self, agreed: Rates, seen: Seen<RaiseOffer>, stamp: Stamp) {
  claim succeeds == ((old self).raise_offer(agreed, time.date(stamp.at)) == seen.value)
  claim if fails { identical(self, old self) } else { @rates == seen.value.now }
  claim identical(self, Group { ..old self, rates: @rates, raises: @raises })

  // Nothing is paid at a rate that it wasn't counted at.
  claim every birthday: Birthday { @earned_at(birthday) == (old self).earned_at(birthday) }

  if not @is_approved() {
    fail calls.invalid("This planting has to be approved before its rates are raised.")
  }

  offer = @raise_offer(agreed, time.date(stamp.at)) else fail calls.invalid(
    "There's nothing to raise. No birthday that's still to come has a lower rate than the partner's."
  )

  seen.check_unchanged(offer, message: "This raise has changed since you saw it. Check it again.")
  @raises.push(Raise { was: @rates, now: offer.now, stamp })
  @rates = offer.now
}
