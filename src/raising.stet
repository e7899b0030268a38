// Passing a partner's higher rates on to trees that are already growing.
part of group

// Whether a birthday is still to come. A partner whose day begins before UTC's may have counted
// tomorrow's already, and what a count earns never changes.
pub fn Group.has_ahead(self, birthday: Birthday, today: Date) -> Bool {
  claim result
    == (birthday.date(@planting.planted_on) > today
      and (every it in @accepted { it.report.count.birthday.years < birthday.years })
      and (if @waiting is some(report) { report.count.birthday.years < birthday.years }))

  birthday.date(@planting.planted_on) > today
    and birthday.years > @counted_years()
    and birthday.years > (@waiting?.count.birthday.years else 0)
}

// `agreed` is the partner's current rates.
fn Group.raised_rates(self, agreed: Rates, today: Date) -> Rates {
  claim every it: Birthday {
    result.at(it)
      == if @has_ahead(it, today) { max(agreed.at(it), @rates.at(it)) } else { @rates.at(it) }
  }

  Rates {
    first: @raised_rate(:first, agreed, today),
    second: @raised_rate(:second, agreed, today),
    third: @raised_rate(:third, agreed, today),
  }
}

fn Group.raised_rate(self, birthday: Birthday, agreed: Rates, today: Date) -> Rate {
  (own, partners) = (@rates.at(birthday), agreed.at(birthday))
  if partners > own and @has_ahead(birthday, today) { partners } else { own }
}

// What a raise would do, if there's one for this officer to make.
pub fn Group.raise_offer(self, agreed: Rates, today: Date, officer_id: Str) -> RaiseOffer? {
  if @is_work_of(officer_id) or not @is_approved() { return none }
  raised = @raised_rates(agreed, today)
  if raised == @rates { return none }
  RaiseOffer {
    revision: @revision(),
    was: @rates,
    now: raised,
    rise: Birthday.all.sum(it => (raised.at(it) - @rates.at(it)) * @standing()),
  }
}

pub fn Group.raise(edit self, agreed: Rates, stamp: Stamp) {
  claim identical(self, Group { ..old self, rates: @rates, raises: @raises })
  claim (old self).allows_rates(@rates, agreed, stamp.at)

  // Nothing is paid at a rate that it wasn't counted at.
  claim every birthday: Birthday { @earned_at(birthday) == (old self).earned_at(birthday) }

  if @is_work_of(stamp.by) {
    fail calls.forbidden(
      "You recorded or corrected this planting, so another officer has to raise its rates."
    )
  }

  if not @is_approved() {
    fail calls.invalid("This planting has to be approved before its rates are raised.")
  }

  raised = @raised_rates(agreed, time.date(stamp.at))
  if raised == @rates {
    fail calls.invalid(
      "There's nothing to raise. No birthday that's still to come has a lower rate than the partner's."
    )
  }

  @raises.push(Raise { was: @rates, now: raised, stamp })
  @rates = raised
}

// Whether each rate is as it was, or is the partner's and for a birthday that's still to come. This
// is opaque so that its dates stay out of the proofs of the store's rules.
pub spec fn Group.allows_rates(self, rates: Rates, agreed: Rates, now: Moment) -> Bool {
  opaque

  every it: Birthday {
    rates.at(it) == @rates.at(it)
      or (rates.at(it) == agreed.at(it) and @has_ahead(it, time.date(now)))
  }
}

pub fn Group.may_take(self, rates: Rates, agreed: Rates, now: Moment) -> Bool {
  claim result == @allows_rates(rates, agreed, now)

  Birthday.all.all(it => {
    rates.at(it) == @rates.at(it)
      or (rates.at(it) == agreed.at(it) and @has_ahead(it, time.date(now)))
  })
}

// A raise is offered just when it would be taken, and does just what the offer shows. Nothing calls
// this. As a claim on `raise`, its arithmetic would slow the proofs of the store's rules.
pub fn raise_does_as_offered(group: Group, agreed: Rates, stamp: Stamp) -> Bool {
  claim result

  today = time.date(stamp.at)
  offered = group.raise_offer(agreed, today, stamp.by)
  var raised = copy group
  raised.raise(agreed, stamp) catch _ { return offered is none }
  offer = offered else return false
  offer.was == group.rates
    and offer.now == raised.rates
    and offer.rise >= 0
    and offer.rise
      == Birthday.all.sum(it => raised.attainable_at(it, today) - group.attainable_at(it, today))
}

pub proof fn offers_any_higher_rate(group: Group, agreed: Rates, today: Date, officer_id: Str) {
  claim (group.raise_offer(agreed, today, officer_id) is not none)
    == (group.approval is :approved and not group.is_work_of(officer_id) and any it: Birthday {
      group.has_ahead(it, today) and agreed.at(it) > group.rates.at(it)
    })
}
