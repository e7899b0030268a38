// The figures and badges that several screens show.
import ../../share/funds { Funds }
import ../../share/stage { Stage }
import ../../share/totals { Totals }
import ./wording { budget_text, dollars, left_text }

pub view StageBadge(stage: Stage) { <span class="badge {stage.tone}">{stage.label}</span> }

pub view KeyFigures(totals: Totals) {
  <dl class="stats">
    <Figure label="Trees standing" value={totals.standing.with_commas()}>
      "of {totals.planted.with_commas()} planted"
      if totals.uncounted > 0 { ", with {totals.uncounted.with_commas()} not yet counted" }
    </Figure>
    <Figure label="Earned" value={dollars(totals.earned)}>"{dollars(totals.paid)} paid"</Figure>
    <Figure label="Owed" value={dollars(totals.owed())}>"earned and not yet paid"</Figure>
    <Figure label="Could still earn" value={dollars(totals.attainable)}>
      "if no more trees die"
    </Figure>
  </dl>
}

pub view BudgetFigures(funds: Funds) {
  <dl class="stats funds">
    <Figure label="Budget" value={budget_text(funds.budget)}>"one total for all time"</Figure>
    <Figure label="Committed" value={dollars(funds.committed)}>
      "the most that approved trees could cost"
    </Figure>
    <Figure label="Left" value={left_text(funds.left())}>"for new planting"</Figure>
  </dl>
}

pub view Figure(label: Str, value: Str, children: view()) {
  <div><dt>{label}</dt><dd>{value}</dd><dd>children()</dd></div>
}
