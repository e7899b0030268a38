// Tells an officer what has been returned before, on the card of a planting or a count.
import locale
import ../../src/history { Event }
import ../../src/review/background { ReplacedGroup }
import ./plot_history { deed_text, remark }

pub view EarlierReturns(returns: [Event]) {
  if not returns.is_empty() {
    <ol class="alert warning returns" aria-label="Earlier returns">
      for i, entry in returns key i {
        <li>
          <p>"On {locale.moment_date(entry.at)}, {entry.by} {deed_text(entry.deed)}"</p>
          if remark(entry.deed) is some(reason) { <p class="quoted">{reason}</p> }
        </li>
      }
    </ol>
  }
}

pub view ReplacedReturn(older: ReplacedGroup) {
  if older.approval is :returned(reason) {
    <div class="alert warning replaced">
      <p>"Group {older.number}, which these trees replace, is now returned."</p>
      <p class="quoted">{reason}</p>
    </div>
  }
}
