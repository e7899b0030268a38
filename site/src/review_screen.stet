// The plantings and counts that are waiting for an officer.
import icons { Icon }
import ../../src/review
import ./count_card { CountCard }
import ./layout { Shell }
import ./planting_card { PlantingCard }

view ReviewScreen() at "/review" in Shell {
  live plantings = await Server.review.planting_queue()
  live queue = await Server.review.queue()

  <title>"Review"</title>
  <header>
    <hgroup>
      <h1>"Review"</h1><p>"Plantings to approve and then counts to accept, the oldest first."</p>
    </hgroup>
  </header>
  if @plantings.is_empty() and @queue.is_empty() {
    <div class="empty">
      <Icon name={icons.clipboard_check}/><p>"No plantings or counts are waiting."</p>
    </div>
  }
  for waiting in @plantings { <PlantingCard waiting={waiting}/> }
  for waiting in @queue key waiting.report.id { <CountCard waiting={waiting}/> }
}
