// Warns an officer of a planting that was recorded or corrected long after its date.
import ../../share/stage { grace_days }
import ../../src/review/background { Recording }
import ./wording { planting_text }

pub view LateRecording(recording: Recording) {
  if recording.days_to_record > grace_days {
    <p class="alert warning">
      "This planting was recorded {recording.days_to_record.with_commas()} days after its date. Check that the trees are as old as it says."
    </p>
  }
  if recording.days_to_correct > grace_days {
    <p class="alert warning">
      "This planting was corrected {recording.days_to_correct.with_commas()} days after its date. It was first recorded as {planting_text(recording.first_recorded)}. Check that the trees are as old as it says."
    </p>
  }
}
