// The photo that came with a count, which opens large enough to read a tally sheet.
import extra/zoomable { Zoomable }
import widgets/dialog
import ../../src/milestones { ShownCount }
import ../../src/portfolio { ShownGroup }

pub view CountPhoto(group: ShownGroup, report: ShownCount) {
  live subject = "Group {group.number} at its {report.count.birthday.ordinal} birthday"
  var is_open = false

  if report.has_photo {
    <button
      class="plain thumbnail"
      aria-label="Enlarge the photo of {@subject}"
      on.click={@is_open = true}
    >
      <img src="/photos/{group.id}/{report.id}" alt="" loading="lazy"/>
    </button>
  }
  if @is_open {
    <dialog.Dialog class="photo-dialog" aria-label={@subject} on.close={@is_open = false}>
      <h2>{@subject}</h2>
      <div class="photo-frame">
        <Zoomable label="Photo" fills={true}>
          <img src="/photos/{group.id}/{report.id}" alt={@subject}/>
        </Zoomable>
      </div>
      <footer><button on.click={@is_open = false}>"Close"</button></footer>
    </dialog.Dialog>
  }
}
