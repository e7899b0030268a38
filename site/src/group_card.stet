// One group on a plot's screen, and what its partner or an officer can do to it.
import calls
import icons { Icon }
import locale
import widgets/dialog
import widgets/menus { Menu, MenuItem }
import ../../src/plantings
import ../../src/portfolio { ShownGroup }
import ./birthday_tile { BirthdayTile }
import ./group_approval { ApprovalNotice, ReturnPlanting }
import ./group_raise { RaiseRates }
import ./planting_forms { CorrectPlantingDialog, NewPlantingDialog }

pub view GroupCard(plot_id: Text, group: ShownGroup, is_officer: Bool) {
  live planting = group.planting

  <article class="card stack group" id="group-{group.id}" aria-label="Group {group.number}">
    <div class="row">
      <hgroup>
        <h2>"Group {group.number} · {@planting.species}"</h2>
        <p>
          "{@planting.trees.with_commas()} planted on {locale.date(@planting.planted_on)}"
          if group.replaces is some(older) { ", to fill gaps in Group {older}" }
        </p>
      </hgroup>
      if not is_officer {
        <GroupButtons plot_id={plot_id} group={group}/>
      } else {
        <div class="row end">
          <RaiseRates group={group}/>
          if group.approval is :approved and not group.has_counts {
            <ReturnPlanting group={group}/>
          }
        </div>
      }
    </div>
    if group.approval is :approved {
      <ol class="birthdays">
        for milestone in group.milestones {
          <BirthdayTile group={group} milestone={milestone} is_officer={is_officer}/>
        }
      </ol>
    } else {
      <ApprovalNotice group={group} is_officer={is_officer}/>
    }
  </article>
}

view GroupButtons(plot_id: Text, group: ShownGroup) {
  live decision = calls.deciding_on(group.planting)
  var is_replacing = false
  var is_correcting = false

  action remove() {
    skip if running

    if await dialog.confirm(
      "Remove Group {group.number}?",
      detail: "It stays in the plot's history.",
      accept: "Remove",
      is_destructive: true,
    ) {
      await Server.plantings.remove(group.id, @decision.seen)
    }
  }

  <div class="row end">
    <button
      class="ghost"
      aria-label="Fill gaps in Group {group.number}"
      on.click={@is_replacing = true}
    >
      <Icon name={icons.sprout}/>"Fill gaps"
    </button>
    if not group.has_counts {
      <Menu class="ghost icon" aria-label="Change Group {group.number}">
        view label() { <Icon name={icons.ellipsis}/> }
        <MenuItem on.click={@is_correcting = true}>"Correct the planting"</MenuItem>
        if group.replanted == 0 {
          <MenuItem on.click={remove()}>"Remove the group"</MenuItem>
        }
      </Menu>
    }
  </div>
  if @is_replacing {
    <NewPlantingDialog plot_id={plot_id} replaced={copy group} on.close={@is_replacing = false}/>
  }
  if @is_correcting {
    <CorrectPlantingDialog group={group} on.close={@is_correcting = false}/>
  }
}
