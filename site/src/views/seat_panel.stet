// The chosen seat: its view, its status and the reasons for that.
import icons { Icon }
import widgets/dialog
import ../rules/survey { Finding }
import ../rules/tally { status_of }
import ../rules/wording { explain, seat_name }
import ../state/arena
import ../state/results
import ../state/selection
import ./controls { IconButton }
import ./seat_view { SeatView }

pub view SeatPanel() {
  var is_enlarged = false

  <section class="seat-panel" aria-label="Chosen seat">
    if selection.finding is some(finding) {
      <Heading finding={finding}>
        <IconButton
          class="small"
          label="Enlarge the view"
          on.click={@is_enlarged = true}
          icon={icons.maximize_2}
        />
      </Heading>
      <SeatView key={finding.seat.id} finding={finding} width={960}/>
      <Reasons finding={finding}/>
      if @is_enlarged {
        <dialog.Dialog
          class="enlarged"
          aria-label="The view, enlarged"
          on.close={@is_enlarged = false}
        >
          <Heading finding={finding}>
            <IconButton
              class="small"
              label="Close"
              autofocus
              on.click={@is_enlarged = false}
              icon={icons.x}
            />
          </Heading>
          <SeatView key={finding.seat.id} finding={finding} width={1920}/>
          <Reasons finding={finding}/>
        </dialog.Dialog>
      }
    } else {
      <p class="no-seat">
        <Icon name={icons.binoculars}/>
        if results.counts.total() == 0 {
          "Add a stand, and you can look from any of its seats."
        } else {
          "Click a seat to see its view."
        }
      </p>
    }
  </section>
}

view Heading(finding: Finding, children: view()) {
  <header>
    <h2>{seat_name(arena.plan, finding.seat.id)}</h2>
    <div class="steps">
      <Step label="Next seat to the left" icon={icons.chevron_left} rows={0} places={-1}/>
      <Step label="Row in front" icon={icons.chevron_down} rows={-1} places={0}/>
      <Step label="Row behind" icon={icons.chevron_up} rows={1} places={0}/>
      <Step label="Next seat to the right" icon={icons.chevron_right} rows={0} places={1}/>
      children()
    </div>
  </header>
}

view Step(label: Str, icon: icons.Drawing, rows: Int, places: Int) {
  live next = selection.neighbour(rows, places)

  <IconButton
    class="small"
    label={label}
    disabled={@next is none}
    on.click={if @next is some(id) { selection.choose_seat(id) }}
    icon={icon}
  />
}

view Reasons(finding: Finding) {
  <ul class="reasons" aria-label="Reasons" data-status={status_of(finding).name}>
    for at, sentence in explain(arena.plan, finding) key at { <li>{sentence}</li> }
  </ul>
}
