// The plan's name, and the commands for the plan as a whole.
import icons { Icon }
import uploads
import widgets/menus
import ../rules/examples { Example }
import ../state/arena
import ../state/earlier_plans
import ../state/editing
import ../state/files
import ../state/history
import ./controls { IconButton, NameField }
import ./help { Help }

pub view TopBar() {
  var shows_help = false

  <header class="top">
    <h1><Icon name={icons.volleyball}/>"Sightlines"</h1>
    <NameField
      label="Plan name"
      name={arena.plan.name}
      on.rename={editing.change(plan => plan.name = copy value)}
    />
    <div class="commands">
      <IconButton
        label="Undo"
        icon={icons.undo_2}
        disabled={not history.can_undo}
        on.click={editing.undo()}
      />
      <IconButton
        label="Redo"
        icon={icons.redo_2}
        disabled={not history.can_redo}
        on.click={editing.redo()}
      />
      <FileCommands/>
      <IconButton
        label="How it works"
        icon={icons.circle_question_mark}
        on.click={@shows_help = true}
      />
    </div>
    if arena.is_unreadable {
      <p class="alert warning" role="alert">
        "The plan that was saved in this browser couldn't be read, so this is an example."
      </p>
    }
    if @shows_help { <Help on.close={@shows_help = false}/> }
  </header>
}

view FileCommands() {
  <menus.Menu class="ghost">
    view label() { <Icon name={icons.file_plus}/>"New" }
    for example in Example.all {
      <menus.MenuItem on.click={files.start_from(example.plan())}>{example.title}</menus.MenuItem>
    }
    if not earlier_plans.all.is_empty() { <EarlierPlans/> }
  </menus.Menu>
  <uploads.FileButton
    class="ghost"
    accept=".json"
    multiple={false}
    on.files={for file in value { files.open(file) }}
  >
    <Icon name={icons.folder_open}/>"Open"
  </uploads.FileButton>
  <menus.Menu class="ghost">
    view label() { <Icon name={icons.download}/>"Download" }
    <menus.MenuItem on.click={files.download_plan()}>"This plan, to open later"</menus.MenuItem>
    <menus.MenuItem on.click={files.download_seat_list()}>
      "Seat list, as a spreadsheet"
    </menus.MenuItem>
  </menus.Menu>
}

view EarlierPlans() {
  <div class="earlier" role="group" aria-label="Earlier plans">
    <h3 aria-hidden="true">"Earlier plans"</h3>
    for at, plan in earlier_plans.all key at {
      <menus.MenuItem on.click={files.start_from(plan, arrival: :chosen)}>
        <span>{plan.name}</span>
        <small>{plan.seat_count().with_noun("seat", "seats")}</small>
      </menus.MenuItem>
    }
  </div>
}
