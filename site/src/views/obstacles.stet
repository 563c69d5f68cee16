// What spoils the most seats.
import fields
import icons
import extra/data_table
import ../rules/tally { Culprit }
import ../rules/wording { culprit_name }
import ../state/arena
import ../state/editing
import ../state/results
import ../state/selection
import ./controls { IconButton, Switch }

data Line { id: Text, name: Text, seats: Int, alone: Int }
pub Line is fields.Fields

const columns = [
  data_table.column("name", "Obstacle", cell_class: "wrap"),
  data_table.column("seats", "Seats spoiled", width: 106),
  data_table.column("alone", "By it alone", width: 90),
]

fn id_of(culprit: Culprit) -> Text {
  match culprit {
    :item(id) => "item {id}"
    :barriers(stand) => "barriers {stand}"
    :heads(stand) => "heads {stand}"
    :net_posts => "net posts"
    :free_zone => "free zone"
    :site_edge => "site edge"
    :facing_away => "facing away"
    :no_way_out => "no way out"
  }
}

pub view Obstacles() {
  live lines = results.spoilers.map(it => Line {
    id: id_of(it.culprit),
    name: culprit_name(arena.plan, it.culprit),
    seats: it.seats,
    alone: it.alone,
  })

  live table = data_table.table(@lines, line => line.id, columns, is_paged: false)

  live when_empty = if results.all_spoilers.is_empty() {
    "Nothing spoils any seat."
  } else {
    "Nothing that you can move spoils any seat."
  }

  <div class="only-movable">
    <Switch
      label="Only what I can move"
      is_on={arena.plan.shows_only_movable}
      on.flip={editing.change(plan => plan.shows_only_movable = value)}
    />
  </div>
  <data_table.Table
    table={@table}
    class="obstacles"
    label="Obstacles"
    empty={@when_empty}
    cards={false}
  >
    view cell(line, field) {
      match field {
        "name" => <ObstacleName line={line}/>
        "seats" => "{line.seats.with_commas()}"
        else => "{line.alone.with_commas()}"
      }
    }
  </data_table.Table>
}

// The bar under the name compares the obstacle with the worst one that's shown.
view ObstacleName(line: Line) {
  culprit = results.spoilers.first_where(it => id_of(it.culprit) == line.id)?.culprit else return
  is_lit = selection.spotlight?.culprit == culprit

  <button
    class="plain obstacle"
    aria-pressed={is_lit}
    on.click={if is_lit { selection.end_spotlight() } else { selection.shine_on(culprit) }}
  >
    {line.name}
    <span class="bar" style.width="{100 * line.seats / results.spoilers[0].seats}%"></span>
  </button>
}

pub view SpotlightNote() {
  spoiler = selection.spotlight else return

  <p class="spotlight">
    <span>
      <b>{culprit_name(arena.plan, spoiler.culprit)}</b>
      ": {spoiler.seats.with_noun("seat", "seats")} spoiled"
    </span>
    <IconButton
      class="small"
      label="Show all seats"
      on.click={selection.end_spotlight()}
      icon={icons.x}
    />
  </p>
}
