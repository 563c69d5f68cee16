// The left-hand column, which lists what's on the site, or has the settings of one thing.
import icons { Icon }
import ../rules/item { Item, Shape }
import ../state/arena
import ../state/selection
import ./inspector { Inspector }

pub view BuildPanel() {
  <aside class="build" aria-label="Build" tabindex="-1">
    if selection.item is some(item) {
      <div class="item-bar">
        <button class="ghost small" on.click={selection.choose_item(none)}>
          <Icon name={icons.arrow_left}/>"All items"
        </button>
      </div>
      <Inspector key={item.id} item={item}/>
    } else {
      <h3>"On the site"</h3>
      <ul>
        for item in arena.plan.items { <ItemRow item={item}/> }
      </ul>
    }
  </aside>
}

view ItemRow(item: Item) {
  <li>
    <button class="plain" aria-label="Edit {item.name}" on.click={selection.choose_item(item.id)}>
      <Icon name={icon_of(item.shape)}/>
      <span>{item.name}</span>
      <small>{summary_of(item)}</small>
    </button>
  </li>
}

fn icon_of(shape: Shape) -> icons.Drawing {
  match shape {
    :stand(_) => icons.armchair
    :board(_) => icons.rectangle_horizontal
    :tower(_) => icons.tower_control
    :chair(_) => icons.flag
  }
}

fn summary_of(item: Item) -> Text {
  height = match item.shape {
    :stand(_) => return "{item.seat_count().with_commas()} seats"
    :board(board) => board.lift + board.height
    :tower(tower) => tower.height
    :chair(chair) => chair.height
  }

  "{(F64(height) / 100.0).to_fixed(1)} m"
}
