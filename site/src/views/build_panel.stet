// The left-hand column, which lists what's on the site, or has the settings of one thing.
import icons { Icon }
import ../rules/item { Item }
import ../rules/placing { Kind, copy_of, kind_of, new_item }
import ../state/arena
import ../state/editing
import ../state/selection
import ./controls { IconButton, Switch }
import ./inspector { Inspector }
import ./site_settings { SiteSettings }

pub view BuildPanel() {
  <aside class="build" aria-label="Build" tabindex="-1">
    <div class="kinds">
      for kind in Kind.all {
        <button aria-label="Add a {kind.name}" on.click={editing.add(new_item(kind, arena.plan))}>
          <Icon name={icon_of(kind)}/>
          "+ {kind.noun}"
        </button>
      }
    </div>
    if selection.item is some(item) {
      <ItemBar item={item}/>
      <Inspector key={item.id} item={item}/>
    } else {
      <p class="hint">"Click a seat to see its view. Drag anything on the plan to move it."</p>
      <h3>"On the site"</h3>
      if arena.plan.items.is_empty() { <p class="hint">"There's only sand so far."</p> }
      <ul>
        for item in arena.plan.items { <ItemRow item={item}/> }
      </ul>
      <SiteSettings site={arena.plan.site}/>
      <Switch
        label="Require a way out"
        is_on={arena.plan.requires_way_out}
        on.flip={editing.change(plan => plan.requires_way_out = value)}
      />
    }
  </aside>
}

view ItemBar(item: Item) {
  <div class="item-bar">
    <button class="ghost small" on.click={selection.choose_item(none)}>
      <Icon name={icons.arrow_left}/>"All items"
    </button>
    <IconButton
      class="small"
      label="Copy"
      on.click={editing.add(copy_of(item, arena.plan))}
      icon={icons.copy_icon}
    />
    <IconButton class="small" label="Remove" on.click={editing.remove(item)} icon={icons.trash_2}/>
  </div>
}

view ItemRow(item: Item) {
  <li>
    <button class="plain" aria-label="Edit {item.name}" on.click={selection.choose_item(item.id)}>
      <Icon name={icon_of(kind_of(item.shape))}/>
      <span>{item.name}</span>
      <small>{summary_of(item)}</small>
    </button>
  </li>
}

table icon_of(kind: Kind) -> icons.Drawing {
  :stand => icons.armchair
  :board => icons.rectangle_horizontal
  :tower => icons.tower_control
  :chair => icons.flag
}

fn summary_of(item: Item) -> Text {
  height = match item.shape {
    :stand(_) => return "{item.seat_count().with_commas()} seats"
    :board(board) => board.lift + board.height
    :tower(tower) => tower.height
    :chair(chair) => chair.height
  }

  "{(F64(height) / 100.0).to_fixed(1)} m"
}
