// The settings of the chosen item.
import ../rules/item { Item, Stand, Tower }
import ../rules/settings { Setting, position_of, sizes_of, with_setting }
import ../state/arena
import ../state/editing { preview_item, save_item }
import ./controls { NameField }
import ./dial { Dial }

pub view Inspector(item: Item) {
  <section class="inspector" aria-label="Settings of {item.name}">
    <NameField label="Name" name={item.name} on.rename={save_item(Item { ..item, name: value })}/>
    <Dials item={item} settings={sizes_of(item.shape)}/>
    match item.shape {
      :stand(stand) => <label>
        <input
          type="checkbox"
          role="switch"
          checked={stand.is_staggered}
          on.change={save_item(Item {
            ..item,
            shape: :stand(Stand { ..stand, is_staggered: checked }),
          })}
        />
        "Stagger the rows"
      </label>
      :tower(tower) => <label>
        <input
          type="checkbox"
          role="switch"
          checked={tower.is_wrapped}
          on.change={save_item(Item {
            ..item,
            shape: :tower(Tower { ..tower, is_wrapped: checked }),
          })}
        />
        "Wrapped in banners"
      </label>
      else => {}
    }
    <h3>"Position"</h3>
    <Dials item={item} settings={position_of(item)}/>
  </section>
}

view Dials(item: Item, settings: [(Setting, Int)]) {
  for (setting, amount) in settings key setting {
    <Dial
      label={setting.label}
      range={setting.range()}
      amount={amount}
      on.slide={preview_item(with_setting(item, setting, value))}
      on.settle={arena.keep_preview()}
    />
  }
}
