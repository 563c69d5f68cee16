// The settings of the chosen item.
import icons { Icon }
import ../rules/item { Barriers, Item, Stand, Tower }
import ../rules/seating { width_of }
import ../rules/settings { Setting, barrier_sizes_of, position_of, sizes_of, with_setting }
import ../state/arena
import ../state/editing { preview, save_item }
import ../state/height_search
import ./controls { NameField, Switch }
import ./dial { Dial }

pub view Inspector(item: Item) {
  <section class="inspector" aria-label="Settings of {item.name}">
    <NameField label="Name" name={item.name} on.rename={save_item(Item { ..item, name: value })}/>
    <Dials item={item} settings={sizes_of(item.shape)}/>
    match item.shape {
      :stand(stand) => <StandOptions item={item} stand={stand}/>
      :tower(tower) => <Switch
        label="Wrapped in banners"
        is_on={tower.is_wrapped}
        on.flip={save_item(Item { ..item, shape: :tower(Tower { ..tower, is_wrapped: value }) })}
      />
      else => {}
    }
    <h3>"Position"</h3>
    <Dials item={item} settings={position_of(item)}/>
  </section>
}

view Dials(item: Item, settings: [(Setting, Int)]) {
  for (setting, amount) in settings key setting {
    <Dial
      label={setting.label}
      range={setting.range()}
      amount={amount}
      on.slide={preview(plan => plan.update(with_setting(item, setting, value)))}
      on.settle={arena.keep_preview()}
    />
  }
}

view StandOptions(item: Item, stand: Stand) {
  <Switch
    label="Stagger the rows"
    is_on={stand.is_staggered}
    on.flip={save_item(Item { ..item, shape: :stand(Stand { ..stand, is_staggered: value }) })}
  />
  <div class="barriers">
    <span id="barriers">"Barriers"</span>
    <div class="segmented" role="group" aria-labelledby="barriers">
      for barriers in Barriers.all {
        <button
          aria-pressed={stand.barriers == barriers}
          on.click={save_item(Item { ..item, shape: :stand(Stand { ..stand, barriers }) })}
        >
          {barriers.label}
        </button>
      }
    </div>
  </div>
  <Dials item={item} settings={barrier_sizes_of(item.shape)}/>
  <p class="width">"Whole width " <b>"{F64(width_of(stand)) / 100.0} m"</b></p>
  <button
    class="primary"
    disabled={height_search.search.running}
    on.click={height_search.search(item, stand)}
  >
    <Icon name={icons.wand_sparkles}/>
    if height_search.search.running {
      "Trying heights… {height_search.percent_done}%"
    } else {
      "Find better heights"
    }
  </button>
}
