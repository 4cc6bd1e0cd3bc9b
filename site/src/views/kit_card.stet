// One kit's contents, which can be changed a piece at a time.
import icons { Icon }
import ../rules/goods { Item, Kit, Quantity, max_quantity }
import ../rules/kit_edits
import ../rules/numbers { read_price, read_quantity }
import ../kit_trial
import ../workspace
import ./decimal_field { DecimalField }
import ./marks { KitMark, NameText }
import ./words { jd }

pub view KitCard(kit: Kit, earlier: Kit?, items: [Item], ordered: Int) {
  <li class="panel kit">
    <header>
      <KitMark kit={kit}/>
      <input
        id="kit-{kit.id}"
        class="quiet name"
        aria-label="Name of {kit.name}"
        dir="auto"
        value="{kit.name}"
        on.change={kit_trial.change(:by_typing, draft => {
          kit_edits.rename(edit draft, kit.id, value)
        })}
      />
      <button
        class="ghost icon small"
        aria-label="Remove {kit.name}"
        title="Remove"
        on.click={kit_trial.change(:by_button, draft => kit_edits.remove(edit draft, kit.id))}
      >
        <Icon name={icons.trash_2}/>
      </button>
    </header>
    <ul class="contents">
      for item in items {
        <Content kit={kit} item={item} earlier={earlier?.holds(item) else 0}/>
      }
    </ul>
    <label class="packing-cost">
      "Packing, in JD"
      <DecimalField
        class="figure"
        aria-label="Packing for {kit.name}"
        text="{kit.packing}"
        on.enter={kit_trial.change(:by_typing, draft => {
          kit_edits.set_packing(edit draft, kit.id, read_price(value))
        })}
      />
    </label>
    <footer>
      <b>{jd(kit.price(items))}</b>
      if ordered > 0 {
        <span class="muted">"{ordered.with_commas()} to pack"</span>
      } else {
        <span class="badge">"Nobody gets this"</span>
      }
    </footer>
  </li>
}

view Content(kit: Kit, item: Item, earlier: Int) {
  live quantity = kit.holds(item)

  fn set(wanted: Int) {
    valid = Quantity.of(wanted) else return
    (kit_id, item_id) = (kit.id, item.id)
    kit_trial.change(:by_button, draft => {
      kit_edits.set_quantity(edit draft, kit_id, item_id, valid)
    })
  }

  <li class.is-absent={@quantity == 0} class.is-changed={@quantity != earlier}>
    // The name fills the row, and an Arabic one that wraps has to run in its own direction.
    <bdi><NameText of={item.name}/></bdi>
    <button
      class="ghost icon small"
      aria-label="One {item.name} less in {kit.name}"
      disabled={@quantity == 0}
      on.click={set(@quantity - 1)}
    >
      <Icon name={icons.minus}/>
    </button>
    <input
      class="quiet"
      aria-label="{item.name} in {kit.name}"
      inputmode="numeric"
      value="{@quantity}"
      on.change={kit_trial.change(:by_typing, draft => {
        kit_edits.set_quantity(edit draft, kit.id, item.id, read_quantity(value))
      })}
    />
    <button
      class="ghost icon small"
      aria-label="One {item.name} more in {kit.name}"
      disabled={@quantity == max_quantity}
      on.click={set(@quantity + 1)}
    >
      <Icon name={icons.plus}/>
    </button>
  </li>
}
