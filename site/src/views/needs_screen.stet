import icons { Icon }
import ../rules/item_edits
import ../rules/makeup { Makeup, all_makeups }
import ../workspace
import ./marks { People }
import ./needs_table { NeedsTable }

pub view NeedsScreen() {
  var sample = Makeup { adults: 2, children: 3 }

  fn add_item() {
    if not workspace.change(:by_button, draft => item_edits.add(edit draft)) { return }
    if workspace.current.items.last() is some(added) { Window.focus("item-{added.id}") }
  }

  <header class="screen-head">
    <hgroup>
      <h1>"Needs"</h1>
      <p>
        "The three amounts add up, and a child counts as a person too. "
        "Enter 0.5 for one between two. A household's total is always rounded up. "
        "Prices, stock and bales are all by the piece."
      </p>
    </hgroup>
    <button class="primary" on.click={add_item()}><Icon name={icons.plus}/>"Add an item"</button>
  </header>
  <section class="panel stack">
    <NeedsTable items={workspace.current.items} kits={workspace.current.kits} sample={@sample}/>
    <div class="row sample">
      <label for="sample">"Sample household"</label>
      <select
        id="sample"
        value={all_makeups.find(@sample) else 0}
        on.change={@sample = all_makeups[value]}
      >
        for at, makeup in all_makeups key at { <option value={at}>{makeup.label()}</option> }
      </select>
      <People makeup={@sample}/>
    </div>
  </section>
}
