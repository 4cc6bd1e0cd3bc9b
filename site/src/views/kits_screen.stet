import icons { Icon }
import ../kit_trial
import ../rules/goods { Kind }
import ../rules/kit_edits
import ../workspace
import ./effect { Effect }
import ./kit_card { KitCard }
import ./savings_panel { SavingsPanel }

pub view KitsScreen() {
  <hgroup>
    <h1>"Kits"</h1>
    <p>"Add a blanket or take one out, and every household's kits are chosen afresh."</p>
  </hgroup>
  <div class="workshop">
    <div class="shelves">
      <SavingsPanel/>
      <Shelf kind={:standard} title="Standard kits" add_label="Add a kit"/>
      <Shelf kind={:top_up} title="Top-up packs" add_label="Add a pack"/>
    </div>
    <aside><Effect/></aside>
  </div>
}

view Shelf(kind: Kind, title: Str, add_label: Str) {
  live kits = workspace.current.kits.filter(kit => kit.kind == kind)
  live to_pack = workspace.bill.to_pack

  <section class="stack">
    <header class="row">
      <h2>{title}</h2>
      <button class="end" on.click={add_kit(kind)}><Icon name={icons.plus}/>{add_label}</button>
    </header>
    if @kits.is_empty() {
      <p class="panel empty">"There are none yet."</p>
    } else {
      <ul class="shelf">
        for kit in @kits {
          <KitCard
            kit={kit}
            earlier={kit_trial.earlier_kits.first_where(earlier => earlier.id == kit.id)}
            items={workspace.current.items}
            ordered={@to_pack.first_where(line => line.kit().id == kit.id)?.in_all else 0}
          />
        }
      </ul>
    }
  </section>
}

fn add_kit(kind: Kind) {
  if not kit_trial.change(:by_button, draft => kit_edits.add(edit draft, kind)) { return }
  if workspace.current.kits.last() is some(added) { Window.focus("kit-{added.id}") }
}
