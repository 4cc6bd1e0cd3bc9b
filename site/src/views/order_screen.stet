import icons { Icon }
import ../files
import ../workspace
import ./guidance { Guidance }
import ./household_types { HouseholdTypes }
import ./order_tables { ItemTable, KitTable }
import ./parcel_limit { OverLimitNotice, ParcelLimitField }
import ./summary { Summary }
import ./words { counted, cut_short_warning, households }

pub view OrderScreen() {
  if workspace.figures.households == 0 {
    <hgroup>
      <h1>"Start an order"</h1>
      <p>"Take these three steps, and the page will choose each household's kits."</p>
    </hgroup>
    <Guidance/>
  } else {
    <Heading/>
    <Guidance/>
    <Summary/>
    <Tables/>
  }
}

view Heading() {
  live people = counted(workspace.figures.people, "person", "people")
  live sites = counted(workspace.current.sites.size, "site", "sites")

  <header class="screen-head">
    <hgroup>
      <h1>"Winter supplies for {households(workspace.figures.households)}"</h1>
      <p>"{@people} at {@sites}. Each type of household gets a low-cost mix of kits."</p>
    </hgroup>
    <button class="screen-only" on.click={files.download_order()}>
      <Icon name={icons.download}/>"Download the order"
    </button>
  </header>
}

view Tables() {
  <section class="panel stack">
    <h2>"Kits to pack"</h2>
    <KitTable lines={workspace.bill.to_pack}/>
  </section>
  <section class="panel stack">
    <h2>"Goods to buy"</h2>
    <ItemTable lines={workspace.bill.to_buy}/>
  </section>
  <section class="panel stack">
    <header class="screen-head">
      <hgroup>
        <h2>"Who gets what"</h2>
        <p>
          "Households with the same makeup get the same kits at every site. Choose one to unpack its parcels."
        </p>
      </hgroup>
      <ParcelLimitField/>
    </header>
    <OverLimitNotice/>
    <HouseholdTypes of={workspace.whole_order} limit={workspace.current.parcel_limit}/>
    unsure = workspace.figures.cut_short
    if unsure > 0 {
      <p class="muted unsure">{cut_short_warning(:cheaper, types: unsure)}</p>
    }
  </section>
}
