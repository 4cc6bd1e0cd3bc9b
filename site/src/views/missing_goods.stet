// The items that are needed and in no kit, and what buying them would take.
import icons
import ../rules/purchase { BuyLine }
import ../workspace
import ./marks { NameText }
import ./order_notice { OrderNotice }
import ./words { counted, households, jd }

pub view MissingGoodsNotices() {
  for line in workspace.bill.to_buy if line.households.missing > 0 key line.item().id {
    (without, missing) = (workspace.whole_order.short_of(line.item()), line.households.missing)
    <OrderNotice class="danger" icon={icons.triangle_alert} link="Add it to a kit">
      <b><NameText of={line.item().name}/> " isn't in any kit."</b>
      " That leaves {households(without)} short of {missing.with_commas()} in all, which the cost doesn't include. "
      {what_buying_takes(line)}
    </OrderNotice>
  }
}

fn what_buying_takes(line: BuyLine) -> Text {
  (item, purchase) = (line.item(), line.for_missing)
  if purchase.bales == 0 {
    return "There are enough in stock, so none would have to be bought."
  }

  quantity = if item.bale == 1 {
    counted(purchase.pieces, "piece", "pieces")
  } else {
    "{counted(purchase.bales, "bale", "bales")} of {item.bale.with_commas()}"
  }

  stock = if item.stock > 0 { ", after the {item.stock.with_commas()} in stock" } else { "" }
  "Buying them would take {quantity}, for {jd(purchase.price_in_all)}{stock}."
}
