// Which screen is showing. That's kept in the address, so a reload stays on it and Back works.
import browser
import router

pub table Screen | label: Str {
  order          | "Order"
  households     | "Households"
  needs          | "Needs"
  kits           | "Kits"
  packing        | "Packing lists"
}

live addressed = Screen.from_name(router.query("screen") else "") else :order

pub var shown = @addressed

pub fn show(screen: Screen) {
  if screen != @addressed { router.push("?screen={screen.name}") }
}

// What's typed is entered as its field is left, and is lost if the field is just taken away. So the
// old screen stays until its field has been left, and the field is also left as the page closes.
task follow_address {
  restart on @addressed

  if @shown == @addressed { return }
  leave_field()
  await next_draw()
  @shown = @addressed
}

task leave_field_on_closing {
  loop {
    await Window.wait_for(["pagehide"])
    leave_field()
  }
}

pub fn leave_field() {
  if document.active_element?.as<HTMLInputElement>() is some(field) { field.blur() }
}
