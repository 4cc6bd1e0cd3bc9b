// Which screen is showing. That's kept in the address, so a reload stays on it and Back works.
import router

pub table Screen | label: Str {
  order          | "Order"
  households     | "Households"
  needs          | "Needs"
  kits           | "Kits"
  packing        | "Packing lists"
}

pub live shown = Screen.from_name(router.query("screen") else "") else :order

pub fn show(screen: Screen) {
  if screen != @shown { router.push("?screen={screen.name}") }
}
