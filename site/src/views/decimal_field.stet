// The page is in English, but the planner's keyboard may not be.
import browser
import ../rules/numbers { DecimalMark, Typed }

// A field that takes decimals. It sends what was typed, with the mark to read that by.
pub view DecimalField(text: Str, on.enter: Typed, ...input) {
  <input
    ...
    inputmode="decimal"
    value="{text}"
    on.change={on.enter(Typed { text: value, mark: decimal_mark() })}
  />
}

fn decimal_mark() -> DecimalMark {
  // Some systems give a language that the browser can't format numbers in.
  style = NumberFormat(window.navigator.language) catch _ { return :point }
  if style.format(1.5).has(',') { :comma } else { :point }
}
