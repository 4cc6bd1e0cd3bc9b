// The page is in English, but the planner's keyboard may not be.
import browser
import ./rules/numbers { DecimalMark }

pub fn decimal_mark() -> DecimalMark {
  // Some systems give a language that the browser can't format numbers in.
  style = NumberFormat(window.navigator.language) catch _ { return :point }
  if style.format(1.5).has(',') { :comma } else { :point }
}
