// The plan that's open, and the order that follows from it.
import storage
import ./rules/example { example_plan }
import ./rules/order { order_for }
import ./rules/totals { totals_of }

live saved = storage.slot("winter-kits", example_plan)

pub live current = @saved.value
pub live whole_order = order_for(@current)
pub live figures = totals_of(@whole_order)
pub live funding = totals.funding(@figures.cost, @current.budget)
