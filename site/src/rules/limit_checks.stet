// What a limit on parcels may and may not do to an order. None of this is built into the page.
import ./allowance { allowance_for, beyond }
import ./goods { without_supply }
import ./order { order_for }
import ./plan { Plan }
import ./totals { totals_of }

pub proof fn no_limit_gives_the_usual_mixes(plan: Plan) {
  require plan.parcel_limit is none
  claim if order_for(plan) returns whole {
    every group in whole.groups {
      if allowance_for(
        without_supply(plan.items),
        plan.kits,
        group.allowance.makeup,
      ) returns usual {
        identical(group.allowance, usual)
      }
    }
  }
}

pub proof fn limit_leaves_those_within_it(plan: Plan) {
  claim if order_for(Plan { ..plan, parcel_limit: none }) returns usual
      and order_for(plan) returns limited {
    every was in usual.groups {
      every now in limited.groups {
        if now.allowance.makeup == was.allowance.makeup
            and beyond(was.allowance.parcels, plan.parcel_limit) == 0 {
          identical(now, was)
        }
      }
    }
  }
}

// Nobody has more to carry than the planner asked for, unless the planner is warned.
pub proof fn nobody_is_quietly_overloaded(plan: Plan) {
  claim if order_for(plan) returns whole and totals_of(whole) returns totals {
    (totals.over_limit > 0)
      == any group in whole.groups { beyond(group.allowance.parcels, plan.parcel_limit) > 0 }
  }
}
