// The changes to the plan that can be undone, and those that can be redone.
import extra/undo
import ./rules/plan { Plan }

var steps = undo.History<Plan>.new(max_steps: 200)

// A place in the history. It goes up by one with each change, and down with each Undo.
pub type Place = Int

pub var place: Place = 0

pub live can_undo = @steps.can_undo()
pub live can_redo = @steps.can_redo()

// A change that leaves the plan as it was isn't a step.
pub fn record(before: Plan, after: Plan) {
  if before == after { return }
  @steps.record(before)
  @place += 1
}

// These two return false, and leave the plan alone, if there's no step to take.
pub fn step_back(edit current: Plan) -> Bool {
  if not @steps.undo(edit current) { return false }
  @place -= 1
  true
}

pub fn step_forward(edit current: Plan) -> Bool {
  if not @steps.redo(edit current) { return false }
  @place += 1
  true
}

// Undoes every step since `start`, and records one from there to `wanted` in their place.
pub fn replace_since(start: Place, take current: Plan, wanted: Plan) {
  var earlier = current
  while @place > start {
    if not step_back(edit earlier) { break }
  }

  record(earlier, wanted)
}

pub fn clear() { @steps.clear() }
