// Which steps have been done. They're ticked in order, since the order is what keeps mail safe.
import json { Json }
import ../moving/plan { Plan }
import ../writing/instructions

// A tick names its step by all that the step says, so it lapses if the plan changes under it.
pub data Tick { step: Text, at: Moment }
pub Tick is Json

fn key_of(plan: Plan, index: Int) -> Text {
  "{plan.move.domain} {instructions.step_text(plan, index)}"
}

pub fn done_count(plan: Plan, ticks: [Tick]) -> Int {
  claim 0 <= result <= min(plan.steps.size, ticks.size)

  var count = 0
  while count < min(plan.steps.size, ticks.size) and ticks[count].step == key_of(plan, count) {
    count += 1
  }

  count
}

// Ticks a step if it's the next one, and otherwise does nothing.
pub fn tick(edit ticks: List<Tick>, plan: Plan, index: Int, now: Moment) {
  if index != done_count(plan, ticks) or index == plan.steps.size { return }
  ticks.truncate(index)
  ticks.push(Tick { step: key_of(plan, index), at: now })
}

// When the wait at this step will be over, once the step before it has been ticked.
pub fn wait_ends(plan: Plan, ticks: [Tick], index: Int) -> Moment? {
  :wait(seconds, _) = (try plan.steps.get(index)).task else return none
  if index == 0 or done_count(plan, ticks) < index { return none }
  ticks[index - 1].at + Duration.from_ms(seconds * 1000)
}
