import ./readings { Probe }
import ./units { Moisture }

const plan = Plan { target: 15 }

fn stage_for(moistures: [Moisture]) -> Stage? {
  plan.stage_for(moistures.map(moisture => Probe { moisture, temperature: 20 }))
}

test "the stage goes by the average, rounded down" {
  expect stage_for([15, 15.01]) == :storing
  expect stage_for([15.01, 15.01]) is none
  expect stage_for([15.5, 15.51]) is none
  expect stage_for([15.51, 15.51]) == :drying
}

test "a wet layer counts wherever it is, however dry the rest is" {
  expect stage_for([1, 16, 1]) == :storing
  expect stage_for([16.01, 1, 1]) is none
  expect stage_for([1, 1, 16.5]) is none
  expect stage_for([1, 16.51, 1]) == :drying
}
