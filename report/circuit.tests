import random

// A gate as its inputs' positions, and the least and the most of them that may be on.
data Plan { inputs: List<Size>, least: Int, most: Int }

test "after any change, each wire has the verdict that working it out afresh gives" (seed: u64) {
  var rng = random.new(seed), circuit = Circuit()
  var sources: List<Bool> = [false, true, rng.below(2) == 0, rng.below(2) == 0, rng.below(2) == 0]
  switches = sources[2..].map(is_on => circuit.switch(is_on))
  var wires: List<Wire> = [:fixed(false), :fixed(true)]
  wires.append(switches.map(switch => switch.wire()))

  // Gates are added between the changes too.
  var plans = List<Plan>()
  for _ in 0..30 {
    inputs = List.filled_by(rng.below(4), _ => Size(rng.below(wires.size)))
    least = rng.below(3)
    most = least + rng.below(3)
    wires.push(circuit.between(inputs.map(input => wires[input]), least, most))
    plans.push(Plan { inputs, least, most })

    changed = rng.below(3)
    sources[2 + changed] = rng.below(2) == 0
    circuit.set(switches[changed], sources[2 + changed])

    var verdicts = copy sources
    for plan in plans {
      verdicts.push(plan.least <= plan.inputs.count(input => verdicts[input]) <= plan.most)
    }

    expect wires.map(wire => circuit.is_on(wire)) == verdicts
  }
}

test "a verdict that no switch can change needs no gate" {
  var circuit = Circuit()
  wire = circuit.switch(true).wire()
  expect circuit.all([wire, :fixed(false)]) == :fixed(false)
  expect circuit.any([wire, :fixed(true)]) == :fixed(true)
  expect circuit.all([]) == :fixed(true) and circuit.any([]) == :fixed(false)
  expect circuit.gates.size == 1
}

test "a change that exponentially many routes carry is still quick" {
  var circuit = Circuit()
  switch = circuit.switch(false)
  var last = switch.wire()
  for _ in 0..200 { last = circuit.between([last, last, last], 1, 3) }
  circuit.set(switch, true)
  expect circuit.is_on(last)
}
