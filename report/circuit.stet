// Verdicts that are worked out from each other, and kept up to date. Changing one only costs as
// much as the verdicts that change with it.

// A verdict. One that no switch can change takes no room in the circuit.
pub type Wire = fixed(Bool) | gate(Size)

// A verdict that depends on no other, and is changed by `set`.
pub type Switch { gate: Size }

pub fn Switch.wire(self) -> Wire { :gate(@gate) }

// A gate comes after all of its inputs.
pub type Circuit { gates: List<Gate> = [] }

// It's on if the count of its inputs that are on is from `least` to `most`.
type Gate { least: Int, most: Int, count: Int, is_on: Bool, readers: List<Size> = [] }

pub fn Circuit.new() -> Circuit { Circuit {} }

pub fn Circuit.is_on(self, wire: Wire) -> Bool {
  match wire {
    :fixed(is_on) => is_on
    :gate(index) => @gates[index].is_on
  }
}

pub fn Circuit.switch(edit self, is_on: Bool) -> Switch {
  Switch { gate: @add(1, 1, if is_on { 1 } else { 0 }) }
}

pub fn Circuit.all(edit self, inputs: [Wire]) -> Wire { @between(inputs, inputs.size, inputs.size) }

pub fn Circuit.any(edit self, inputs: [Wire]) -> Wire { @between(inputs, 1, inputs.size) }

// Returns a wire that's on whenever from `least` to `most` of the inputs are.
pub fn Circuit.between(edit self, inputs: [Wire], least: Int, most: Int) -> Wire {
  always = inputs.count(input => input == :fixed(true))
  ever = inputs.count(input => input != :fixed(false))
  if always > most or ever < least { return :fixed(false) }
  if always >= least and ever <= most { return :fixed(true) }
  if inputs is [only] and least == 1 { return only }

  index = @add(least, most, inputs.count(input => @is_on(input)))
  for input in inputs {
    if input is :gate(source) { @gates[source].readers.push(index) }
  }

  :gate(index)
}

fn Circuit.add(edit self, least: Int, most: Int, count: Int) -> Size {
  @gates.push(Gate { least, most, count, is_on: least <= count <= most })
  @gates.size - 1
}

// Gates are brought up to date in order, so each changes at most once however many routes reach it.
pub fn Circuit.set(edit self, switch: Switch, is_on: Bool) {
  @gates[switch.gate].count = if is_on { 1 } else { 0 }
  var due = Heap<Size>()
  due.push(switch.gate, is_earlier)
  while due.pop(is_earlier) is some(index) {
    edit gate = @gates[index]
    now = gate.least <= gate.count <= gate.most
    if replace(edit gate.is_on, now) == now { continue }
    for reader in copy gate.readers {
      @gates[reader].count += if now { 1 } else { -1 }
      due.push(reader, is_earlier)
    }
  }
}

fn is_earlier(a: Size, b: Size) -> Bool { a < b }
