// Conditions that share their parts. Each part is a gate that's worked out once, so time doesn't
// grow with the number of paths to it.

// A circuit is a list of gates. An item is numbered by its own position, and a group lists the
// positions of its parts, which come before it.
pub type Gate = item | at_least(Size, List<Size>)

pub fn reached() -> Gate { :at_least(0, []) }

// Returns whether each gate holds, given that for the first few, which include all of the items.
internal fn evaluate(gates: [Gate], take values: List<Bool>) -> List<Bool> {
  for gate in gates[values.size..] {
    :at_least(count, parts) = gate else never
    values.push(parts.count(part => values[part]) >= count)
  }

  values
}
