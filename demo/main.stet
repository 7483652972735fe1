// Prints the examples for the schema in a file, or with no arguments, for order.json.

import boundary { Schema }
import io

const order: Str = embed "order.json"

fn main() -> u8 {
  source: Text = match Env.args() {
    [] => order
    [file] => io.read_text("{file}")
    else => {
      Log.line("give one schema file, or none")
      return 2
    }
  }

  report = Schema(source).examples()
  Console.print("Smallest: {report.smallest}")
  print_section("Valid", report.valid)
  print_section("Invalid", report.invalid)
  print_section("Not isolated", report.not_isolated)
  print_section("Not reached", report.not_reached)
  print_section("No finite example", report.no_finite_example)
  0
}

fn print_section<T: Shown>(title: Str, entries: [T]) {
  if entries.is_empty() { return }
  Console.print("\n{title}:")
  for entry in entries { Console.print("  {entry}") }
}
