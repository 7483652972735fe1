// What a caller gets back. A location is a pointer into the schema, such as #/$defs/Pet/required/0.

import ../search/probe { Aim }

pub data Report {
  // No valid document has fewer values and characters, unless `not_reached` begins by saying that
  // the search gave up on that. Like every document here, it's JSON text.
  smallest: Text,
  // Valid documents at each limit, for each pattern and alternative, and with each optional part.
  valid: List<Example> = [],
  // Invalid documents. Each would be valid if the constraint on its label were waived at its path.
  invalid: List<Example> = [],
  // The constraints that have no invalid example.
  not_isolated: List<Omission> = [],
  // All else that was tried and has no example, such as a limit that no valid document is near.
  not_reached: List<Omission> = [],
  // The locations of the subschemas that no finite value meets, apart from a plain `false`.
  no_finite_example: List<Text> = [],
}

pub data Example {
  label: Label,
  document: Text,
  path: Text,  // A pointer to the value that the label is about, such as /pets/0. The top is "".
}

pub Example is Shown {
  fn text(self) -> Text { "{@label}: {@document}" }
}

// Says what an example is meant to show.
pub data Label {
  location: Text,
  aim: Aim?,  // It's none for a question about a whole subschema, which the search gave up on.
  description: Text,  // For people, such as "breaks maximum 120".
}

pub Label is Shown {
  fn text(self) -> Text { "{@location} {@description}" }
}

pub data Omission { label: Label, reason: Reason }

pub Omission is Shown {
  fn text(self) -> Text { "{@label}: {@reason.explanation}" }
}

pub table Reason | explanation: Str {
  impossible     | "the rest of the schema doesn't allow it"
  not_applied    | "it's in an unused definition, or under a `not`"
  too_large      | "the document is past max_size, or nested too deeply"
  gave_up        | "the search used up max_steps"
}

// Why a schema has no examples at all.
pub type NoExamples =
  | no_finite_example(List<Text>)  // It holds the locations of the root and of any others like it.
  | too_large
  | gave_up

pub NoExamples is Shown {
  fn text(self) -> Text {
    match self {
      :no_finite_example(locations) => "no finite example exists for {locations.join(", ")}"
      :too_large => "the smallest valid document is past max_size, or nested too deeply"
      :gave_up => "the search for a valid document used up max_steps"
    }
  }
}
