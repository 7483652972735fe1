// Builds small valid documents at each limit of a JSON Schema, and invalid ones that each break a
// single named constraint.

pub module

import json
import ./document/value { Value }
import ./pattern/slip
import ./report/builder
import ./report/promises
import ./report/report
import ./schema/check
import ./schema/meaning
import ./schema/reader
import ./schema/rules { Rules }
import ./schema/schema_error
import ./search/probe
import ./search/table

pub type MaxSize = table.MaxSize

pub type SchemaError = schema_error.SchemaError
pub type Problem = schema_error.Problem
pub type Limits = table.Limits
pub type Report = report.Report
pub type Example = report.Example
pub type Aim = probe.Aim
pub type Slip = slip.Slip
pub type Omission = report.Omission
pub type Label = report.Label
pub type Reason = report.Reason
pub type NoExamples = report.NoExamples

// A JSON Schema that has been read.
pub type Schema { rules: Rules }

// Reads a schema from its JSON text. If the schema is inside a larger text, such as an OpenAPI
// description, point to it with `root`, as in "#/components/schemas/Pet". A root that has an
// unknown member, and no keyword that restricts documents, is refused.
export fn Schema.new(source: Str, root: Str = "#") -> Schema fails SchemaError {
  claim if meaning.points_to_other_object(source, root) { fails }

  Schema { rules: reader.read(source, root) }
}

// Says whether a document is valid. It fails if the text isn't JSON.
export fn Schema.accepts(self, document: Str) -> Bool fails json.Error {
  claim if Value.parse(document) returns value {
    succeeds and result == meaning.meets(@rules, @rules.root(), value, none)
  }

  check.accepts(@rules, @rules.root(), Value.parse(document))
}

// Builds the schema's examples. It fails if it can't build even the smallest valid document.
export fn Schema.examples(self, limits: Limits = Limits {}) -> Report fails NoExamples {
  claim if succeeds { promises.is_valid(@rules, result.smallest) }
  claim if succeeds {
    every example in result.valid { promises.is_valid_example(@rules, example) }
  }

  claim if succeeds {
    every example in result.invalid { promises.is_invalid_example(@rules, example) }
  }

  claim if succeeds { promises.isolates_or_lists_each_constraint(@rules, result) }
  claim if succeeds { promises.leaves_nothing_out(@rules, result) }

  builder.build(@rules, limits)
}
