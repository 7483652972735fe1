// Builds small valid documents at each limit of a JSON Schema, and invalid ones that each break a
// single named constraint.

pub module
