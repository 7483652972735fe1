// JSON Pointers (RFC 6901), which name a place in a schema or a document.

// Returns the pointer to a member or an item of the value at `parent`.
pub fn child(parent: Str, token: Str) -> Text {
  "{parent}/{token.replace("~", "~0").replace("/", "~1")}"
}

pub fn join(tokens: [Text]) -> Text { tokens.map(token => child("", token)).join("") }

// Returns none if the text isn't a pointer.
pub fn split(pointer: Str) -> List<Text>? {
  if pointer.is_empty() { return List<Text>() }
  if pointer.count("~") != pointer.count("~0") + pointer.count("~1") { return none }
  rest = try pointer.strip_prefix("/")
  rest.split('/').map(token => token.replace("~1", "/").replace("~0", "~"))
}
