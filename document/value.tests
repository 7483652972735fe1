import json { Sample }

expect Value.parse(`{ "b": [1.50, null, true], "a\n": "é" }`).json()
  == `{"b":[1.5,null,true],"a\n":"é"}`

expect Value.parse(`{"a": 1.0, "b": 2}`) == Value.parse(`{"b": 2, "a": 1}`)

test "a string is measured in characters" { expect Value.string("aé😀").measure() == Number(3) }

test "what can't be held exactly is refused" {
  source = each(`"\ud83d"`, "1e9999", `{"a": 1, "a": 2}`, "[".repeat(101) + "]".repeat(101))
  expect Value.parse(source) fails json.Error { .. }
}

test "any JSON is written with the value that was read" (sample: Sample) {
  source = sample.tree().json()
  expect json.normalize(Value.parse(source).json()) == json.normalize(source)
}
