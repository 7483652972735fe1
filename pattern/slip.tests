import random
import ../tests/plain_patterns { is_match, origins, random_pattern, strings_up_to }
import ./compile { compile }
import ./parser { parse }

test "a string has an origin just if undoing the slip in some way makes a match" (seed: u64) {
  var rng = random.new(seed), visits: Size = 0
  source = random_pattern(edit rng)
  pattern = compile(parse(source))
  for text in strings_up_to(3).filter(text => not is_match(source, text)) {
    for slip in Slip.all {
      found = find_origin(slip, pattern, text.char_list(), edit visits)
        .map(chars => Text.from_chars(chars))
      expect (found is not none) == origins(slip.name, text).any(origin => is_match(source, origin))

      // The plain matcher can't tell c from the other characters that the patterns don't name.
      origin = found?.replace("\0", "c") else continue
      expect origins(slip.name, text).has(origin) and is_match(source, origin)
    }
  }
}
