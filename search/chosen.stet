// What each search for a string returns.

import ../document/number { Number }

// If the string is too large to build, only its length is known.
pub data Chosen { length: Number, text: Text? }
