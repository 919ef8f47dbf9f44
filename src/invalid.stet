import json { Json }

// What's wrong with the user's input, in words for the user.
pub data Invalid { message: Text }

// It refuses unknown names, since a misspelled one would silently leave out a river or a pump.
pub fn read_json<T: Json + Owned>(bytes: [u8]) -> T {
  json.decode_strict<T>(bytes, accepts_non_finite: false) catch e {
    fail Invalid { message: "{e}" }
  }
}
