// A family as text, for the browser's storage and for a file.
import json
import ./family { Family }
import ./problem { Problem }
import ./validity

pub fn write(family: Family) -> Text { json.encode(family) }

pub fn read(text: Str) -> Family {
  claim if succeeds {
    validity.is_unambiguous(result) and validity.is_within_limit(result)
  }

  claim if succeeds { validity.has_no_exact_repeat(result) }

  family = json.decode<Family>(text) catch _ {
    fail Problem { message: "It isn't a product family saved from this page." }
  }

  validity.validate_saved_work(family)
  family
}

pub fn try_read(text: Str) -> Family? {
  claim if result is some(found) {
    validity.is_unambiguous(found) and validity.is_within_limit(found)
  }

  family = read(text) catch _ { return none }
  family
}
