// What a repeater's callsign, town and antenna height may be. Applications, corrections and
// neighbours' tables all go by these.
import unicode
import ./towns

pub type Callsign { pub readonly in_capitals: Text } where is_callsign(in_capitals)

fn is_callsign(text: Str) -> Bool {
  3 <= text.size <= 16 and text.bytes.all(c => c.is_letter() or c.is_digit() or c is '/' | '-')
}

pub Callsign is FromText {
  misfit = "must be 3 to 16 letters, digits, slashes or hyphens"

  fn read(text: Str) -> Callsign? {
    in_capitals = text.upper_ascii()
    if is_callsign(in_capitals) { Callsign { in_capitals } } else { none }
  }
}

pub Callsign is Shown {
  fn text(self) -> Text { @in_capitals }
}

pub type Town = Text
  where is_town(it), "must be one line of up to 100 characters, with a letter or a digit"

fn is_town(text: Str) -> Bool {
  text.char_count() <= 100
    and not towns.search_key(text).is_empty()
    and not text.char_list().any(c => c.is_unsafe_to_print())
}

// Returns the town as it's saved, and the key that's saved with it for searches.
pub fn town_and_key(written: Town) -> (Text, Text) {
  town = unicode.trim(written)
  (town, towns.search_key(town))
}

pub type AntennaHeight = Int where 0 <= it <= 1_000  // above the ground
