// The folder that holds one garment.
import io
import json
import ./pattern { Pattern }

const pattern_file = "pattern.json"

// Returns none if nothing has been saved yet. A file that can't be read is a failure and never an
// empty pattern, which the next save would write over it.
pub fn load(folder: Path) -> Pattern? {
  saved = io.read("{folder}/{pattern_file}") catch io.Error { reason: :missing, .. } { return none }
  json.decode_saved<Pattern>(saved)
}

pub fn to_json(garment: Pattern) -> Text { json.pretty(json.encode(garment)) + "\n" }

pub fn save(folder: Path, garment: Pattern) { io.save("{folder}/{pattern_file}", to_json(garment)) }
