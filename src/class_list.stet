// Reads the teacher's list of pupils.
import json

pub type Problem = bad_json(json.Error) | repeated(name: Text)

pub fn Problem.message(self) -> Text {
  match self {
    :bad_json(error) => "{error}"
    :repeated(name) => "\"{name}\" is on the class list twice"
  }
}

// Returns the names in the list's order.
pub fn read_all(source: [u8]) -> Set<Text> {
  names = json.decode_strict<List<Text>>(source) catch e { fail Problem.bad_json(e) }
  var class = Set<Text>()
  for name in names {
    if class.has(name) { fail Problem.repeated(name) }
    class.add(name)
  }

  class
}
