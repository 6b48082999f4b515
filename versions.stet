// Writes a value's JSON with the versions of the records in it, whatever type it's inside.
// checkpoints.stet says why, and why this code has to stay as it is.

import format { Coded, Features, Format, Levels, Reader }
import json { Json }

pub type Versioned<T: Owned> = distinct T

pub Versioned<T: Json + Owned> is Json {
  fn features() -> Features { format.features_of<T, json.Format> }

  fn put_to(self, edit out: json.Out, depth: Levels) {
    // A writer's versions can't be turned off again, so a copy of it borrows the text.
    written = replace(edit out.text, "")
    var inner = copy out
    inner.text = written
    inner.use_versions()

    inner.text.add(`{"versioned":`)
    put<T, json.Format>(@value, edit inner, depth)
    inner.text.add("}")

    swap(edit out.text, edit inner.text)
    if not inner.fits() { out.too_far() }
  }

  fn get_from<I: Reader of json.In>(edit input: I, depth: Levels) -> Versioned<T>? {
    input.own(own => Versioned(try read_json<T>(edit own, depth)))
  }
}

// A key whose only job is to turn versions on for reading. `json.get` does that for a type that
// says `is_saved`, and a Map says so if its keys do.
type SavedName = distinct Text

pub SavedName is Json { is_saved = true }

fn read_json<T: Json + Owned>(edit input: json.In, depth: Levels) -> T? {
  // A copy looks at the first key, so that the input is still at the start for either form.
  var lookahead = copy input
  is_versioned = lookahead.begin_map() is not none
    and lookahead.more_entries(0) == true
    and lookahead.key() == "versioned"
  if not is_versioned { return get<T, json.Format, json.In>(edit input, depth) }

  // Reading the wrapper as a map, with its one key, gets the value read with its versions.
  var members = try json.get<Map<SavedName, T>>(edit input)
  members.swap_remove(SavedName("versioned"))
}

// A call of a member can't say which format it means, and a call of these two can.
fn put<T: Coded<F>, F: Format>(value: T, edit out: F.Out, depth: Levels) {
  value.put_to(edit out, depth)
}

fn get<T: Coded<F>, F: Format, I: Reader of F.In>(edit input: I, depth: Levels) -> T? {
  T.get_from(edit input, depth)
}
