// Writes a value's JSON with the versions of the records in it, whatever type it's inside.
//
// `is_saved` can't do that, since it only counts on the outermost type, which may be the user's. It
// would also take every record in an earlier checkpoint for version 1, and convert it again.

import format { Coded, Features, Format, Levels, Reader }
import json { Json }

// This is written as {"versioned": VALUE}. A bare value is read too, with or without versions as
// the type around it says. In bytes it's just the value, since a store can't hold a type that's
// written by hand.
pub type Versioned<T: Owned> = distinct T

pub Versioned<T: Json + Owned> is Json {
  fn features() -> Features { format.features_of<T, json.Format> }

  fn put_to(self, edit out: json.Out, depth: Levels) {
    // A writer's versions can't be turned off again, so a copy of it borrows the text.
    written = replace(edit out.text, "")
    var inner = copy out
    inner.text = written
    inner.use_versions()

    inner.text.add(`{"versioned":`)
    put<T, json.Format>(@value, edit inner, depth)
    inner.text.add("}")

    swap(edit out.text, edit inner.text)
    if not inner.fits() { out.too_far() }
  }

  fn get_from<I: Reader of json.In>(edit input: I, depth: Levels) -> Versioned<T>? {
    input.own(own => Versioned(try read_json<T>(edit own, depth)))
  }
}

// `json.get` reads the versions in a Map that has these keys.
type SavedName = distinct Text

pub SavedName is Json { is_saved = true }

fn read_json<T: Json + Owned>(edit input: json.In, depth: Levels) -> T? {
  var ahead = copy input
  is_versioned =
    ahead.begin_map() is not none and ahead.more_entries(0) == true and ahead.key() == "versioned"
  if not is_versioned { return get<T, json.Format, json.In>(edit input, depth) }

  var members = try json.get<Map<SavedName, T>>(edit input)
  members.swap_remove(SavedName("versioned"))
}

// A call of a member can't say which format it means, and a call of these two can.
fn put<T: Coded<F>, F: Format>(value: T, edit out: F.Out, depth: Levels) {
  value.put_to(edit out, depth)
}

fn get<T: Coded<F>, F: Format, I: Reader of F.In>(edit input: I, depth: Levels) -> T? {
  T.get_from(edit input, depth)
}
