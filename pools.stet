// Gathers the sources of a combination's parts.

part of backlog

// The pieces of a split share one list of sources, and come one after another. So a pool only
// merges a list that isn't the one before, and goes on sharing the first until it's given another.
pub type Pool {
  latest: Frozen<Sources>,
  merged: List<Int> = [],  // This is empty while every part has had the same sources.
}
  claim @merged.size == 0 or every source in @latest { @merged.has(source) }

// It's saved as a plain list, as a combination's sources always were. If the stand-in were a
// Sources, an importer's `stet check` would stop, saying that an old list might be empty.
pub Pool is StandIn {
  is_lossless = true
  rejection = "must have a source"

  fn stand_in(self) -> List<Int> { @list() }

  fn from_stand_in(take sources: List<Int>) -> Pool? {
    if sources.is_empty() { none } else { Pool { latest: Frozen.of(sources) } }
  }
}

pub fn Pool.list(self) -> [Int] {
  claim result.size > 0

  if @merged.is_empty() { @latest.value } else { @merged }
}

fn Pool.into_shared(take self) -> Frozen<Sources> {
  claim result.value == (old self).list()

  Pool { latest, merged } = take self
  if merged.is_empty() { latest } else { Frozen.of(merged) }
}

fn Pool.add(edit self, take more: Frozen<Sources>) {
  spec was = (old self).list()
  claim every each: Int { @list().has(each) == (was.has(each) or (old more).has(each)) }
  claim if is_ascending(was) and is_ascending((old more).value) {
    is_ascending(@list()) and (was[0] > (old more)[0] or @list()[0] == was[0])
  }

  claim if is_ascending(was) and is_ascending((old more).value) {
    @list() == union(was, (old more).value)
  } by {
    one_ascending_order(@list(), union(was, (old more).value))
  }

  // Comparing two Frozen lists takes no time if they're one and the same.
  before = replace(edit @latest, more)
  if before == @latest { return }
  if @merged.is_empty() { @merged = before.into_owned() }
  merge(edit @merged, @latest.value)
}

// The pieces of a split share their sources, and those of two combined events can interleave.
fn merge(edit sources: List<Int>, more: Sources) {
  require sources.size > 0
  claim every each: Int {
    sources.has(each) == ((old sources).has(each) or more.has(each))
  }

  claim if is_ascending(old sources) and is_ascending(more) { is_ascending(sources) }
  claim if is_ascending(old sources) and is_ascending(more) and (old sources)[0] <= more[0] {
    sources[0] == (old sources)[0]
  }

  start = sources.partition_point(each => each < more[0])
  if more is [source] {
    // This is the usual case, and moving the later sources up in place is four times as fast.
    if sources.get(start) != source { sources.insert(start, source) }
    return
  }

  later = sources.split_off(start)
  sources.extend(interleaved(later, more))
}

fn interleaved(a: [Int], b: [Int]) -> List<Int> {
  claim result == union(a, b)

  var all = List<Int>(), i = 0, j = 0
  while i < a.size and j < b.size {
    invariant all + union(a[i..], b[j..]) == union(a, b)

    least = min(a[i], b[j])
    all.push(least)
    if a[i] == least { i += 1 }
    if b[j] == least { j += 1 }
  }

  all.extend(a[i..])
  all.extend(b[j..])
  all
}
