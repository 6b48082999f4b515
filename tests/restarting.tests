// A read of the shop's addresses and names that keeps restarting, for the tests of fallbacks.
import upgrader { Reader, Stored, Stuck, Unfinished, Upgrades }
import ./reads { Format, collect_lines, next_line, reloaded }
import ./shop { Event, Patience, upgrades_named }

// A reader that restarts before every call, from a checkpoint in this format, if there is one.
pub data Read { upgrades: Upgrades<Event>, format: Format?, reader: Reader<Event> }

// A test that calls this is run without restarts, and with them in each format.
pub fn Read.new(addresses: Patience = :limit(3), names: Patience = :limit(3)) -> Read {
  formats: List<Format?> = [none, :json, :bytes]
  all = upgrades_named("addresses names", addresses, names)
  Read { upgrades: all, format: each(formats), reader: Reader.new(all) }
}

fn Read.restart(edit self) {
  @reader = Reader.resume(@upgrades, reloaded(@reader.checkpoint(), @format else return))
}

// Restarts with these fallbacks.
pub fn Read.change_fallbacks(
  edit self,
  addresses: Patience = :limit(3),
  names: Patience = :limit(3),
) {
  @restart()
  @upgrades = upgrades_named("addresses names", addresses, names)
  @reader = Reader.resume(@upgrades, @reader.checkpoint())
}

pub fn Read.push(edit self, events: [(Int, Str, Event)]) {
  for (position, entity, event) in events {
    @restart()
    @reader.push(Stored { position, entity, event })
  }
}

pub fn Read.end(edit self) {
  @restart()
  @reader.end()
}

pub fn Read.next(edit self) -> Text? {
  @restart()
  next_line(edit @reader)
}

pub fn Read.lines(edit self) -> List<Text> { collect_lines(() => @next()) }

pub fn Read.skip(edit self, report: Stuck) -> Event? {
  @restart()
  @reader.skip(report)
}

pub fn Read.abandon(edit self, entity: Str) -> Unfinished<Event>? {
  @restart()
  @reader.abandon(entity)
}

// Finishes, and returns the combinations that are reported. It fails if anything is unread.
pub fn Read.finish(edit self) -> List<Text> {
  @restart()
  @reader.finish() catch incomplete {
    :unfinished(all) = incomplete else fail incomplete
    return all.map(each => "{each.upgrade} {each.entity} {each.sources}")
  }

  []
}
