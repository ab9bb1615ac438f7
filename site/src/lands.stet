// The logbook that the browser keeps. Each land is a text of its own, whose key has its code, so
// one that's damaged, or added by another tab, can't disturb the rest.
import ./rules/design { Design }
import ./rules/logbook { Logbook }
import ./rules/place { Place }
import ./upkeep

const prefix = "shadow-tax.land/"

pub var logbook = Logbook {}

live changes = upkeep.watch(prefix, on.stale: read_all())
live backlog = upkeep.backlog<Design>("This land couldn't be saved on this device.")

fn key_of(design: Design) -> Text { prefix + design.code() }

fn turn_under(key: Str) -> u32? { u32.of(try (try Storage.get(:local, key)).to_int()) }

// Forget removes a land's text, so this starts again from just the lands that have yet to be saved.
fn read_all() {
  @logbook.turns.retain((design, _) => @backlog.unsaved.has(design))
  for key in Storage.keys(:local) {
    design = Design.read(key.strip_prefix(prefix) else continue) else continue
    @logbook.turns[design] = turn_under(key) else continue
  }
}

// Lists a handmade land that isn't listed yet, and ignores any other place.
pub action add(place: Place) {
  :handmade(added) = place else return
  if turn_under(key_of(added)) is not none { return }

  read_all()
  @logbook.add(added)
  @backlog.save(added, design => write(design, "{@logbook.turn_of(design)}"))
}

pub fn forget(design: Design) {
  @backlog.drop(design)
  _ = @logbook.turns.swap_remove(design)
  _ = write(design, none)
}

fn write(design: Design, turn: Text?) -> Bool {
  claim before Storage.set(_, key, _) { key == key_of(design) }

  Storage.set(:local, key_of(design), turn)
}
