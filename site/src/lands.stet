// The logbook that the browser keeps. Each land is a text of its own, whose key has its code, so
// one that's damaged, or added by another tab, can't disturb the rest.
import calls { CallError }
import storage
import tab
import ./rules/design { Design }
import ./rules/logbook { Logbook }
import ./rules/place { Place }

const prefix = "shadow-tax.land/"

pub var logbook = Logbook {}
var unsaved = Set<Design>()

live other_tabs = storage.watch(prefix, on.outside_change: read_all())

// A hidden tab may be frozen, and then misses what others save.
task catch_up {
  restart on tab.visible

  read_all()
}

fn key_of(design: Design) -> Text { prefix + design.code() }

fn turn_under(key: Str) -> u32? { u32.of(try (try Storage.get(:local, key)).to_int()) }

fn read_all() {
  @logbook.turns.retain((design, _) => @unsaved.has(design))
  for key in Storage.keys(:local) {
    design = Design.read(key.strip_prefix(prefix) else continue) else continue
    @logbook.turns[design] = turn_under(key) else continue
  }
}

// A land that can't be saved now stays in this tab's logbook, and is tried again with the next.
pub action add(place: Place) {
  :handmade(added) = place else return
  if turn_under(key_of(added)) is not none { return }

  read_all()
  @logbook.add(added)
  @unsaved.add(added)
  for design in @unsaved {
    if write(design, "{@logbook.turn_of(design)}") { @unsaved.swap_remove(design) }
  }

  if not @unsaved.is_empty() {
    fail CallError { kind: :failed, message: "This land couldn't be saved on this device." }
  }
}

pub fn forget(design: Design) {
  @unsaved.swap_remove(design)
  _ = @logbook.turns.swap_remove(design)
  _ = write(design, none)
}

fn write(design: Design, turn: Text?) -> Bool {
  claim before Storage.set(_, key, _) { key == key_of(design) }

  Storage.set(:local, key_of(design), turn)
}
