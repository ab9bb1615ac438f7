// The wins that the browser keeps, which can only be added to. Each is a file of its own, so it
// outlasts a crash, and isn't lost with others or to another tab's save.
//
// These aren't `storage.records`, because no claim can tell its `set` from its `remove`.
import calls { CallError }
import json
import router
import ./earlier_releases
import ./rules/game { Crowns }
import ./rules/honors { Win }
import ./rules/place { Place }
import ./upkeep

const folder = "shadow-tax.wins/"

var all = Set<Win>()
var unsaved = Set<Win>()

live changes = upkeep.watch(folder, on.stale: read())
live honors = earlier_releases.honors.with_wins(@all.keys())

// A file's name is its whole win.
action read() {
  restart if running

  for (path, _) in await Storage.files(folder) else return {
    @all.add(json.try_decode<Win>(path[folder.size..]) else continue)
  }
}

pub fn best_at(place: Place) -> Crowns { @honors.best_at(place) }

pub fn add(win: Win) {
  @all.add(win)
  @unsaved.add(win)
  save()
}

// A win that can't be saved now is tried again with the next. This isn't an `upkeep.backlog`, since
// writing a file takes time, and another win can come meanwhile.
action save() {
  queue if running

  for win in @unsaved {
    if not await write(win) {
      fail CallError { kind: :failed, message: "Your crowns couldn't be saved on this device." }
    }

    @unsaved.swap_remove(win)
  }
}

task warn_of_unsaved {
  run while not @unsaved.is_empty()

  await router.ask_before_leaving("Leave before your crowns are saved?")
}

fn write(win: Win) -> Bool {
  // No file is removed, and each holds just its own name, so one that's written again is the same.
  claim before Storage.set_file(path, file) {
    any Files.from_bytes(_, _, bytes) returned made {
      file == some(made) and path == folder + win.key() and bytes == win.key().bytes
    }
  }

  file = Files.from_bytes("win.json", "application/json", win.key().bytes)
  await Storage.set_file(folder + win.key(), file)
}
