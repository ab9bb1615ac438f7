// What games.stet, lands.stet and wins.stet share, to keep a tab and the browser's storage in step.
// Each has its own `write`, since each claims something different about what that can touch.
import calls { CallError }
import storage
import tab

// Sends `on.stale` as the page opens, and whenever what's saved under `prefix` may have changed.
pub helper watch(prefix: Str, on.stale) {
  live other_tabs = storage.watch(prefix, on.outside_change: on.stale())

  // A hidden tab may be frozen, and then misses what others save.
  task catch_up {
    restart on tab.visible

    on.stale()
  }
}

// What this tab has changed and has yet to save. `warning` is what the player is told if it can't.
pub helper backlog<T: Key + Copy + Owned>(warning: Str) {
  pub var unsaved = Set<T>()

  // Whatever can't be written now is tried again with the next change.
  pub fn save(changed: T, write: fn(T) -> Bool) {
    @unsaved.add(changed)
    for item in @unsaved {
      if write(item) { @unsaved.swap_remove(item) }
    }

    if not @unsaved.is_empty() { fail CallError { kind: :failed, message: warning } }
  }

  pub fn drop(item: T) { @unsaved.swap_remove(item) }
}
