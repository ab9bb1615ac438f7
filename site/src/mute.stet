// Whether the sound is off, which every tab shares.
import storage

live slot = storage.slot("shadow-tax.muted", false)

pub live is_on = @slot.value

pub fn toggle() { @slot.set(not @is_on) }
