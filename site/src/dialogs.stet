// Which dialog is open. Each is modal, so there's never more than one.
pub type Dialog = atlas | help | workshop

pub var shown: Dialog? = none

pub fn open(dialog: Dialog) { @shown = dialog }
pub fn close() { @shown = none }
