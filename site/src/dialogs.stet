// Which dialog is open, if any.

pub type Kind = new_game | help

pub var shown: Kind? = none

pub fn open(kind: Kind) { @shown = kind }
pub fn close() { @shown = none }
