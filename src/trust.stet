// One student's record, and how trust is earned and lost.
import server/store

pub const starting_trust = 60
const max_trust = 100

pub type Trust = Int where 0 <= it <= max_trust

pub type Record { pub readonly trust: Trust = starting_trust }

pub Record is store.Row

pub fn Record.new() -> Record { Record {} }
