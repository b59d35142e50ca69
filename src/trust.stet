// One student's record, and how trust is earned and lost.
import server/store

pub const starting_trust = 60
const max_trust = 100
const trust_per_good_chat = 5
const good_chats_to_settle_in = 3

pub type Trust = Int where 0 <= it <= max_trust

pub type Record {
  pub readonly trust: Trust = starting_trust,
  pub readonly good_chats: Size = 0,  // Each was with a different partner.
}

pub Record is store.Row

pub fn Record.new() -> Record { Record {} }

pub fn Record.is_newcomer(self) -> Bool { @good_chats < good_chats_to_settle_in }

pub fn Record.add_good_chat(edit self) {
  @good_chats += 1
  @trust = min(@trust + trust_per_good_chat, max_trust)
}

test "trust stops at 100, so nobody can save up against complaints" {
  var record = Record()
  for _ in 0..9 { record.add_good_chat() }
  expect record.trust == 100
}
