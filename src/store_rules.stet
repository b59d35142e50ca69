// The rules that every change to the tables has to follow, whoever makes it.
part of state

// The store checks each of these as it runs, and the prover shows that no change can break one. The
// log has the wording of any that's broken.
table Rule                | wording: Literal {
  blocks_last             | "a block is never removed"
  complaints_last         | "complaints and suspensions last until they're cleared"
  cases_open_when_due     | "the lowest trust or six marks go to a moderator"
  cases_last              | "a case stays open until its record is cleared"
  ties_last               | "what has passed between two people is never forgotten"
  good_chats_are_earned   | "a good chat is earned, once for each partner"
  trust_is_accounted_for  | "trust moves only for good chats and complaints"
  marks_are_accounted_for | "marks come one at a time, and go only for good chats"
}

fn Rule.is_kept(self, before: State, after: State) -> Bool {
  match self {
    :blocks_last => keeps_blocks(before, after)
    :complaints_last => all_records(before, after, keeps_complaints_until_cleared)
    :cases_open_when_due => all_records(before, after, opens_case_if_due)
    :cases_last => keeps_cases_until_cleared(before, after)
    :ties_last => keeps_ties(before, after)
    :good_chats_are_earned => all_records(before, after, earns_good_chats)
    :trust_is_accounted_for => all_records(before, after, accounts_for_trust)
    :marks_are_accounted_for => all_records(before, after, accounts_for_marks)
  }
}

pub State is saved_state.Stored {
  // This runs after every change, and nothing is saved if a rule is broken.
  fn rules(before: State, after: State, edit tx: saved_state.Tx) {
    for rule in Rule.all {
      is_kept = tx.keeps_rule(rule.wording, rule.is_kept(before, after))
      proved require is_kept
    }

    // This one is only checked here. It's `chats.begin` that has the proof that the two may meet.
    pairings_are_safe = pairs_only_those_who_may_meet(before, after)
    tx.guard_rule("only those who may meet are paired", pairings_are_safe)

    // These are only proved, and invariants.stet explains them.
    if not tx.skips_proof {
      proved require if before.has_safe_chats() { after.has_safe_chats() }
      proved require if before.has_no_match_waiting() { after.has_no_match_waiting() }
    }
  }
}
