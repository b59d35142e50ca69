// Turning a partner away, which BLOCK, REPORT and a bad rating all do, and the mark that it may
// give.
import ./feedback_rules { turned_away }
import ./roster { Name }
import ./state { forgets_nothing, keeps_invariants, keeps_record_rules, State, Tie }
import ./trust

// Only the first time can give a mark. That narrows the partner's pool, so it calls for no search.
pub fn turn_away(edit state: State, name: Name, partner: Name) {
  claim keeps_invariants(old state, state)
  claim forgets_nothing(old state, state)
  claim turned_away(old state, state, name, partner) and keeps_record_rules(old state, state)
  claim state.records.differs_only_at(old state.records, partner)
  claim state.record(partner).differs_only_in_marks((old state).record(partner))

  tie = state.tie(name, partner)
  if tie.has_turned_away { return }
  is_mark =
    trust.gives_mark(state.record(name), state.partner_count(name), state.turned_away_count(name))
  state.ties.put((name, partner), Tie { ..tie, has_turned_away: true })
  if is_mark { state.edit_record(partner, record => record.add_mark()) }
}
