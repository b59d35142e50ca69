// Chooses a caller's partner from among those who are waiting.
import ./roster { Name }

// What a caller will settle for, and how long they wait before they do.
pub table Patience | after: Duration {
  shared_interest  | 0s
  any_stranger     | 15s
  anyone           | 60s
}

pub fn patience_after(wait: Duration) -> Patience {
  if wait >= Patience.anyone.after { return :anyone }
  if wait >= Patience.any_stranger.after { :any_stranger } else { :shared_interest }
}

// Someone who is waiting, as seen by the caller who is looking for a partner.
pub data Candidate {
  name: Name,
  since: MonotonicTime,
  patience: Patience,
  is_recent: Bool,
  shares_interest: Bool,
  affinity: Int,  // the total weight of the interests that the two share
}

table Patience.accepts(self, is_recent: Bool, shares_interest: Bool) -> Bool {
  :shared_interest | false | true => true
  :any_stranger    | false | _    => true
  :anyone          | _     | _    => true
  _                | _     | _    => false
}

// Neither side gets less than they're ready to settle for.
fn suits(patience: Patience, candidate: Candidate) -> Bool {
  patience.accepts(candidate.is_recent, candidate.shares_interest)
    and candidate.patience.accepts(candidate.is_recent, candidate.shares_interest)
}

fn is_better(a: Candidate, b: Candidate) -> Bool {
  if a.is_recent != b.is_recent { return b.is_recent }
  if a.affinity != b.affinity { a.affinity > b.affinity } else { a.since < b.since }
}

pub fn choose(patience: Patience, candidates: [Candidate]) -> Candidate? {
  claim (result is none) == not candidates.any(each => suits(patience, each))
  claim if result is some(chosen) { candidates.has(chosen) and suits(patience, chosen) }

  // Nobody gets a recent partner if a stranger suits, or else one who shares less than another.
  // A tie goes to whoever has waited longest.
  claim every other in candidates {
    if result is some(chosen) and suits(patience, other) {
      if chosen.is_recent == other.is_recent {
        chosen.affinity > other.affinity
          or (chosen.affinity == other.affinity and chosen.since <= other.since)
      } else {
        other.is_recent
      }
    }
  }

  var best: Candidate? = none
  for candidate in candidates {
    if not suits(patience, candidate) { continue }
    if best is some(leader) and not is_better(candidate, leader) { continue }
    best = candidate
  }

  best
}
