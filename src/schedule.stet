// Works out which moves have to wait for which.
//
// A change within a page waits for nothing, since it's only added to the page's draft. A move needs
// the bytes of its drafts, and those may start from what earlier moves leave. So the moves are made
// in rounds, and between rounds the workers meet.
//
// Move number m has two *ends*: 2m is the page that its bytes leave, and 2m + 1 the one they reach.

// Returns the round of each move, or none if all that it leaves is overwritten or cut off unseen.
// For each end, `sources` has the earlier end that its draft starts from, if there is one, and
// `is_awaited` says whether a page that's still there starts from it.
pub fn plan(sources: [Size?], is_awaited: [Bool]) -> List<Size?> {
  require sources.size % 2 == 0, is_awaited.size == sources.size
  require are_earlier(sources)
  claim result.size == sources.size / 2

  // A move is made if a page is waiting for it.
  claim every end in 0..sources.size {
    if is_awaited[end] { result[end / 2] is not none }
  }

  // So is every move whose bytes that one needs, and in an earlier round.
  claim every end in 0..sources.size {
    if result[end / 2] is some(round) and sources[end] is some(source) {
      result[source / 2] is some(earlier) and earlier < round
    }
  }

  is_needed = needed_moves(sources, is_awaited)
  rounds = earliest_rounds(sources)
  List.filled_by(rounds.size, move => if is_needed[move] { rounds[move] } else { none })
}

fn are_earlier(sources: [Size?]) -> Bool {
  every end in 0..sources.size {
    if sources[end] is some(source) { source / 2 < end / 2 } else { true }
  }
}

fn needed_moves(sources: [Size?], is_awaited: [Bool]) -> List<Bool> {
  require sources.size % 2 == 0
  claim result.size == sources.size / 2
  claim every move in 0..result.size {
    if is_awaited[2 * move] or is_awaited[2 * move + 1] { result[move] }
  }

  claim if are_earlier(sources) {
    every end in 0..sources.size {
      if result[end / 2] and sources[end] is some(source) { result[source / 2] }
    }
  }

  var is_needed =
    List.filled_by(sources.size / 2, move => is_awaited[2 * move] or is_awaited[2 * move + 1])
  for end in reverse 0..sources.size {
    if is_needed[end / 2] and sources[end] is some(source) { is_needed[source / 2] = true }
  }

  is_needed
}

fn earliest_rounds(sources: [Size?]) -> List<Size> {
  claim result.size == sources.size / 2
  claim if are_earlier(sources) {
    every end in 0..sources.size {
      if sources[end] is some(source) { result[source / 2] < result[end / 2] }
    }
  }

  var rounds = List<Size>.filled(sources.size / 2, 0)
  for end in 0..sources.size {
    if sources[end] is some(source) {
      rounds[end / 2] = max(rounds[end / 2], rounds[source / 2] + 1)
    }
  }

  rounds
}
