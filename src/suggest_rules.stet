// What a suggestion promises. This speaks of any walks that have the extra stop, however they were
// found, and calls none of the code that ranks.
part of suggest

import ./reach { residents_quicker, residents_within }

pub spec fn is_effect_of(
  effect: Comparison,
  corner: Size,
  homes: [Home],
  before: Trips,
  limit: Minutes,
) -> Bool {
  every after: Trips {
    if after.adds_stop(before, corner) { effect.is_of(homes, before, after, limit) }
  }
}

spec fn outranks(first: Suggestion, second: Suggestion, candidates: [Stop]) -> Bool {
  if first.effect.gain != second.effect.gain { return first.effect.gain > second.effect.gain }
  if first.effect.shorter != second.effect.shorter {
    return first.effect.shorter > second.effect.shorter
  }

  appears_before(candidates, first.stop, second.stop)
}

spec fn is_best_first(listed: [Suggestion], candidates: [Stop]) -> Bool {
  every later in 0..listed.size {
    every earlier in 0..later { outranks(listed[earlier], listed[later], candidates) }
  }
}

// The list has each candidate that would shorten someone's walk, as often as it's marked, with its
// true effect and in order. It has nothing else.
pub spec fn is_shortlist(
  listed: [Suggestion],
  candidates: [Stop],
  homes: [Home],
  before: Trips,
  limit: Minutes,
) -> Bool {
  is_best_first(listed, candidates)
    and (every each in listed {
      candidates.has(each.stop)
        and each.effect.gain >= 0
        and each.effect.shorter > 0
        and is_effect_of(each.effect, each.stop.corner, homes, before, limit)
    })
    and every candidate in candidates {
      every after: Trips {
        if after.adds_stop(before, candidate.corner)
            and residents_quicker(homes, after, before) > 0 {
          listed.count(each => each.stop == candidate) == candidates.count_of(candidate)
        }
      }
    }
}

proof fn filter_keeps_helpful(ranked: [Suggestion], stop: Stop) {
  require every each in ranked { each.stop != stop or each.effect.shorter > 0 }
  claim ranked.filter(each => each.effect.shorter > 0).count(each => each.stop == stop)
    == ranked.map(each => each.stop).count_of(stop)
}

// That includes the candidates that were left off the list, even if all of them were.
pub proof fn no_candidate_gains_more(
  listed: [Suggestion],
  candidates: [Stop],
  rival: Stop,
  homes: [Home],
  before: Trips,
  after: Trips,
  limit: Minutes,
) {
  require is_shortlist(listed, candidates, homes, before, limit)
  require candidates.has(rival), after.adds_stop(before, rival.corner)
  claim residents_within(homes, after, limit)
    <= residents_within(homes, before, limit) + (listed.first()?.effect.gain else 0)

  // Only those whose time is shortened can gain, so a candidate that isn't listed gains nobody.
  prove residents_within(homes, after, limit)
    <= residents_within(homes, before, limit) + residents_quicker(homes, after, before)

  if residents_quicker(homes, after, before) > 0 {
    at = listed.find_where(each => each.stop == rival) else return
    prove listed[at].effect.is_of(homes, before, after, limit)
  }
}
