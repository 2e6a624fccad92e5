// Finds the best next stop among the candidates.
part suggest_rules

import ./reach { Comparison, Minutes }
import ./town { Home, Stop }
import ./trips { Trips }

// `effect` is against the proposal as it stands, and not against today.
pub data Suggestion { stop: Stop, effect: Comparison }

fn effect_of(corner: Size, homes: [Home], trips: Trips, limit: Minutes) -> Comparison {
  claim is_effect_of(result, corner, homes, trips, limit)
  claim 0 <= result.gain <= result.shorter

  after = trips.with_stop(corner)
  effect = reach.compare(homes, trips, after, limit)
  prove every other: Trips {
    if other.adds_stop(trips, corner) { effect.is_of(homes, trips, other, limit) }
  } by {
    reach.compares_alike(effect, homes, trips, after, other, limit)
  }

  effect
}

// The best comes first: the one that brings most residents within the limit, then the one that
// shortens most walks, and then the one that was marked first.
fn rank(candidates: [Stop], homes: [Home], trips: Trips, limit: Minutes) -> List<Suggestion> {
  claim is_permutation(result.map(each => each.stop), candidates)
  claim every each in result {
    is_effect_of(each.effect, each.stop.corner, homes, trips, limit)
      and 0 <= each.effect.gain <= each.effect.shorter
  }

  claim is_best_first(result, candidates)

  candidates
    .map(stop => Suggestion { stop, effect: effect_of(stop.corner, homes, trips, limit) })
    .sorted_by(each => (-each.effect.gain, -each.effect.shorter))
}

// The ranking, without the candidates that would shorten nobody's walk.
pub fn shortlist(
  candidates: [Stop],
  homes: [Home],
  trips: Trips,
  limit: Minutes,
) -> List<Suggestion> {
  claim is_shortlist(result, candidates, homes, trips, limit)

  ranked = rank(candidates, homes, trips, limit)
  helpful = ranked.filter(each => each.effect.shorter > 0)
  prove every candidate in candidates {
    if every each in ranked { each.stop != candidate or each.effect.shorter > 0 } {
      helpful.count(each => each.stop == candidate) == candidates.count_of(candidate)
    }
  } by {
    filter_keeps_helpful(ranked, candidate)
  }

  helpful
}
