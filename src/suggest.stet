// Finds the best next stop among the candidates.
part suggest_rules

import ./reach { Comparison, Minutes }
import ./town { Home, Stop }
import ./walks { Walks }

// `effect` is against the proposal as it stands, and not against today.
pub data Suggestion { stop: Stop, effect: Comparison }

fn effect_of(corner: Size, homes: [Home], walks: Walks, limit: Minutes) -> Comparison {
  claim is_effect_of(result, corner, homes, walks, limit)
  claim 0 <= result.gain <= result.shorter

  after = walks.with_stops([corner])
  effect = reach.compare(homes, walks, after, limit)
  prove every other: Walks {
    if other.adds_stop(walks, corner) { effect.is_of(homes, walks, other, limit) }
  } by {
    reach.compares_alike(effect, homes, walks, after, other, limit)
  }

  effect
}

// The best comes first: the one that brings most residents within the limit, then the one that
// shortens most walks, and then the one that was marked first.
fn rank(candidates: [Stop], homes: [Home], walks: Walks, limit: Minutes) -> List<Suggestion> {
  claim is_permutation(result.map(each => each.stop), candidates)
  claim every each in result {
    is_effect_of(each.effect, each.stop.corner, homes, walks, limit)
      and 0 <= each.effect.gain <= each.effect.shorter
  }

  claim is_best_first(result, candidates)

  candidates
    .map(stop => Suggestion { stop, effect: effect_of(stop.corner, homes, walks, limit) })
    .sorted_by(each => (-each.effect.gain, -each.effect.shorter))
}

// The ranking, without the candidates that would shorten nobody's walk.
pub fn shortlist(
  candidates: [Stop],
  homes: [Home],
  walks: Walks,
  limit: Minutes,
) -> List<Suggestion> {
  claim is_shortlist(result, candidates, homes, walks, limit)

  ranked = rank(candidates, homes, walks, limit)
  helpful = ranked.filter(each => each.effect.shorter > 0)
  prove every candidate in candidates {
    if every each in ranked { each.stop != candidate or each.effect.shorter > 0 } {
      helpful.count(each => each.stop == candidate) == candidates.count_of(candidate)
    }
  } by {
    filter_keeps_helpful(ranked, candidate)
  }

  helpful
}
