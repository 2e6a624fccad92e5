// Finds the best next stop among the candidates.
import ./reach { Comparison, Minutes }
import ./town { Home, Stop }
import ./walks { Walks }

// `effect` is against the proposal as it stands, and not against today.
pub data Suggestion { stop: Stop, effect: Comparison }

fn effect_of(corner: Size, homes: [Home], walks: Walks, limit: Minutes) -> Comparison {
  reach.compare(homes, walks, walks.with_stops([corner]), limit)
}

// The best comes first: the one that brings most residents within the limit, then the one that
// shortens most walks, and then the one that was marked first.
pub fn rank(candidates: [Stop], homes: [Home], walks: Walks, limit: Minutes) -> List<Suggestion> {
  claim result.size == candidates.size
  claim every each in result {
    candidates.has(each.stop) and each.effect == effect_of(each.stop.corner, homes, walks, limit)
  }

  claim every rival in candidates {
    effect_of(rival.corner, homes, walks, limit).gain <= result[0].effect.gain
  }

  candidates
    .map(stop => Suggestion { stop, effect: effect_of(stop.corner, homes, walks, limit) })
    .sorted_by(each => (-each.effect.gain, -each.effect.shorter))
}
