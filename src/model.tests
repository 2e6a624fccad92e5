// A slow, plain version of the numbers, written from README.md and NOTES.md. It uses the program's
// types, and none of its calculations.
import ./plan { Plan }
import ./reach { Comparison, Tally }
import ./suggest { Suggestion }
import ./town { Town }
import ./trips { Counting }
import ./ways { Mode, Way }

pub data Model { town: Town, plan: Plan, mode: Mode, limit: Int, counting: Counting = :to_the_bus }

pub fn Model.today(self) -> Model { Model { ..self, plan: Plan { stops: @town.stops } } }

pub fn Model.usable_ways(self) -> List<Way> {
  (@town.ways + @plan.crossings).filter(way => @mode != :step_free or way.kind != :stairs)
}

fn Model.step_ms(self, way: Way, from: Size, to: Size) -> Int {
  rise = @town.corners[to].elevation - @town.corners[from].elevation
  on_the_flat = way.length * if way.kind == :stairs { 16 } else { 8 }
  on_the_flat + 60 * max(rise, 0) + 20 * max(-rise - way.length / 10, 0)
}

// Each corner's milliseconds and stop, found by trying every way again and again.
pub fn Model.walks(self) -> Map<Size, (Int, Size)> {
  var best = Map<Size, (Int, Size)>()
  for number, stop in reverse @plan.stops { best[stop.corner] = (0, number) }
  for _ in @town.corners {
    for way in @usable_ways() {
      for (from, to) in [(way.from, way.to), (way.to, way.from)] {
        (ms, stop) = best.get(to) else continue
        walk: (Int, Size) = (ms + @step_ms(way, from, to), stop)
        if not best.has(from) or walk < best[from] { best[from] = walk }
      }
    }
  }

  best
}

// The same for the way home, which spreads from the stops in the direction that it's walked.
pub fn Model.walks_home(self) -> Map<Size, (Int, Size)> {
  var best = Map<Size, (Int, Size)>()
  for number, stop in reverse @plan.stops { best[stop.corner] = (0, number) }
  for _ in @town.corners {
    for way in @usable_ways() {
      for (from, to) in [(way.from, way.to), (way.to, way.from)] {
        (ms, stop) = best.get(from) else continue
        walk: (Int, Size) = (ms + @step_ms(way, from, to), stop)
        if not best.has(to) or walk < best[to] { best[to] = walk }
      }
    }
  }

  best
}

// Some corner's walk would be longer or gone, either way and in either view.
pub fn Model.is_lengthened_by(self, plan: Plan) -> Bool {
  Mode.all.any(mode => {
    (before, after) = (Model { ..self, mode }, Model { ..self, mode, plan })
    [(before.walks(), after.walks()), (before.walks_home(), after.walks_home())].any(
      ((was, now)) => {
        was.any((corner, walk) => not now.has(corner) or now[corner].0 > walk.0)
      }
    )
  })
}

// Each corner's milliseconds by the slowest walk that's counted. With no path, that's forever.
fn Model.times(self) -> List<Int> {
  var counted: List<Map<Size, (Int, Size)>> = [@walks()], times = List.filled(@town.corners.size, 0)
  if @counting == :both_ways { counted.push(@walks_home()) }
  for found in counted {
    for corner in 0..times.size {
      times[corner] =
        max(times[corner], found.get(corner).map(((ms, _)) => ms) else Int.max_value())
    }
  }

  times
}

pub fn Model.tally(self) -> Tally {
  (found, ways_home, times) = (@walks(), @walks_home(), @times())
  var counts = Tally { at_stop: @plan.stops.map(_ => 0), off_at_stop: @plan.stops.map(_ => 0) }
  for home in @town.homes {
    match found.get(home.corner) {
      none => counts.cut_off += home.residents
      some((ms, _)) if ms > @limit * 60_000 => counts.too_far += home.residents
      some(_) if times[home.corner] > @limit * 60_000 => counts.too_far_home += home.residents
      some((_, stop)) => {
        counts.at_stop[stop] += home.residents
        counts.off_at_stop[ways_home[home.corner].1] += home.residents
      }
    }
  }

  if @counting == :to_the_bus { counts.off_at_stop.clear() }
  counts
}

pub fn Model.against(self, earlier: Model) -> Comparison {
  (before, after) = (earlier.times(), @times())
  var counts = Comparison {}
  for home in @town.homes {
    (was, now) = (before[home.corner], after[home.corner])
    if now <= @limit * 60_000 < was { counts.gain += home.residents }
    if was <= @limit * 60_000 < now { counts.lose += home.residents }
    if now < was { counts.shorter += home.residents }
    if was < now { counts.longer += home.residents }
  }

  counts
}

pub fn Model.suggestions(self) -> List<Suggestion> {
  var listed = List<Suggestion>()
  for stop in @plan.candidates {
    effect = Model { ..self, plan: Plan { ..@plan, stops: @plan.stops + [stop] } }.against(self)
    place = listed.count(
      other => (other.effect.gain, other.effect.shorter) >= (effect.gain, effect.shorter)
    )
    if effect.shorter > 0 { listed.insert(place, Suggestion { stop, effect }) }
  }

  listed
}
