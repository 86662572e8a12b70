// How one horse moves. Poles are always listed oldest first.
import ./field { Field }
import ./geometry { Square, distance_squared, quarter_turn }

pub type Swing =
  | no_pole
  | completed(pole: Square, landing: Square)
  | blocked(pole: Square, obstacle: Square)  // The obstacle is the first that the arc meets.

pub fn Swing.end(self, start: Square) -> Square {
  if self is :completed(_, landing) { landing } else { start }
}

// No pole is nearer to `start` than this one, and no older pole is as near.
spec fn is_chosen(poles: [Square], index: Int, start: Square) -> Bool {
  0 <= index < poles.size and every other in 0..poles.size {
    distance = distance_squared(start, poles[index])
    rival = distance_squared(start, poles[other])
    distance < rival or (distance == rival and index <= other)
  }
}

spec fn is_in_the_way(land: Field, start: Square, pole: Square, square: Square) -> Bool {
  geometry.is_on_arc(square, start, pole) and field.is_obstacle(land.terrain(square))
}

spec fn meets_obstacle(land: Field, start: Square, pole: Square) -> Bool {
  any square: Square { is_in_the_way(land, start, pole, square) }
}

// The whole rule for a horse that began a turn on `start` and finished it on `end`.
pub spec fn follows_rule(land: Field, poles: [Square], start: Square, end: Square) -> Bool {
  if poles.is_empty() { return end == start }
  any index in 0..poles.size {
    is_chosen(poles, index, start)
      and if meets_obstacle(land, start, poles[index]) {
        end == start
      } else {
        geometry.is_quarter_turn(start, end, poles[index])
      }
  }
}

// The whole of what players are told about a swing from `start`.
pub spec fn is_true_report(land: Field, poles: [Square], start: Square, report: Swing) -> Bool {
  match report {
    :no_pole => poles.is_empty()
    :completed(pole, landing) => is_chosen_pole(poles, pole, start)
      and not meets_obstacle(land, start, pole)
      and geometry.is_quarter_turn(start, landing, pole)
    :blocked(pole, obstacle) =>
      is_chosen_pole(poles, pole, start) and is_first_obstacle(land, start, pole, obstacle)
  }
}

spec fn is_chosen_pole(poles: [Square], pole: Square, start: Square) -> Bool {
  any index in 0..poles.size { poles[index] == pole and is_chosen(poles, index, start) }
}

spec fn is_first_obstacle(land: Field, start: Square, pole: Square, obstacle: Square) -> Bool {
  is_in_the_way(land, start, pole, obstacle) and every other: Square {
    if is_in_the_way(land, start, pole, other) { not geometry.comes_before(other, obstacle, pole) }
  }
}

fn nearest_pole(poles: [Square], start: Square) -> Int? {
  claim if result is some(index) { is_chosen(poles, index, start) } else { poles.is_empty() }

  poles.find_min_by(pole => distance_squared(start, pole))
}

pub fn swing(land: Field, poles: [Square], start: Square) -> Swing {
  claim follows_rule(land, poles, start, result.end(start))
  claim is_true_report(land, poles, start, result)

  // No horse is left in a hedge, in a pond or over the fence.
  claim if result is :completed(_, landing) { not field.is_obstacle(land.terrain(landing)) }

  pole = poles[nearest_pole(poles, start) else return :no_pole]
  arc = geometry.arc(start, pole)
  if arc.first_where(square => field.is_obstacle(land.terrain(square))) is some(obstacle) {
    return :blocked(pole, obstacle)
  }

  :completed(pole, quarter_turn(start, pole))
}

// Where `swing` leaves a horse. A computer rider asks this thousands of times in a turn, mostly of
// long arcs that are slow to trace, so it first looks for any obstacle that's quick to find.
pub fn destination(land: Field, poles: [Square], start: Square) -> Square {
  claim result == swing(land, poles, start).end(start)

  pole = poles[nearest_pole(poles, start) else return start]
  is_plainly_blocked = not field.is_inside(quarter_turn(start, pole))
    or land.hedges.any(hedge => geometry.is_on_arc(hedge, start, pole))
  if is_plainly_blocked { start } else { swing(land, poles, start).end(start) }
}
