// Compares the rules' landings with the very outlines that a face and a coat are cut from.
import ../rules/light { Light }
import ../rules/plan { Plan, seat_count }
import ../rules/point { origin }
import ../rules/sun { arch_steps }

// The lead round a piece of glass reaches this far outside its outline.
const half_lead = 1.3

// The spot that's this far along a Bézier curve.
fn on_curve(controls: [Point], share: F64) -> Point {
  if controls.size == 1 { return controls[0] }
  on_curve(
    List.filled_by(controls.size - 1, at => controls[at].toward(controls[at + 1], share)),
    share,
  )
}

// The control points of each side of an outline, which has only absolute commands.
fn sides(outline: Str) -> List<List<Point>> {
  var spaced = Text(outline)
  for command in ["M", "L", "H", "V", "Q", "C", "Z"] {
    spaced = spaced.replace(command, ";{command} ")
  }

  var found = List<List<Point>>(), here = origin
  for command in spaced[1..].split(';') {
    numbers = command[1..].split(' ')
      .list()
      .filter(word => not word.is_empty())
      .map(word => { word.to_float() else panic("{word} isn't a number") })

    ahead: List<Point> = match command[0] {
      'H' => [Point(numbers[0], here.y)]
      'V' => [Point(here.x, numbers[0])]
      'Z' => [found[0][0]]
      else => List.filled_by(numbers.size / 2, at => Point(numbers[2 * at], numbers[2 * at + 1]))
    }

    if command[0] != 'M' { found.push([here] + ahead) }
    here = ahead[ahead.size - 1]
  }

  found
}

// Spots along every edge of the face and of both halves of the coat, this many to each side.
pub fn seams(steps: Int) -> List<Point> {
  spots = spots_along(head.face_outline, steps)
  half = CoatPart.all.flat_map(part => spots_along(part.outline, steps))
  spots + half + half.map(spot => Point(-spot.x, spot.y))
}

fn spots_along(outline: Str, steps: Int) -> List<Point> {
  sides(outline).flat_map(side => List.filled_by(steps, at => on_curve(side, F64(at) / F64(steps))))
}

// A coat's pieces are narrow, so a heart that's inside one touches a seam too. A face is wider.
fn distance_from_glass(edges: [Point], offset: Point) -> F64 {
  if offset.length() < 28.0 { return 0.0 }
  edges.map(spot => spot.distance(offset)).min() else panic("a figure has edges")
}

test "a patch lands just when its heart touches a painted face or coat, give or take 4" {
  set_time_limit(3m)
  plan = each(Plan.long, Plan.tall)
  edges = seams(16)
  for bearing in 0..=arch_steps {
    light = Light { plan, sun: sun.place(plan, bearing) }
    for from in 0..seat_count {
      for seat in 0..seat_count {
        offset = light.patch(from).minus(plan.face(seat))
        is_far = offset.x.abs() > 100.0 or not (-70.0 < offset.y < 200.0)
        gap = if is_far { F64.infinity() } else { distance_from_glass(edges, offset) }
        expect if light.lands(from, seat) { gap <= 28.0 } else { gap - half_lead > 20.0 }
      }
    }
  }
}
