// The ways to cut, lead and paint glass.
import browser
import random
import ../rules/point { Point, polar }
import ../viewport { Area }
import ./layer { Pen }
import ./shapes
import ./tint { Tint }

pub fn fill(pen: Pen, outline: Str, color: Str) {
  pen.fill_style = color
  pen.fill(Path2D(outline))
}

pub fn stroke(pen: Pen, outline: Str, width: F64, color: Str = tint.lead) {
  pen.stroke_style = color
  pen.line_width = width
  pen.stroke(Path2D(outline))
}

// One leaded piece. It darkens toward its edges, which makes it seem lit from behind.
pub fn piece(pen: Pen, outline: Str, color: Tint, lead: F64 = 2.6) {
  inside(pen, outline, () => {
    fill(pen, outline, color.lighter(5.0).css())
    for width in [7.0, 4.5, 2.5] {
      stroke(pen, outline, width * lead, color: color.darker(20.0).css(opacity: 0.17))
    }
  })

  stroke(pen, outline, lead)
}

pub fn inside(pen: Pen, outline: Str, paint: fn()) {
  pen.save()
  pen.clip(Path2D(outline))
  paint()
  pen.restore()
}

// Covers an area with irregular shards that are about `size` across, and no two quite one color.
pub fn mosaic(pen: Pen, area: Area, size: F64, color_at: fn(Point) -> Tint) {
  for row in (area.top / size - 2.0).to_int_clamped()..=(area.bottom() / size
      + 1.0).to_int_clamped() {
    for column in (area.left / size - 2.0).to_int_clamped()..=(area.right() / size
        + 1.0).to_int_clamped() {
      var rng = random.stream(row, column)
      color = color_at(nucleus(column, row).times(size)).lighter(rng.float() * 15.0 - 7.5)
      outline = shapes.polygon(shard(column, row).map(corner => corner.times(size)))
      piece(pen, outline, Tint { ..color, hue: color.hue + rng.float() * 16.0 - 8.0 }, lead: 2.4)
    }
  }
}

// A point that's somewhere in this square of a grid, and always the same.
fn nucleus(column: Int, row: Int) -> Point {
  var rng = random.stream(column, row)
  Point(F64(column) + 0.85 * rng.float(), F64(row) + 0.85 * rng.float())
}

// The corners of the region that's nearer to this square's nucleus than to its neighbors'.
fn shard(column: Int, row: Int) -> List<Point> {
  center = nucleus(column, row)
  var corners = List.filled_by(4, at => center.plus(polar(2.5, F64(at) * 1.57)))
  for down in -1..=1 {
    for across in -1..=1 {
      if (across, down) != (0, 0) {
        corners = trimmed(corners, center, nucleus(column + across, row + down))
      }
    }
  }

  corners
}

// Cuts off the part of a polygon that's nearer to `rival` than to `center`.
fn trimmed(corners: [Point], center: Point, rival: Point) -> List<Point> {
  excess = corners.map(corner => corner.distance(center).powi(2) - corner.distance(rival).powi(2))
  var kept = List<Point>()
  for at, corner in corners {
    next = (at + 1) % corners.size
    if excess[at] <= 0.0 { kept.push(corner) }
    if excess[at] * excess[next] < 0.0 {
      kept.push(corner.toward(corners[next], excess[at] / (excess[at] - excess[next])))
    }
  }

  kept
}

// Adds the streaks and bubbles of hand-blown glass to whatever has been painted in an area.
pub fn weather(pen: Pen, area: Area) {
  var rng = random.new(8)
  pen.save()
  pen.global_composite_operation = :source_atop
  for count in 0..(area.width * area.height / 260.0).to_int_clamped() {
    (x, y) = (area.left + area.width * rng.float(), area.top + area.height * rng.float())
    is_bubble = count % 2 == 0
    thickness = if is_bubble { 0.5 + rng.float() } else { 1.0 + 4.0 * rng.float() }
    length = if is_bubble { thickness } else { 8.0 + 26.0 * rng.float() }
    pen.fill_style = if count % 4 == 1 {
      "#1000200d"
    } else if is_bubble {
      "#ffffff22"
    } else {
      "#ffffff09"
    }

    pen.begin_path()
    pen.ellipse(x, y, length, thickness, -0.9, 0, 6.3)
    pen.fill()
  }

  pen.restore()
}

// Adds light that's strongest at `center` and fades to nothing at `radius`.
pub fn glow(pen: Pen, center: Point, radius: F64, color: Tint, strength: F64) {
  light = pen.create_radial_gradient(center.x, center.y, 0, center.x, center.y, radius)
  light.add_color_stop(0, color.css(opacity: strength))
  light.add_color_stop(0.45, color.css(opacity: strength * 0.4))
  light.add_color_stop(1, color.css(opacity: 0.0))
  pen.save()
  pen.global_composite_operation = :lighter
  pen.fill_style = light
  pen.fill_rect(center.x - radius, center.y - radius, 2.0 * radius, 2.0 * radius)
  pen.restore()
}

pub fn letter(pen: Pen, words: Str, center: Point, size: F64, widest: F64, color: Str = tint.lead) {
  pen.font = "bold {size}px Palatino, 'Palatino Linotype', Georgia, 'Liberation Serif', serif"
  pen.text_align = :center
  pen.fill_style = color
  pen.fill_text(words, center.x, center.y + size * 0.33, max_width: widest)
}
