// Outlines, in the notation of SVG paths.
import math { pi, tau }
import ../rules/point { Point, polar }

pub fn xy(spot: Point) -> Text { "{spot.x.to_fixed(1)} {spot.y.to_fixed(1)}" }

pub fn oval(x: F64, y: F64, across: F64, down: F64) -> Text {
  half = "A{across} {down} 0 1 1"
  "M{x - across} {y} {half} {x + across} {y} {half} {x - across} {y} Z"
}

pub fn circle(center: Point, radius: F64) -> Text { oval(center.x, center.y, radius, radius) }

pub fn box(left: F64, top: F64, width: F64, height: F64) -> Text {
  "M{left} {top} h{width} v{height} h{-width} Z"
}

pub fn line(points: [Point]) -> Text { "M{points.map(xy).join(" L")}" }
pub fn polygon(corners: [Point]) -> Text { "{line(corners)} Z" }

// The part of a ring round the origin that's between two angles.
pub fn sector(inner: F64, outer: F64, from: F64, to: F64) -> Text {
  "M{xy(polar(outer, from))} A{outer} {outer} 0 0 1 {xy(polar(outer, to))} "
    + "L{xy(polar(inner, to))} A{inner} {inner} 0 0 0 {xy(polar(inner, from))} Z"
}

// Part `number` of a ring that's cut into `count`, clockwise from the top.
pub fn wedge(inner: F64, outer: F64, number: Int, count: Int) -> Text {
  sector(inner, outer, tau * F64(number) / F64(count), tau * F64(number + 1) / F64(count))
}

pub fn quatrefoil(center: Point, radius: F64, tilt: F64 = 0.0) -> Text {
  cusps = List.filled_by(
    5,
    at => xy(center.plus(polar(radius * 0.55, tilt + pi / 4.0 + F64(at) * pi / 2.0))),
  )
  lobe = radius * 0.43
  "M{cusps.join(" A{lobe} {lobe} 0 1 1 ")} Z"
}
