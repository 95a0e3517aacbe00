// The route of the number 8. Distances along it are in milliseconds of driving.

pub const street_ms = 8000
pub const length_ms = street_ms * Street.all.size

// Each street begins with a corner, which takes this long to round.
const corner_ms = 3500

// `turn` is how far the street's corner swings the sun along its arch. The rest of the street
// swings it gently by `bend`, so that a patch which just missed somebody creeps onto them.
pub table Street | title: Str          | turn: Int | bend: Int {
  bolster        | "Bolster Lane"      | 2950      | -600
  nod            | "Great Nod Street"  | -1000     | 300
  valance        | "Valance Circus"    | -2800     | -600
  springs        | "Pocket Springs"    | 800       | 600
  eiderdown      | "Upper Eiderdown"   | 3400      | 500
  winks          | "Forty Winks"       | 2100      | 600
  snoring        | "Little Snoring"    | -1500     | -400
  bedfordshire   | "Bedfordshire Hill" | -2700     | -400
}

pub fn street_at(road_ms: Int) -> Street {
  Street.all[min(road_ms / street_ms, Street.all.size - 1)]
}

// How far the road so far has swung the sun.
pub fn heading_at(road_ms: Int) -> Int {
  Street.all.sum(street => {
    driven_ms = (road_ms - Int(street) * street_ms).clamp(0, street_ms)
    rounded_ms = min(driven_ms, corner_ms)
    street.turn * rounded_ms / corner_ms
      + street.bend * (driven_ms - rounded_ms) / (street_ms - corner_ms)
  })
}

expect street_at(7999) == :bolster and street_at(8000) == :nod
expect street_at(64_000) == :bedfordshire
expect heading_at(0) == 0 and heading_at(1750) == 1475 and heading_at(16_000) == 1650
