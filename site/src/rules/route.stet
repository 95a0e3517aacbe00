// The route of the number 8. Distances along it are in milliseconds of driving.

pub const street_ms = 6000
pub const length_ms = street_ms * Street.all.size

// Each street begins with a corner, which takes this long to round.
const corner_ms = 3000

// `turn` is how far the street's corner swings the sun along its arch. The rest of the street
// swings it gently by `bend`, so that a patch which just missed somebody creeps onto them.
pub table Street | title: Str          | turn: Int | bend: Int {
  bolster        | "Bolster Lane"      | -1700     | -200
  nod            | "Great Nod Street"  | 3400      | -200
  valance        | "Valance Circus"    | 3500      | 500
  springs        | "Pocket Springs"    | -3500     | 300
  eiderdown      | "Upper Eiderdown"   | -3000     | 400
  winks          | "Forty Winks"       | 3600      | -500
  divan          | "St Divan’s"        | -1100     | -200
  ticking        | "Ticking Broadway"  | 3800      | -300
  tog            | "Tog End"           | 1400      | -200
  headboard      | "Headboard Green"   | -3100     | -300
  snoring        | "Little Snoring"    | -4100     | -300
  bedfordshire   | "Bedfordshire Hill" | 1200      | 500
}

pub fn street_at(road_ms: Int) -> Street {
  Street.all[min(road_ms / street_ms, Street.all.size - 1)]
}

// How far the road so far has swung the sun.
pub fn heading_at(road_ms: Int) -> Int {
  Street.all.sum(street => {
    driven_ms = (road_ms - Int(street) * street_ms).clamp(0, street_ms)
    rounded_ms = min(driven_ms, corner_ms)
    street.turn * rounded_ms / corner_ms
      + street.bend * (driven_ms - rounded_ms) / (street_ms - corner_ms)
  })
}

expect street_at(5999) == :bolster and street_at(6000) == :nod
expect street_at(72_000) == :bedfordshire
expect heading_at(0) == 0 and heading_at(1500) == -850 and heading_at(12_000) == 1300
