// Paints one frame at the terminus. The versions assemble in the order that they were caught, each
// traveling out from its parent along its lead while its petals unfurl.
import browser
import ../rules/lineage { Lineage }
import ../rules/point { Point, origin, polar }
import ../rules/ride { rose_ms }
import ../rules/rose { Roundel }
import ../viewport { Viewport }
import ./glazier { glow, inside, stroke }
import ./halo
import ./layer { Layer, Pen, placed }
import ./motion { Pulse, ease, progress }
import ./shapes
import ./tint { gilt }
import ./tracery { Petal }

const travel_ms = 1000
const assembly_ms = rose_ms - travel_ms
const silver = "#c4c6dc"

pub type RoseScene {
  pub readonly lineage: Lineage,
  pub readonly viewport: Viewport,
  roundels: List<Roundel>,
  petals: List<Petal>,
  wall: Layer,
  radiance: Layer,
  corolla: Layer,
  medallions: List<Layer>,
}

pub fn RoseScene.new(lineage: Lineage, roundels: [Roundel], viewport: Viewport) -> RoseScene {
  RoseScene {
    lineage,
    viewport,
    roundels,
    petals: tracery.petals(roundels),
    wall: tracery.wall(viewport),
    radiance: tracery.radiance(roundels, viewport),
    corolla: tracery.corolla(roundels, viewport.scale),
    medallions: roundels.map(roundel => tracery.medallion(roundel, viewport.scale)),
  }
}

// `ancestry` is the featured version and its forebears, whose leads are gilded.
pub fn RoseScene.paint(self, pen: Pen, age_ms: Int, ancestry: [Size], pulse: Pulse) {
  @paint_wall(pen, age_ms)
  @paint_petals(pen, age_ms)
  leads = List.filled_by(@roundels.size, number => @lead_so_far(number, age_ms))
  paint_leads(pen, leads, 16.0, 6.0, silver)
  paint_leads(pen, ancestry.map(number => leads[number]), 19.0, 9.0, gilt.lighter(28.0).css())
  for number, lead in reverse leads {
    placed(pen, lead[lead.size - 1], () => {
      @medallions[number].draw(pen)
      if ancestry.first() == number { paint_spotlight(pen, @roundels[number], pulse) }
    })
  }
}

// The finished rose alone, for a picture that's painted just once.
pub fn paint_still(pen: Pen, roundels: [Roundel], scale: F64) {
  tracery.corolla(roundels, scale).draw(pen)
  paint_leads(pen, roundels[1..].map(roundel => roundel.lead), 19.0, 9.0, silver)
  for roundel in roundels {
    placed(pen, roundel.center(), () => tracery.medallion(roundel, scale).draw(pen))
  }
}

// How far along its lead a version has come, from 0 to 1.
fn RoseScene.arrival(self, number: Size, age_ms: Int) -> F64 {
  ease(progress(age_ms - assembly_ms * number / @roundels.size, travel_ms))
}

// A version that hasn't set out yet waits, hidden, behind the original.
fn RoseScene.lead_so_far(self, number: Size, age_ms: Int) -> List<Point> {
  lead = @roundels[number].lead
  length = (F64(lead.size) * @arrival(number, age_ms)).to_int_clamped(low: 0, high: lead.size)
  if length == 0 { [origin] } else { lead[..length] }
}

fn RoseScene.paint_wall(self, pen: Pen, age_ms: Int) {
  @wall.draw(pen)
  pen.save()
  pen.global_composite_operation = :lighter
  pen.global_alpha =
    progress(age_ms - assembly_ms / 2, assembly_ms) * (0.85 + 0.15 * (F64(age_ms) / 900.0).sin())
  @radiance.draw(pen)
  pen.restore()
}

fn RoseScene.paint_petals(self, pen: Pen, age_ms: Int) {
  if age_ms >= rose_ms {
    @corolla.draw(pen)
  } else {
    unfurled = @petals.map(
      petal => shapes.sector(
        0.0,
        tracery.rim * @arrival(petal.number, age_ms),
        petal.from,
        petal.to,
      )
    )
    inside(pen, unfurled.join(" "), () => @corolla.draw(pen))
  }

  // The sun wanders slowly round behind the glass.
  glow(
    pen,
    polar(290.0, F64(age_ms) / 2600.0),
    300.0,
    gilt.lighter(20.0),
    0.3 * progress(age_ms, assembly_ms),
  )
}

fn paint_leads(pen: Pen, leads: [List<Point>], width: F64, shine_width: F64, shine: Str) {
  outline = leads.map(lead => shapes.line(lead)).join(" ")
  stroke(pen, outline, width)
  stroke(pen, outline, shine_width, color: shine)
}

fn paint_spotlight(pen: Pen, roundel: Roundel, pulse: Pulse) {
  ring = shapes.circle(origin, roundel.radius * 1.08 + 3.0)
  stroke(pen, ring, 11.0)
  stroke(pen, ring, 6.0, color: gilt.lighter(28.0).css())
  at = pulse.pane else return
  spot = polar(roundel.radius * 0.7, halo.wheel_angle(F64(at) + 0.5))
  glow(
    pen,
    spot,
    roundel.radius * 0.45,
    tint.of(roundel.version.tune[at].glass).lighter(18.0),
    0.8 * pulse.loudness,
  )
}
