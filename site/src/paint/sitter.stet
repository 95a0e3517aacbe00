// One passenger as they're painted: their figure, and their halo once they have one.
import browser
import math { pi, tau }
import ../rules/cabin { Mood, catch_ms }
import ../rules/lineage { Version }
import ../rules/passenger { Passenger }
import ../rules/point { Point, origin }
import ../rules/tune
import ./figure
import ./glazier { glow, letter, piece }
import ./halo
import ./head { Expression }
import ./layer { Layer, Pen, placed }
import ./motion { Pulse, ease, progress }
import ./tint

const bloom_ms = 500
const fanfare_ms = 2600

pub data Song { version: Version, aura: Layer, panes: Layer, patch: Layer, since_ms: Int }

pub type Sitter {
  ticket: Size,
  scale: F64,
  lit: Layer,
  shaded: Layer,
  pub readonly song: Song? = none,
}

pub fn Sitter.new(passenger: Passenger, scale: F64) -> Sitter {
  lit = figure.of(passenger, scale)
  Sitter { ticket: passenger.ticket, scale, shaded: figure.in_shade(lit, scale), lit }
}

pub fn Sitter.take_up(edit self, version: Version, since_ms: Int) {
  if @song?.version == version { return }
  @song = Song {
    version,
    aura: halo.aura(version.tune, @scale),
    panes: halo.panes(version.tune, @lit, @scale),
    patch: halo.patch(version.tune, @scale),
    since_ms,
  }
}

pub fn Sitter.fall_silent(edit self) { @song = none }

pub fn Sitter.paint(self, pen: Pen, mood: Mood, pulse: Pulse) {
  if @song is some(song) { song.aura.draw(pen) }
  if mood is :listening(_, ms) { dawning_halo(pen, progress(ms, catch_ms)) }
  if mood is :humming(_) { @lit.draw(pen) } else { @shaded.draw(pen) }
  head.express(pen, @expression(mood, pulse))
}

fn Sitter.expression(self, mood: Mood, pulse: Pulse) -> Expression {
  // Everyone fidgets to a clock of their own.
  own_ms = pulse.now_ms + @ticket * 1730
  match mood {
    :quiet if own_ms % 4700 > 4560 => :blinking
    :quiet => :bored((3.0 * (F64(own_ms) / 1500.0).sin()).clamp(-1.0, 1.0))
    :listening(_, _) => :startled
    :humming(_) => :singing(pulse.loudness)
  }
}

pub fn Sitter.paint_halo(self, pen: Pen, pulse: Pulse) {
  song = @song else return
  pen.save()
  if song.version.source is not none {
    pen.global_alpha *= ease(progress(pulse.now_ms - song.since_ms, bloom_ms))
  }

  song.panes.draw(pen)
  if pulse.pane is some(at) {
    color = tint.of(song.version.tune[at].glass).lighter(18.0)
    glow(pen, halo.pane_middle(at), 34.0, color, 0.85 * pulse.loudness)
  }

  pen.restore()
  song.paint_fanfare(pen, pulse.now_ms)
}

// A ring of gold that closes as the tune sinks in.
fn dawning_halo(pen: Pen, share: F64) {
  glow(pen, origin, 100.0, tint.gilt, share)
  pen.stroke_style = tint.gilt.lighter(24.0).css()
  pen.line_width = 5
  pen.begin_path()
  pen.arc(0, 0, halo.radius, -pi / 2.0 - share * tau / 3.0, -pi / 2.0 + share * tau / 3.0)
  pen.stroke()
}

// Just after a catch, the stained pane flares, and its misheard word floats up from it.
fn Song.paint_fanfare(self, pen: Pen, now_ms: Int) {
  at = @version.source?.pane else return
  age = progress(now_ms - @since_ms, fanfare_ms)
  if age >= 1.0 { return }
  color = tint.of(@version.tune[at].glass)
  glow(pen, halo.pane_middle(at), 90.0, color.lighter(10.0), 1.0 - age)
  placed(pen, Point(halo.pane_middle(at).x, -78.0 - 20.0 * ease(age)), () => {
    pen.global_alpha *= min(4.0 * (1.0 - age), 1.0)
    piece(pen, "M-46 -17 H46 L58 0 L46 17 H-46 L-58 0 Z", color.lighter(18.0), lead: 3.5)
    letter(pen, "♪ {tune.syllable(@version.tune, at)}", origin, 24.0, 92.0)
  })
}
