import ../rules/tune { Glass }

pub data Tint { hue: F64, saturation: F64, lightness: F64 }

pub const lead = "#140f1a"
pub const gilt = Tint(43.0, 92.0, 56.0)
pub const ivory = Tint(44.0, 70.0, 86.0)
pub const oak = Tint(26.0, 60.0, 36.0)
pub const slate = Tint(252.0, 18.0, 26.0)
pub const leaf = Tint(118.0, 55.0, 42.0)

pub table of(glass: Glass) -> Tint {
  :ruby      => Tint(354.0, 92.0, 50.0)
  :amber     => Tint(25.0, 100.0, 53.0)
  :gold      => Tint(51.0, 100.0, 54.0)
  :emerald   => Tint(135.0, 78.0, 41.0)
  :turquoise => Tint(180.0, 88.0, 47.0)
  :sapphire  => Tint(220.0, 96.0, 57.0)
  :violet    => Tint(272.0, 86.0, 60.0)
  :pink      => Tint(324.0, 96.0, 70.0)
}

pub fn Tint.new(hue: F64, saturation: F64, lightness: F64) -> Tint {
  Tint { hue, saturation, lightness }
}

pub fn Tint.lighter(self, by: F64) -> Tint { Tint { ..self, lightness: @lightness + by } }
pub fn Tint.darker(self, by: F64) -> Tint { @lighter(-by) }

pub fn Tint.css(self, opacity: F64 = 1.0) -> Text {
  "hsl({@hue.round()} {@saturation.round()}% {@lightness.round()}% / {opacity.to_fixed(3)})"
}
