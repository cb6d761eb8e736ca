// The customers, and what each of them wants.
import ./likeness { Percent, Shape }
import ./outline { Millimeters, Outline, Point }
import ./rock { Rock }

pub table Order | customer: Str | shape: Shape | rock: Rock | least_kilos: Int {
  miller        | "Miller"      | :wheel       | :sandstone | 550
  duchess       | "Duchess"     | :egg         | :marble    | 650
  giant         | "Giant"       | :wedge       | :slate     | 450
  abbot         | "Abbot"       | :egg         | :limestone | 850
  carter        | "Carter"      | :wheel       | :granite   | 650
  admiral       | "Admiral"     | :wedge       | :flint     | 550
}

pub type Stars = Int where 0 <= it <= 3

// The likeness that earns each star.
pub const star_marks: List<Percent> = [60, 72, 82]

pub type Verdict = too_light | unlike | sold(Stars)

pub fn Verdict.stars(self) -> Stars {
  if self is :sold(stars) { stars } else { 0 }
}

pub fn Order.verdict(self, likeness: Percent, kilos: Int) -> Verdict {
  claim (result is :sold(_)) == (kilos >= @least_kilos and likeness >= 60)
  claim (result == :too_light) == (kilos < @least_kilos)
  claim (result.stars() >= 1) == (result is :sold(_))
  claim (result.stars() >= 2) == (kilos >= @least_kilos and likeness >= 72)
  claim (result.stars() == 3) == (kilos >= @least_kilos and likeness >= 82)

  if kilos < @least_kilos { return :too_light }
  if likeness < star_marks[0] { return :unlike }
  :sold(if likeness < star_marks[1] { 1 } else if likeness < star_marks[2] { 2 } else { 3 })
}

pub proof fn a_better_stone_never_earns_less(
  order: Order,
  likeness: Percent,
  kilos: Int,
  closer: Percent,
  heavier: Int,
) {
  require closer >= likeness and heavier >= kilos
  claim order.verdict(closer, heavier).stars() >= order.verdict(likeness, kilos).stars()
}

// Every block is 40 cm thick, so a square meter of it weighs a tonne.
pub fn weigh(doubled_area: Int) -> F64 { F64(doubled_area) / 2000.0 }

// What the customer's scale says.
pub fn whole_kilos(stone: Outline) -> Int { weigh(stone.doubled_area).round().to_int_clamped() }

pub fn Order.block(self) -> Outline {
  corners = quarried(self).map(((x, y)) => Point { x, y })
  Outline.of(corners) else panic("a quarried block isn't one piece")
}

table quarried(order: Order) -> List<(Millimeters, Millimeters)> {
  :miller  => [(-620, -420), (60, -520), (650, -400), (560, 450), (-180, 500), (-680, 380)]
  :duchess => [(-740, -420), (150, -500), (680, -470), (720, 430), (-80, 480), (-760, 390)]
  :giant   => [(-720, -470), (-100, -480), (700, -330), (760, 420), (40, 470), (-700, 440)]
  :abbot   => [(-600, -520), (520, -560), (620, 60), (500, 540), (-560, 500)]
  :carter  => [(-720, -300), (-100, -520), (740, -440), (620, 380), (-560, 500)]
  :admiral => [(-700, -460), (620, -400), (760, 280), (0, 450), (-660, 440)]
}
