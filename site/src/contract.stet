// The blends that ships come for, and what it costs to miss one.
import ./grade { Element, Grade, Level, Part, Tons }

// The iron is the least that a buyer accepts, and each impurity is the most.
pub table Product | label: Str       | iron: Level | silica: Level | phosphorus: Level {
  standard        | "Standard fines" | 6160        | 440           | 90
  premium         | "Premium fines"  | 6300        | 420           | 107
  sinter          | "Sinter feed"    | 6090        | 520           | 76
  low_phos        | "Low-phos fines" | 6000        | 460           | 72
}

pub fn Product.limits(self) -> Grade {
  Grade { iron: @iron, silica: @silica, phosphorus: @phosphorus }
}

// How many steps the grade is on the wrong side of one limit.
pub fn Product.miss(self, found: Grade, element: Element) -> Int {
  over = found.level(element) - @limits().level(element)
  max(0, if element.is_impurity { over } else { -over })
}

pub fn Product.accepts(self, found: Grade) -> Bool {
  claim result
    == (found.iron >= @iron and found.silica <= @silica and found.phosphorus <= @phosphorus)

  Element.all.all(element => @miss(found, element) == 0)
}

pub const off_grade_cents_per_ton = 100

table cents_per_step(element: Element) -> Int {
  :iron       => 2
  :silica     => 2
  :phosphorus => 10
}

// The dollars that a buyer takes off: a flat rate for any miss, and more for each step of it.
pub fn Product.penalty(self, found: Grade, tons: Tons) -> Int {
  claim result >= 0
  claim (result == 0) == (@accepts(found) or tons == 0)
  claim result == @charge(found.iron, found.silica, found.phosphorus, tons)

  if @accepts(found) { return 0 }
  cents = @cents_for(found, :iron) + @cents_for(found, :silica) + @cents_for(found, :phosphorus)
  tons * (off_grade_cents_per_ton + cents) / 100
}

// The contract's terms, written out.
pub spec fn Product.charge(self, iron: Int, silica: Int, phosphorus: Int, tons: Int) -> Int {
  cents =
    2 * max(0, @iron - iron) + 2 * max(0, silica - @silica) + 10 * max(0, phosphorus - @phosphorus)
  if cents == 0 { 0 } else { tons * (100 + cents) / 100 }
}

fn Product.cents_for(self, found: Grade, element: Element) -> Int {
  @miss(found, element) * cents_per_step(element)
}

// Rounding never passes a cargo that misses its grade, and never fails one that meets it.
pub proof fn verdict_is_exact(product: Product, parts: [Part]) {
  claim if grade.blend(parts) is some(mixed) {
    product.accepts(mixed)
      == (grade.content(parts, :iron) >= product.iron * grade.weight(parts)
        and grade.content(parts, :silica) <= product.silica * grade.weight(parts)
        and grade.content(parts, :phosphorus) <= product.phosphorus * grade.weight(parts))
  }
}

// Nobody pays more for shipping better ore.
pub proof fn better_ore_costs_no_more(product: Product, better: Grade, worse: Grade, tons: Tons) {
  require better.iron >= worse.iron
  require better.silica <= worse.silica and better.phosphorus <= worse.phosphorus
  claim product.penalty(better, tons) <= product.penalty(worse, tons)
}
