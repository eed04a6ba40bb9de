// Grades, and the blends that are made by mixing ore. There are no fractions here: a level is a
// whole number of steps, so 62.15% iron is 6215, and 0.078% phosphorus is 78.
import json { Json }

pub type Tons = Int where 0 <= it <= 1_000_000
pub type Level = Int where 0 <= it <= 10_000

// Buyers want more iron, and less of the other two.
pub table Element | label: Str   | symbol: Str | decimals: Int | is_impurity: Bool {
  iron            | "Iron"       | "Fe"        | 2             | false
  silica          | "Silica"     | "SiO₂"      | 2             | true
  phosphorus      | "Phosphorus" | "P"         | 3             | true
}

pub data Grade { iron: Level, silica: Level, phosphorus: Level }
pub Grade is Json

pub fn Grade.level(self, element: Element) -> Level {
  match element {
    :iron => @iron
    :silica => @silica
    :phosphorus => @phosphorus
  }
}

// Some tons of ore that all have the same grade.
pub data Part { tons: Tons, grade: Grade }

pub spec fn weight(parts: [Part]) -> Int { parts.sum(part => part.tons) }

// How much of an element the parts hold between them, in tons times steps.
pub spec fn content(parts: [Part], element: Element) -> Int {
  parts.sum(part => part.tons * part.grade.level(element))
}

// The grade of the parts once they're mixed, or none if they weigh nothing.
pub fn blend(parts: [Part]) -> Grade? {
  claim (result is none) == (weight(parts) == 0)
  claim if result is some(mixed) {
    every element: Element {
      is_mean(mixed.level(element), content(parts, element), weight(parts), element)
    }
  }

  if parts.sum(part => part.tons) == 0 { return none }
  Grade {
    iron: mean(parts, :iron),
    silica: mean(parts, :silica),
    phosphorus: mean(parts, :phosphorus),
  }
}

// A mean is rounded against the seller, iron down and impurities up. So a figure that's shown
// meets a limit just when the exact mean does.
pub spec fn is_mean(level: Int, held: Int, tons: Int, element: Element) -> Bool {
  if element == :iron {
    level * tons <= held < (level + 1) * tons
  } else {
    (level - 1) * tons < held <= level * tons
  }
}

// Only one level is the mean.
pub proof fn mean_is_rounded(level: Int, held: Int, tons: Int, element: Element) {
  about is_mean
  claim if tons > 0 and is_mean(level, held, tons, element) {
    level == if element == :iron { held.floor_div(tons) } else { held.ceil_div(tons) }
  }
}

fn mean(parts: [Part], element: Element) -> Level {
  proved require weight(parts) > 0
  claim is_mean(result, content(parts, element), weight(parts), element)

  tons = parts.sum(part => part.tons)
  held = parts.sum(part => part.tons * part.grade.level(element))
  if element.is_impurity { held.ceil_div(tons) } else { held / tons }
}

// Mixing never makes ore richer than its richest part, or poorer than its poorest.
pub proof fn blend_lies_between(parts: [Part], element: Element, low: Level, high: Level) {
  require every part in parts { low <= part.grade.level(element) <= high }
  claim if blend(parts) is some(mixed) { low <= mixed.level(element) <= high }

  content_lies_between(parts, element, low, high)
}

proof fn content_lies_between(parts: [Part], element: Element, low: Level, high: Level) {
  require every part in parts { low <= part.grade.level(element) <= high }
  claim low * weight(parts) <= content(parts, element) <= high * weight(parts)

  last = parts.last() else return
  rest = parts[..parts.size - 1]
  content_lies_between(rest, element, low, high)
  prove weight(parts) == weight(rest) + last.tons
  prove content(parts, element) == content(rest, element) + last.tons * last.grade.level(element)
  prove low * last.tons <= last.tons * last.grade.level(element) <= high * last.tons
}
