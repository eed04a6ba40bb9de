// What the port is built from, and the mines that feed it.
import json { Json }
import ./grade { Grade, Level, Tons }

// No mine's ore meets any contract by itself. Each is past a different limit.
pub table Mine | label: Str     | iron: Level | silica: Level | phosphorus: Level {
  karri        | "Mt Karri"     | 6450        | 300           | 115
  dingo        | "Dingo Range"  | 6150        | 620           | 55
  wattle       | "Wattle Creek" | 5800        | 360           | 45
}

pub Mine is Json

pub fn Mine.usual_grade(self) -> Grade {
  Grade { iron: @iron, silica: @silica, phosphorus: @phosphorus }
}

pub const pile_count = 4
pub type PileId = Int where 0 <= it < pile_count

pub const piles: List<PileId> = [0, 1, 2, 3]
const pile_letters: List<Text> = ["A", "B", "C", "D"]

pub fn letter(pile: PileId) -> Text { pile_letters[pile] }

// Each unloader's conveyor reaches three of the four piles. Rates are in tons a tick.
pub table Unloader | number: Int | rate: Tons | first_pile: PileId | last_pile: PileId {
  one              | 1           | 2000       | 0                  | 2
  two              | 2           | 1500       | 1                  | 3
}

pub Unloader is Json

pub fn Unloader.reaches(self, pile: PileId) -> Bool { @first_pile <= pile <= @last_pile }

pub data Route { unloader: Unloader, pile: PileId }
pub Route is Json

pub const berth_count = 2
pub const ship_loading_rate = 2500
