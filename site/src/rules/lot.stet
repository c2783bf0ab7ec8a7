// The lots of Quillbrook University. `x` and `y` are meters from the campus's northwest corner.
pub table Lot | title: Str    | x: Int | y: Int {
  stadium     | "Stadium"     | 250    | 250
  field_house | "Field House" | 500    | 110
  maple       | "Maple Hall"  | 800    | 170
  garage      | "Garage"      | 490    | 370
  library     | "Library"     | 790    | 420
  science     | "Science"     | 510    | 620
  bookstore   | "Bookstore"   | 810    | 640
  riverside   | "Riverside"   | 170    | 540
}

const meters_a_minute = 80

// The paths run north to south and east to west, so nobody walks the diagonal.
pub fn Lot.meters_to(self, other: Lot) -> Int { (@x - other.x).abs() + (@y - other.y).abs() }

pub fn Lot.minutes_walk_to(self, other: Lot) -> Int { @meters_to(other).ceil_div(meters_a_minute) }

expect Lot.stadium.meters_to(:garage) == 360
expect Lot.stadium.minutes_walk_to(:garage) == 5
