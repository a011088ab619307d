// The town, as it's seen from the north, so that the sun rises on the left.
import ./arc { Arc }
import ./vector { Vector }

pub const town_width = 120

pub type Roof = thatch | tile | slate | dome

// Lengths are in meters, and `east` is where the east wall stands.
pub table Building | label: Str  | east: Int | width: Int | eaves: F64 | ridge: F64 | roof: Roof {
  barn             | "Barn"      | 4         | 10         | 3.5        | 7.0        | :thatch
  laundry          | "Laundry"   | 20        | 8          | 5.5        | 8.5        | :slate
  cobbler          | "Cobbler"   | 32        | 6          | 3.0        | 5.5        | :thatch
  dairy            | "Dairy"     | 41        | 7          | 3.8        | 6.3        | :slate
  weaver           | "Weaver"    | 51        | 7          | 3.0        | 5.5        | :thatch
  inn              | "Inn"       | 61        | 9          | 5.0        | 8.0        | :thatch
  bakery           | "Bakery"    | 73        | 8          | 5.5        | 9.0        | :tile
  bathhouse        | "Bathhouse" | 91        | 8          | 5.4        | 8.8        | :dome
  beekeeper        | "Beekeeper" | 106       | 8          | 3.5        | 6.5        | :thatch
}

pub const building_count = Building.all.size

pub fn Building.west(self) -> Int { @east + @width }
pub fn Building.middle(self) -> F64 { F64(@east) + F64(@width) / 2.0 }

pub fn Building.walls(self) -> List<Arc> {
  (east, west) = (F64(@east), F64(@west()))
  [Arc(Vector(east, 0.0), Vector(east, @eaves)), Arc(Vector(west, @eaves), Vector(west, 0.0))]
}

// The roof, from its east eave to its west.
pub fn Building.roofline(self) -> List<Arc> {
  (east, west) = (Vector(F64(@east), @eaves), Vector(F64(@west()), @eaves))
  rise = @ridge - @eaves
  match @roof {
    :dome => [Arc(east, west, bulge: rise)]
    :tile | :slate => [Arc(east, Vector(@middle(), @ridge)), Arc(Vector(@middle(), @ridge), west)]
    :thatch => {
      (first, last) = (east + Vector(0.8, 1.0) * rise, west + Vector(-0.8, 1.0) * rise)
      [Arc(east, first, bulge: 0.2), Arc(first, last, bulge: 0.15), Arc(last, west, bulge: 0.2)]
    }
  }
}
