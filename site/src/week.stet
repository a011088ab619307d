// The six puzzles, one for each working day.
import ./lens { Lens }
import ./order { Order }

// `smoke_point` is how many suns of heat the thatch can bear that day.
pub table Weekday | label: Str  | title: Str           | weather: Str | smoke_point: Int {
  monday          | "Monday"    | "Bath and bread"     | "Damp"       | 7
  tuesday         | "Tuesday"   | "Mind the cream"     | "Drying"     | 6
  wednesday       | "Wednesday" | "One lens, two jobs" | "Drying"     | 6
  thursday        | "Thursday"  | "The giant's loaf"   | "Dry"        | 5
  friday          | "Friday"    | "Drought"            | "Tinder-dry" | 4
  saturday        | "Saturday"  | "Midsummer fair"     | "Dry"        | 5
}

pub fn Weekday.next(self) -> Weekday? { Weekday.all.get(Int(self) + 1) }

pub fn Weekday.story(self) -> Str {
  match self {
    :monday => "The giant is asleep, and has left his spare spectacles. Mount them so that the sun warms the baths at dawn and the ovens at noon."
    :tuesday =>
      "Word has spread. The dairy has an order too, but it wants less sun than it gets now."
    :wednesday => "The giant woke in the night to read, and kept all but his monocle. It has to serve both ends of the day."
    :thursday => "The town is baking him a loaf, by way of thanks. That takes more light than any one lens can gather."
    :friday => "There's been no rain all week. The orders are modest, but the thatch will catch at the least excuse."
    :saturday => "A shower has eased the drought in time for the fair, and everyone wants something. The whole drawer is yours."
  }
}

pub fn Weekday.hint(self) -> Str {
  match self {
    :monday => "Hang one reader low over the bakery. Stand the other above the weaver's, and tilt it to face the dawn. A broad beam is safer than a sharp point."
    :tuesday => "A hollow lens spreads light thin, and smoked glass swallows half of it. Either casts a shadow, even from a tall pole."
    :wednesday =>
      "Light goes through a lens either way. Stand it on edge, midway between its two customers."
    :thursday => "A half-moon turns light toward its thick side, so it can send sun to the bakery from high up and off to one side."
    :friday => "Keep the curves gentle. Look at when the smoke began: a change of tilt can blur the beam at that hour and hardly matter at the one you need."
    :saturday => "Use two rows. Put the readers and the monocle on short poles, one for each warm order, and the half-moons above, on either side of the bakery."
  }
}

// The lenses that may be mounted.
pub fn Weekday.drawer(self) -> List<Lens> {
  match self {
    :monday => [:left_reader, :right_reader]
    :tuesday => [:left_reader, :right_reader, :smoked]
    :wednesday => [:monocle]
    :thursday => [:monocle, :east_moon, :west_moon]
    :friday => [:left_reader, :right_reader, :monocle]
    :saturday => [:left_reader, :right_reader, :monocle, :east_moon, :west_moon, :smoked]
  }
}

pub fn Weekday.orders(self) -> List<Order> {
  match self {
    :monday => [baths(500), bread(1300)]
    :tuesday => [baths(580), bread(1400), cream]
    :wednesday => [baths(540), evening_wash]
    :thursday => [feast(1500)]
    :friday => [baths(520), bread(1180), sheets(640)]
    :saturday => [baths(580), feast(1150), cream, sheets(750)]
  }
}

fn baths(least: Int) -> Order {
  Order {
    building: :bathhouse,
    wish: "Hot baths at dawn",
    from: at(6, 30),
    until: at(7, 30),
    least,
  }
}

fn bread(least: Int) -> Order {
  Order { building: :bakery, wish: "Ovens hot at noon", from: at(11), until: at(13), least }
}

fn feast(least: Int) -> Order {
  Order { building: :bakery, wish: "A fierce oven", from: at(11, 30), until: at(12, 30), least }
}

fn sheets(least: Int) -> Order {
  Order { building: :laundry, wish: "Sheets to dry", from: at(14), until: at(15), least }
}

const evening_wash = Order {
  building: :laundry,
  wish: "An evening wash",
  from: at(16, 30),
  until: at(17, 30),
  least: 520,
}

const cream = Order {
  building: :dairy,
  wish: "Mild, for the cream",
  from: at(12),
  until: at(14),
  least: 350,
  most: 600,
}

fn at(hour: Int, minute: Int = 0) -> Int { hour * 60 + minute }
