// The bags of marbles that a run can be tested with.
import json { Json }

// The larger the crowd, the smaller its marbles, so that they all fit in the tray. The spout pours
// a row of `lanes` marbles once every `beat` steps.
pub table Bag | count: Size | radius: F32 | lanes: u32 | beat: u32 {
  single      | 1           | 9           | 1          | 10
  handful     | 100         | 7.5         | 1          | 12
  jar         | 1_000       | 4           | 1          | 2
  bucket      | 10_000      | 1.8         | 5          | 1
  flood       | 50_000      | 1           | 40         | 1
}

pub Bag is Json

// `grip` is the coefficient of friction, and `drag` is the share of its speed that the air takes
// from a marble in a second.
pub table Material | label: Str | mass: F32 | bounce: F32 | grip: F32 | drag: F32 {
  glass            | "Glass"    | 1         | 0.92        | 0.3       | 0.025
  wood             | "Wood"     | 0.45      | 0.66        | 0.5       | 0.045
  steel            | "Steel"    | 2         | 0.76        | 0.25      | 0.01
}

pub Material is Json

// With no material chosen, a bag has all three, in layers like sand in a bottle.
pub fn Bag.material_of(self, number: Size, chosen: Material?) -> Material {
  chosen else Material.all[number / @count.ceil_div(36) % 3]
}

pub fn Bag.describe(self, chosen: Material?) -> Text {
  @count.with_noun("{chosen?.name else "mixed"} marble")
}
