// Menus and recipes, as the recipe server sends them.
import format { Flat }
import json { Json }
import time
import ./fraction { Positive }
import ./names { Id, Name }
import ./units { Quantity, StatedWeights, Unit }

pub data Menu is Json { week: Id, packing_date: time.Date, dishes: List<Dish> }

// One box on the menu.
pub data Dish { recipe: Id, servings: Servings }
pub type Servings = Int where it >= 1

pub data Recipe is Json {
  id: Id,
  name: Name,
  makes: Quantity,  // The size of one finished batch.
  stated: Flat<StatedWeights>,
  lines: Lines,
}

pub type Lines = List<Line> where it.size > 0, "can't be empty"

// Either the portion is packed, or one of its approved substitutes is.
pub data Line { portion: Flat<Portion>, substitutes: List<Substitute> = [] }
pub data Substitute { portion: Flat<Portion>, approved: Bool }

pub data Portion { amount: Positive, unit: Unit, of: Item }
pub type Item = recipe(Id) | ingredient(Id)

pub fn Portion.quantity(self) -> Quantity { Quantity { amount: @amount, unit: @unit } }

// Whether this portion is the whole box.
pub spec fn Dish.is_portion(self, portion: Portion) -> Bool {
  portion.of == :recipe(@recipe)
    and portion.unit == :serving
    and portion.amount.is_ratio(@servings, 1)
}

pub fn Dish.portion(self) -> Portion {
  claim @is_portion(result)

  Portion { amount: fraction.whole(u64(@servings)), unit: :serving, of: :recipe(@recipe) }
}

pub spec fn Line.permits(self, portion: Portion) -> Bool {
  portion == @portion.value or any substitute in @substitutes {
    substitute.approved and portion == substitute.portion.value
  }
}

pub spec fn Line.permitted(self) -> [Portion] {
  claim every portion: Portion { result.has(portion) == @permits(portion) }

  [@portion.value] + @substitutes.filter(other => other.approved).map(other => other.portion.value)
}

// All that may be packed for this line, starting with its own portion.
pub fn Line.choices(self) -> List<Portion> {
  claim every portion: Portion { result.has(portion) == @permits(portion) }
  claim result == @permitted()

  approved = @substitutes.filter(substitute => substitute.approved)
  [@portion.value] + approved.map(substitute => substitute.portion.value)
}

// All that may be packed for any line.
pub fn Recipe.choices(self) -> List<Portion> {
  claim every portion: Portion {
    result.has(portion) == any line in @lines { line.permits(portion) }
  }

  @lines.flat_map(line => line.choices())
}
