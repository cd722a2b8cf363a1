// Kitchen units. Units of one dimension always convert to each other. Between dimensions, it takes
// a weight that a sheet or a recipe states, and there's never a default.
import json { Json }
import ./fraction { Fraction, Positive }

pub type Dimension = weight | volume | pieces | servings

// A unit's size is in billionths of a gram, a milliliter, a piece or a serving.
pub table Unit | dimension: Dimension | billionths: u64 {
  mg           | :weight              | 1_000_000
  g            | :weight              | 1_000_000_000
  kg           | :weight              | 1_000_000_000_000
  oz           | :weight              | 28_349_523_125
  lb           | :weight              | 453_592_370_000
  ml           | :volume              | 1_000_000_000
  l            | :volume              | 1_000_000_000_000
  tsp          | :volume              | 5_000_000_000
  tbsp         | :volume              | 15_000_000_000
  piece        | :pieces              | 1_000_000_000
  serving      | :servings            | 1_000_000_000
}

pub data Quantity is Json { amount: Positive, unit: Unit }

// What's known about the weight of one food.
pub data StatedWeights {
  grams_per_ml: Positive? = none,
  grams_per_piece: Positive? = none,
  grams_per_serving: Positive? = none,
}

// The number of grams, milliliters, pieces or servings.
fn Quantity.in_base_units(self) -> Positive {
  @amount.times(fraction.ratio(@unit.billionths, 1_000_000_000))
}

pub spec fn can_weigh(unit: Unit, stated: StatedWeights) -> Bool {
  match unit {
    :mg | :g | :kg | :oz | :lb => true
    :ml | :l | :tsp | :tbsp => stated.grams_per_ml is not none
    :piece => stated.grams_per_piece is not none
    :serving => stated.grams_per_serving is not none
  }
}

// Returns none if the weight that it takes isn't stated.
pub fn Quantity.grams(self, stated: StatedWeights) -> Positive? {
  claim (result is not none) == can_weigh(@unit, stated)

  size = @in_base_units()
  match @unit.dimension {
    :weight => size
    :volume => size.times(try stated.grams_per_ml)
    :pieces => size.times(try stated.grams_per_piece)
    :servings => size.times(try stated.grams_per_serving)
  }
}

// How many batches this quantity is. A spoonful from a liter of sauce needs no density, but a
// spoonful from a kilogram does, and without one this returns none.
pub fn Quantity.share_of(self, batch: Quantity, stated: StatedWeights) -> Fraction? {
  claim (result is not none)
    == (@unit.dimension == batch.unit.dimension
      or (can_weigh(@unit, stated) and can_weigh(batch.unit, stated)))

  if @unit.dimension == batch.unit.dimension {
    return @in_base_units().divided_by(batch.in_base_units())
  }

  (try @grams(stated)).divided_by(try batch.grams(stated))
}
