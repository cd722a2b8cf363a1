// Kitchen units. Units of one dimension always convert to each other. Between dimensions, it takes
// a weight that a sheet or a recipe states, and there's never a default.
import json { Json }
import ./fraction { Fraction, Positive }
import ./rational { Rational }

pub type Dimension = weight | volume | pieces | servings

// A unit's size is in billionths of a gram, a milliliter, a piece or a serving.
pub table Unit | dimension: Dimension | billionths: u64 {
  mg           | :weight              | 1_000_000
  g            | :weight              | 1_000_000_000
  kg           | :weight              | 1_000_000_000_000
  oz           | :weight              | 28_349_523_125
  lb           | :weight              | 453_592_370_000
  ml           | :volume              | 1_000_000_000
  l            | :volume              | 1_000_000_000_000
  tsp          | :volume              | 5_000_000_000
  tbsp         | :volume              | 15_000_000_000
  piece        | :pieces              | 1_000_000_000
  serving      | :servings            | 1_000_000_000
}

pub data Quantity is Json { amount: Positive, unit: Unit }

// What's known about the weight of one food.
pub data StatedWeights {
  grams_per_ml: Positive? = none,
  grams_per_piece: Positive? = none,
  grams_per_serving: Positive? = none,
}

// Each unit's definition, which the table is proved to follow.
spec fn Unit.definition(self) -> (Int, Int) {
  match self {
    :g | :ml | :piece | :serving => (1, 1)
    :mg => (1, 1000)
    :kg | :l => (1000, 1)
    :lb => (45_359_237, 100_000)
    :oz => (45_359_237, 16 * 100_000)
    :tsp => (5, 1)
    :tbsp => (15, 1)
  }
}

spec fn Quantity.exact_size(self) -> Rational {
  (top, bottom) = @unit.definition()
  @amount.exact().times(rational.of(top, bottom))
}

// The number of grams, milliliters, pieces or servings.
fn Quantity.in_base_units(self) -> Positive {
  claim result.exact() == @exact_size() by {
    (top, bottom) = @unit.definition()
    rational.equal_ratios(@unit.billionths, 1_000_000_000, top, bottom)
  }

  @amount.times(fraction.ratio(@unit.billionths, 1_000_000_000))
}

pub spec fn can_weigh(unit: Unit, stated: StatedWeights) -> Bool {
  match unit {
    :mg | :g | :kg | :oz | :lb => true
    :ml | :l | :tsp | :tbsp => stated.grams_per_ml is not none
    :piece => stated.grams_per_piece is not none
    :serving => stated.grams_per_serving is not none
  }
}

// This means nothing unless `can_weigh` is true.
pub spec fn Quantity.exact_grams(self, stated: StatedWeights) -> Rational {
  weight = match @unit {
    :mg | :g | :kg | :oz | :lb => return @exact_size()
    :ml | :l | :tsp | :tbsp => stated.grams_per_ml
    :piece => stated.grams_per_piece
    :serving => stated.grams_per_serving
  }

  if weight is some(grams) { @exact_size().times(grams.exact()) } else { rational.zero() }
}

pub spec fn Quantity.exact_share_of(self, batch: Quantity, stated: StatedWeights) -> Rational {
  if @unit.dimension == batch.unit.dimension { return @exact_size().divided_by(batch.exact_size()) }
  @exact_grams(stated).divided_by(batch.exact_grams(stated))
}

// Returns none if the weight that it takes isn't stated.
pub fn Quantity.grams(self, stated: StatedWeights) -> Positive? {
  claim (result is not none) == can_weigh(@unit, stated)
  claim if result is some(grams) { grams.exact() == @exact_grams(stated) }

  size = @in_base_units()
  match @unit.dimension {
    :weight => size
    :volume => size.times(try stated.grams_per_ml)
    :pieces => size.times(try stated.grams_per_piece)
    :servings => size.times(try stated.grams_per_serving)
  }
}

// How many batches this quantity is. A spoonful from a liter of sauce needs no density, but a
// spoonful from a kilogram does, and without one this returns none.
pub fn Quantity.share_of(self, batch: Quantity, stated: StatedWeights) -> Fraction? {
  claim (result is not none)
    == (@unit.dimension == batch.unit.dimension
      or (can_weigh(@unit, stated) and can_weigh(batch.unit, stated)))
  claim if result is some(share) { share.exact() == @exact_share_of(batch, stated) }

  if @unit.dimension == batch.unit.dimension {
    return @in_base_units().divided_by(batch.in_base_units())
  }

  (try @grams(stated)).divided_by(try batch.grams(stated))
}
