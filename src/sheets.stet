// Suppliers' ingredient sheets, as the sheet server sends them.
import format { Flat }
import json { Json }
import time { Date }
import unicode
import ./fraction { Fraction }
import ./names { Id, Name }
import ./units { StatedWeights }

pub data Sheet is Json {
  id: Id,
  ingredient: Id,
  name: Name,
  supplier: Name,
  valid_from: Date,
  valid_until: Date? = none,
  stated: Flat<StatedWeights>,
  // This has no default, so that a sheet that doesn't say isn't taken to be free of allergens.
  allergens: List<Name>,
  may_contain: List<Name> = [],
  per_100g: Nutrition,
  made_of: Composition? = none,
} where valid_from <= (valid_until else valid_from), "valid_until is before valid_from"

// What a bought-in food, such as soy sauce, is made of by weight.
pub type Composition = List<Component> where is_complete(it), "must add up to 100 percent"
pub data Component { ingredient: Id, name: Name, percent: Percent }
pub type Percent = Fraction where it.is_at_most(fraction.whole(100)), "can't be more than 100"

fn is_complete(components: [Component]) -> Bool {
  var total = fraction.whole(0)
  for component in components { total = total.plus(component.percent) }
  total == fraction.whole(100)
}

pub spec fn Sheet.is_made_with(self, id: Str) -> Bool {
  components = @made_of else return id == @ingredient
  any component in components { component.ingredient == id }
}

// What a label lists for this food, which is the food itself unless the sheet breaks it down.
pub fn Sheet.components(self) -> List<Component> {
  claim every id: Text {
    result.any(component => component.ingredient == id) == @is_made_with(id)
  }

  if @made_of is some(components) { return components }
  [Component { ingredient: @ingredient, name: @name, percent: fraction.whole(100) }]
}

// All but energy are in grams.
pub data Nutrition {
  energy_kcal: Fraction,
  fat: Percent,
  saturates: Percent,
  carbohydrate: Percent,
  sugars: Percent,
  protein: Percent,
  salt: Percent,
}

pub type Nutrient = energy | fat | saturates | carbohydrate | sugars | protein | salt

pub fn Nutrition.amount_of(self, nutrient: Nutrient) -> Fraction {
  match nutrient {
    :energy => @energy_kcal
    :fat => @fat
    :saturates => @saturates
    :carbohydrate => @carbohydrate
    :sugars => @sugars
    :protein => @protein
    :salt => @salt
  }
}

pub fn Sheet.is_valid_on(self, date: Date) -> Bool {
  has_expired = @valid_until is some(last_day) and last_day < date
  @valid_from <= date and not has_expired
}

pub type Presence = contains | may_contain

// An allergen is any word that a supplier uses, so that an unfamiliar one is never dropped.
pub data Warning { presence: Presence, allergen: Text }

// Suppliers' "Milk" and "milk " are the same allergen.
pub fn allergen_name(written: Str) -> Text {
  // A key has σ even at the end of a word. Lowering it from a capital puts the final ς back.
  unicode.lower(unicode.name_key(written).replace("σ", "Σ"))
}

pub spec fn Sheet.declares(self, warning: Warning) -> Bool {
  match warning.presence {
    :contains => any written in @allergens { warning.allergen == allergen_name(written) }
    :may_contain => any written in @may_contain { warning.allergen == allergen_name(written) }
  }
}

pub fn Sheet.warnings(self) -> List<Warning> {
  claim every warning: Warning { result.has(warning) == @declares(warning) }

  as_warnings(@allergens, :contains) + as_warnings(@may_contain, :may_contain)
}

fn as_warnings(allergens: [Name], presence: Presence) -> List<Warning> {
  allergens.map(written => Warning { presence, allergen: allergen_name(written) })
}
