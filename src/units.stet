// The numbers and names that a plan and a policy are written in.
//
// A field's name gives its unit. The limit of 10,000 is far above any day trip, and a sum only
// overflows with thousands of both legs and people or snowmobiles. Calculations use a Quantity's
// `units`, which are whole millilitres, grams or metres, so nothing is rounded by accident.

pub type Thousandths = Decimal(3)
pub type Tenths = Decimal(1)

pub type Quantity = Thousandths where 0 <= it <= 10_000
pub type PositiveQuantity = Thousandths where 0 < it <= 10_000
pub type Celsius = Tenths where -273.1 <= it <= 100

// Litres per 100 km. Its `units` are millilitres per kilometre.
pub type Consumption = Tenths where 0 < it <= 10_000

pub type Count = Int where 0 <= it <= 10_000
pub type PositiveCount = Int where 1 <= it <= 10_000

pub type Name = Text where not it.is_blank(), "can't be blank"

// How many people have to be trained in each skill.
pub type SkillCounts = Map<Name, Count>
