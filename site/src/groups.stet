// The things that a bay is drawn from: groups of living things, and the fleets that fish them.
import ./diet { Percent }

pub const least_amount: Amount = 0.001
pub const most_tons: Amount = 1_000_000_000
pub const most_rate: Amount = 10_000
pub const usual_undigested: Percent = 20

// Figures are exact decimals, so that a budget which just balances isn't tipped over by rounding.
pub type Amount = Decimal(3)
pub type Weight = Amount where least_amount <= it <= most_tons
pub type Catch = Amount where 0 <= it <= most_tons
pub type Rate = Amount where least_amount <= it <= most_rate
pub type Name = Text where not it.is_blank() and it.size <= 120, "Enter a short name."

pub fn to_float(amount: Amount) -> F64 { F64(amount.units) / 1000.0 }

// How far from the chart's left edge a box would like its middle to be. Its level sets its height.
pub type Across = Int where 0 <= it <= 10_000

// Only an animal has a diet. Plants and detritus are both at level 1, and where the rules of diets,
// arrows and starving speak of plant life, they mean either.
pub type Nature = plant | detritus | animal

// The figures are only a starting point for a new group.
pub table Kind  | label: Str      | nature: Nature | weight: Weight | growth: Rate | appetite: Rate {
  phytoplankton | "Phytoplankton" | :plant         | 2000           | 60           | 1
  seaweed       | "Seaweed"       | :plant         | 1000           | 4            | 1
  detritus      | "Detritus"      | :detritus      | 1              | 1            | 1
  zooplankton   | "Zooplankton"   | :animal        | 500            | 20           | 80
  krill         | "Krill"         | :animal        | 200            | 5            | 20
  shellfish     | "Shellfish"     | :animal        | 500            | 1.5          | 10
  jellyfish     | "Jellyfish"     | :animal        | 50             | 3            | 12
  crabs         | "Crabs"         | :animal        | 50             | 1.5          | 6
  small_fish    | "Small fish"    | :animal        | 200            | 1.2          | 8
  squid         | "Squid"         | :animal        | 10             | 3            | 12
  large_fish    | "Large fish"    | :animal        | 30             | 0.8          | 3.2
  birds         | "Seabirds"      | :animal        | 0.5            | 0.1          | 60
  seals         | "Seals"         | :animal        | 1              | 0.1          | 15
  whales        | "Whales"        | :animal        | 30             | 0.04         | 5
}

pub fn Kind.is_animal(self) -> Bool { @nature == :animal }

pub fn Kind.is_detritus(self) -> Bool { @nature == :detritus }

// Growth and appetite are the tons produced and eaten in a year, for each ton of living weight. A
// plant has no diet, so its appetite and the part that's undigested count for nothing. Nor do the
// weight and growth of detritus.
pub data Group {
  name: Name,
  kind: Kind,
  weight: Weight,
  growth: Rate,
  appetite: Rate,
  undigested: Percent = usual_undigested,
  across: Across,
}

// There's an entry for every group in the bay, with the tons a year, or none if it isn't fished.
pub data Fleet { name: Name, catches: List<Catch?>, across: Across }

pub fn Fleet.tons(self, group: Size) -> Catch { @catches[group] else 0 }

pub fn Fleet.total(self) -> Amount { Amount.units(@catches.sum(tons => tons?.units else 0)) }

// A box on the chart, by its position among the bay's groups or fleets.
pub type Node = group(Size) | fleet(Size)
