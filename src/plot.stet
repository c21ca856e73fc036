// What the adviser enters about a plot, and how it's read from JSON.
//
// The ranges are far beyond any real plot. They keep every sum of rupiah inside an Int, but they
// don't catch a slip of unit, such as an area in m2.
import json { Json }

pub type Age = Int where 0 <= it <= 200
pub type Trees = Int where 0 <= it <= 1_000_000
pub type Percent = F64 where 0.0 <= it <= 100.0

// A thinning leaves at least one tree, or it would be the harvest.
pub type Share = Int where 0 <= it <= 99

pub data Plot {
  area_ha: Hectares,
  trees_planted: SomeTrees,
  discount_percent: DiscountPercent,
  growth: Growth,
  crowding: Crowding,
  taper: Taper,
  stump_m: StumpHeight = 0.0,
  prices: Prices,
  costs: Costs = Costs {},
  thinning: ThinningRules,
  standing: Standing? = none,  // none on bare land
}
  where (standing?.age else 0) <= growth[growth.size - 1].age,
    "standing.age can't be past the growth data's last age",
    (standing?.trees_not_lost() else 0) <= trees_planted,
    "the trees in standing, with those thinned, can't be more than trees_planted"

Plot is Json

type Hectares = F64 where 0.001 <= it <= 10_000.0
type SomeTrees = Int where 1 <= it <= 1_000_000

// Without a discount, endless plantings would have an endless value.
type DiscountPercent = F64 where 0.01 <= it <= 100.0

// The size of a tree that has never been crowded. Its diameter is at breast height.
pub data GrowthRow { age: Age, diameter_cm: Diameter, height_m: Height }

type Diameter = F64 where 0.0 <= it <= 300.0
type Height = F64 where 0.0 <= it <= 60.0

type Growth = List<GrowthRow>
  where it.size > 0 and it[it.size - 1].age > 0, "needs a last row with an age above 0",
    every i in 1..it.size { it[i - 1].age < it[i].age }, "age must rise from row to row",
    every i in 1..it.size { it[i - 1].diameter_cm <= it[i].diameter_cm },
    "diameter_cm can't fall with age",
    every i in 1..it.size { it[i - 1].height_m <= it[i].height_m }, "height_m can't fall with age"

// At this basal area, trees keep `growth_percent` of their uncrowded diameter growth, and
// `loss_percent` of them are lost each year.
pub data CrowdingRow {
  basal_area_m2_per_ha: BasalArea,
  growth_percent: Percent,
  loss_percent: Percent,
}

type BasalArea = F64 where 0.0 <= it <= 10_000.0

type Crowding = List<CrowdingRow>
  where it.size > 0, "needs at least one row",
    every i in 1..it.size { it[i - 1].basal_area_m2_per_ha < it[i].basal_area_m2_per_ha },
    "basal_area_m2_per_ha must rise from row to row"

// At this part of the tree's height, the wood is this part of its diameter at breast height.
pub data TaperRow { height_percent: Percent, diameter_percent: TaperPercent }

type TaperPercent = F64 where 0.0 <= it <= 200.0

type Taper = List<TaperRow>
  where it.size >= 2 and it[0].height_percent == 0.0,
    "needs at least two rows, and the first at height_percent 0",
    every i in 1..it.size { it[i - 1].height_percent < it[i].height_percent },
    "height_percent must rise from row to row",
    every i in 1..it.size { it[i - 1].diameter_percent >= it[i].diameter_percent },
    "diameter_percent can't rise with height"

// A buyer's price for logs of these lengths, whose small end is at least this thick.
pub data Price {
  name: Text,
  min_diameter_cm: LogDiameter,
  lengths_m: LogLengths,
  rupiah_per_m3: UnitPrice,
}

pub type Tenths = Decimal(1)
type StumpHeight = Tenths where 0.0 <= it <= 60.0
type LogDiameter = Tenths where 0.0 <= it <= 600.0
type LogLength = Tenths where 0.1 <= it <= 60.0
type LogLengths = List<LogLength> where it.size > 0, "needs at least one length"
type Prices = List<Price> where it.size > 0, "needs at least one row"
type UnitPrice = Int where 0 <= it <= 1_000_000_000
type PlotCost = Int where 0 <= it <= 1_000_000_000_000

// In rupiah. `per_cut` is paid once for each thinning and for the harvest.
pub data Costs {
  planting: PlotCost = 0,
  upkeep_per_year: PlotCost = 0,
  per_cut: PlotCost = 0,
  per_tree_cut: UnitPrice = 0,
}

pub data ThinningRules {
  max_percent: Share,
  step_percent: Step = 10,
  max_count: Count = 3,
  first_age: Years = 1,
  min_years_apart: Years = 1,
}

type Step = Int where 1 <= it <= 99
type Count = Int where 0 <= it <= 200
type Years = Int where 1 <= it <= 200

// The trees in the ground today, which is the end of year `age`. Any that were planted, and are
// neither here nor thinned, were lost.
pub data Standing {
  age: Years,
  trees: SomeTrees,
  diameter_cm: MeasuredDiameter,
  thinned: PastThinnings = [],
} where every past in thinned { past.age <= age }, "a past thinning can't be later than age"

// It's a fact, so it needn't have kept to the thinning rules.
pub data PastThinning { age: Years, trees: SomeTrees }

type MeasuredDiameter = F64 where 0.0 < it <= 300.0, "must be above 0 and at most 300"

type PastThinnings = List<PastThinning>
  where every i in 1..it.size { it[i - 1].age < it[i].age }, "age must rise from row to row"

fn Standing.trees_not_lost(self) -> Int { @trees + @thinned.sum(past => past.trees) }

// A misspelled name is refused, so that it can't silently leave a cost at its default.
pub fn read(source: [u8]) -> Plot { json.decode_strict<Plot>(source) }

pub fn Plot.first_growth_row(self) -> GrowthRow { @growth[0] }
pub fn Plot.first_crowding_row(self) -> CrowdingRow { @crowding[0] }

// The age at which the growth data ends. No tree is grown past it.
pub fn Plot.last_age(self) -> Age { @growth[@growth.size - 1].age }

// The basal area at which the crowding data ends.
pub fn Plot.last_basal_area(self) -> F64 { @crowding[@crowding.size - 1].basal_area_m2_per_ha }

// The same land after its harvest.
pub fn Plot.cleared(self) -> Plot { Plot { ..self, standing: none } }

// The trees' age today. Bare land is planted today.
pub fn Plot.today(self) -> Age { @standing?.age else 0 }

// Standing trees may be felled today, but seedlings have to grow for a year.
pub fn Plot.first_harvest_age(self) -> Age { @standing?.age else 1 }

// What has become of the planted trees by today.
pub data SoFar { thinned: Trees, lost: Trees, standing: Trees }

pub fn Plot.so_far(self) -> SoFar {
  claim result.thinned == (@standing?.thinned else []).sum(past => past.trees)
  claim result.standing == (@standing?.trees else @trees_planted)
  claim result.thinned + result.lost + result.standing == @trees_planted

  thinned = @past_thinnings().sum(past => past.trees)
  standing = @standing?.trees else @trees_planted
  SoFar { thinned, lost: @trees_planted - thinned - standing, standing }
}

pub fn Plot.past_thinnings(self) -> [PastThinning] {
  if @standing is some(trees) { trees.thinned } else { [] }
}

// The trees that a past thinning took at this age, or 0 if there was none.
pub fn Plot.trees_thinned_at(self, age: Int) -> Int {
  claim result >= 0

  @past_thinnings().sum(past => if past.age == age { past.trees } else { 0 })
}

// Past thinnings may already be more than the rules allow.
pub fn Plot.thinnings_left(self) -> Int { max(@thinning.max_count - @past_thinnings().size, 0) }

// The first age, from today on, at which the rules allow a thinning.
pub fn Plot.first_thinning_age(self) -> Int {
  soonest = max(@thinning.first_age, @today())
  last = @past_thinnings().last() else return soonest
  max(soonest, last.age + @thinning.min_years_apart)
}
