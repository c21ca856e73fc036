// Finds the best thinnings for each possible harvest age.
//
// It grows all the allowed schedules side by side, a year at a time, so those that begin alike
// share that work. Planting and upkeep are left out, as they're the same for all with one harvest
// age.
import ./money
import ./plot { Age, Plot, ThinningRules, Trees }
import ./schedule { Choice }
import ./stand { Stand }

pub data Proposal { harvest_age: Age, choices: List<Choice> }

// One way to have treated the stand so far. Its amounts are discounted to the day of planting.
type Branch {
  stand: Stand,
  choices: Frozen<List<Choice>>,
  earned: F64 = 0.0,    // from its thinnings
  standing: F64 = 0.0,  // from its trees, if they were felled this year
}

fn Branch.worth(self) -> F64 { @earned + @standing }

// Returns a proposal for each age from 1 to the end of the growth data.
pub fn propose(plot: Plot) -> List<Proposal> {
  var branches: List<Branch> = [Branch { stand: Stand.plant(plot), choices: Frozen.of([]) }]
  var proposals = List<Proposal>()
  for age in 1..=plot.last_age() {
    var market = Market { discount: money.discount(plot, age) }
    for edit branch in branches {
      _ = branch.stand.grow(plot)
      branch.standing = market.value_of_cut(plot, branch.stand, branch.stand.standing)
    }

    // Of schedules that are worth the same, the one with fewer thinnings is less work.
    best = branches.max_by(branch => (branch.worth(), -branch.choices.size))
      else panic("the unthinned stand is always a branch")
    proposals.push(Proposal { harvest_age: age, choices: best.choices.value })

    if age < plot.last_age() { branches = with_thinnings(plot, branches, edit market) }
  }

  proposals
}

// Returns the branches as they are, and also after each thinning that's allowed this year.
fn with_thinnings(plot: Plot, take branches: List<Branch>, edit market: Market) -> List<Branch> {
  var next = List<Branch>()
  for branch in take branches {
    if branch.years_until_thinning(plot.thinning) == 0 {
      branch.each_thinning(plot, edit market, thinned => next.push(thinned))
    }

    next.push(branch)
  }

  next
}

// Returns none if the branch has used up its thinnings.
fn Branch.years_until_thinning(self, rules: ThinningRules) -> Int? {
  if @choices.size >= rules.max_count { return none }
  next_age = if @choices.last() is some(last) {
    last.age + rules.min_years_apart
  } else {
    rules.first_age
  }

  max(next_age - @stand.age, 0)
}

fn Branch.each_thinning(self, plot: Plot, edit market: Market, visit: fn(take Branch)) {
  var last_cut = 0
  for steps in 1..=plot.thinning.max_percent.ceil_div(plot.thinning.step_percent) {
    var stand = @stand
    cut = stand.thin(plot.thinning, steps)

    // In a small stand, several shares can come to the same number of trees, or to none.
    if cut == last_cut { continue }
    last_cut = cut

    visit(Branch {
      choices: Frozen.of(copy @choices.value + [Choice { age: stand.age, steps }]),
      earned: @earned + market.value_of_cut(plot, stand, cut),
      standing: market.value_of_cut(plot, stand, stand.standing),
      stand,
    })
  }
}

// What trees sell for at one age. They're all as tall, so each diameter is cut into logs only once.
type Market { discount: F64, rupiah_by_diameter_mm: List<Int?> = [] }

fn Market.value_of_cut(edit self, plot: Plot, stand: Stand, trees: Trees) -> F64 {
  trunk = stand.trunk(plot)
  @rupiah_by_diameter_mm.grow_to(trunk.diameter_mm + 1, none)
  rupiah = @rupiah_by_diameter_mm[trunk.diameter_mm] else trunk.timber(plot).rupiah
  @rupiah_by_diameter_mm[trunk.diameter_mm] = rupiah
  F64(trees * rupiah - money.cost_of_cut(plot.costs, trees)) * @discount
}
