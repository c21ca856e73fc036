// Finds the best thinnings for each possible harvest age.
//
// It grows all the allowed schedules side by side, a year at a time, so those that begin alike
// share that work. Planting, upkeep and the land's later use are left out, as they're the same for
// all with one harvest age.
//
// Loose rules allow more schedules than could ever be grown. Once there are too many, it keeps only
// the best of those whose stands are nearly alike, and no longer calls its proposals exact.
import ./money
import ./plot { Age, Plot, Trees }
import ./schedule { Choice, are_allowed }
import ./stand { Stand }

// `is_exact` means that every allowed schedule with this harvest age was compared.
pub data Proposal { harvest_age: Age, choices: List<Choice>, is_exact: Bool }

// How many schedules may be grown side by side before some are dropped.
pub type Width = Int where it > 0, "must be above 0"

pub const default_width = 1_000_000

// One way to have treated the stand since today. Its amounts are discounted to today.
type Branch {
  stand: Stand,
  choices: Frozen<List<Choice>>,
  earned: F64 = 0.0,     // from its thinnings
  if_felled: F64 = 0.0,  // from the trees that are left, this year
}

spec fn all_allowed(branches: [Branch], plot: Plot) -> Bool {
  every branch in branches { are_allowed(branch.choices.value, plot) }
}

// Of branches that are worth the same, the one with fewer thinnings is less work.
fn Branch.rank(self) -> (F64, Int) { (@earned + @if_felled, -@choices.size) }

// Returns a proposal for each age at which the trees could be felled, to the end of the growth
// data.
pub fn propose(plot: Plot, width: Width = default_width) -> List<Proposal> {
  claim result.size == plot.last_age() - plot.first_harvest_age() + 1
  claim every i, proposal in result { proposal.harvest_age == plot.first_harvest_age() + i }
  claim every proposal in result { are_allowed(proposal.choices, plot) }

  var pool = Pool { room: width }
  pool.add(plot, Branch { stand: Stand.initial(plot), choices: Frozen.of([]) })

  var proposals = List<Proposal>()
  for age in plot.first_harvest_age()..=plot.last_age() {
    invariant proposals.size == age - plot.first_harvest_age()

    var market = Market { discount: money.discount(plot, age - plot.today()) }
    for edit branch in pool.branches {
      if age > plot.today() { _ = branch.stand.grow(plot) }
      branch.if_felled = market.value_of_cut(plot, branch.stand, branch.stand.standing)
    }

    best = pool.branches.max_by(branch => branch.rank())
      else panic("the unthinned stand is always a branch")
    proposals.push(Proposal {
      harvest_age: age,
      choices: best.choices.value,
      is_exact: pool.is_complete(),
    })

    if age < plot.last_age() { pool.add_thinnings(plot, edit market) }
  }

  proposals
}

// Returns the last harvest age for which every schedule was compared, or none if none was dropped.
pub fn exact_through(proposals: [Proposal]) -> Age? {
  claim (result is not none) == any proposal in proposals { not proposal.is_exact }

  first = try proposals.first_where(proposal => not proposal.is_exact)
  first.harvest_age - 1
}

// The branches that are still being compared. Two stands are alike if they fall in the same cell,
// whose width is a fraction of their count and their basal area, and is 0 until the pool first
// fills.
type Pool { branches: List<Branch> = [], room: Int, cell_width: F64 = 0.0 }

const narrowest_cell = 0.001
const widest_cell = 100.0  // All stands fall in one cell of this width.

fn Pool.is_complete(self) -> Bool { @cell_width == 0.0 }

// Keeps each branch as it is, and also after each thinning that's allowed this year.
fn Pool.add_thinnings(edit self, plot: Plot, edit market: Market) {
  proved require all_allowed(@branches, plot)
  claim all_allowed(@branches, plot)

  branches = replace(edit @branches, [])
  for branch in take branches {
    invariant all_allowed(@branches, plot)

    if branch.years_until_thinning(plot) == 0 {
      branch.each_thinning(plot, edit market, thinned => @add(plot, thinned))
    }

    @add(plot, branch)
  }
}

fn Pool.add(edit self, plot: Plot, take branch: Branch) {
  claim if all_allowed(old @branches, plot) and are_allowed(branch.choices.value, plot) {
    all_allowed(@branches, plot)
  }

  @branches.push(branch)
  if @branches.size > @room { @make_room(plot) }
}

fn Pool.make_room(edit self, plot: Plot) {
  claim if all_allowed(old @branches, plot) { all_allowed(@branches, plot) }

  if @is_complete() {
    // The answer can't be exact any more, and a far smaller pool comes almost as close to it.
    @room /= 10
    @cell_width = narrowest_cell
  }

  @keep_best_in_each_cell(plot)
  while @branches.size > @room / 2 and @cell_width < widest_cell {
    @cell_width *= 1.25
    @keep_best_in_each_cell(plot)
  }

  // Branches with different thinnings left never share a cell, so a tiny pool has to grow.
  @room = max(@room, 2 * @branches.size)
}

fn Pool.keep_best_in_each_cell(edit self, plot: Plot) {
  claim if all_allowed(old @branches, plot) { all_allowed(@branches, plot) }

  var places = Map<Cell, Size>()
  branches = replace(edit @branches, [])
  for branch in take branches {
    place = places.get_or_insert(branch.cell(plot, @cell_width), @branches.size)
    if place == @branches.size {
      @branches.push(branch)
    } else if branch.rank() > @branches[place].rank() {
      @branches[place] = branch
    }
  }
}

// The unthinned stand has a cell to itself, so that no proposal is ever worse than not thinning.
data Cell { trees: Int, size: Int, wait: Int, thinnings_left: Int, is_thinned: Bool }

fn Branch.cell(self, plot: Plot, width: F64) -> Cell {
  time_for = (plot.last_age() - @stand.age).ceil_div(plot.thinning.min_years_apart)
  Cell {
    trees: band(F64(@stand.standing), width),
    size: band(@stand.diameter_cm * @stand.diameter_cm, width),
    wait: max(@years_until_thinning(plot) else 0, 1),  // This year's chance is already past.
    thinnings_left: min(plot.thinnings_left() - @choices.size, time_for),
    is_thinned: not @choices.is_empty(),
  }
}

fn band(amount: F64, width: F64) -> Int {
  ((1.0 + amount).ln() / width).to_int() else panic("a stand's size is finite")
}

// Returns none if the branch has used up its thinnings.
fn Branch.years_until_thinning(self, plot: Plot) -> Int? {
  if @choices.size >= plot.thinnings_left() { return none }
  next_age = if @choices.last() is some(last) {
    last.age + plot.thinning.min_years_apart
  } else {
    plot.first_thinning_age()
  }

  max(next_age - @stand.age, 0)
}

fn Branch.each_thinning(self, plot: Plot, edit market: Market, visit: fn(take Branch)) {
  var last_cut = 0
  for steps in 1..=plot.thinning.max_percent.ceil_div(plot.thinning.step_percent) {
    var stand = @stand
    cut = stand.thin(plot.thinning, steps)

    // In a small stand, several shares can come to the same number of trees, or to none.
    if cut == last_cut { continue }
    last_cut = cut

    visit(Branch {
      choices: Frozen.of(copy @choices.value + [Choice { age: stand.age, steps }]),
      earned: @earned + market.value_of_cut(plot, stand, cut),
      if_felled: market.value_of_cut(plot, stand, stand.standing),
      stand,
    })
  }
}

// What trees sell for at one age. They're all as tall, so each diameter is cut into logs only once.
type Market { discount: F64, rupiah_by_diameter_mm: List<Int?> = [] }

fn Market.value_of_cut(edit self, plot: Plot, stand: Stand, trees: Trees) -> F64 {
  trunk = stand.trunk(plot)
  @rupiah_by_diameter_mm.grow_to(trunk.diameter_mm + 1, none)
  rupiah = @rupiah_by_diameter_mm[trunk.diameter_mm] else trunk.timber(plot).rupiah
  @rupiah_by_diameter_mm[trunk.diameter_mm] = rupiah
  F64(trees * rupiah - money.cost_of_cut(plot.costs, trees)) * @discount
}
