import ./plot { ThinningRules }
import ./samples { SmallPlot, SmallStanding, plain, price, standing }

// Lists every way to thin from `age` until the harvest, straight from the rules.
fn allowed(rules: ThinningRules, age: Int, harvest_age: Int, count: Int) -> List<List<Choice>> {
  if age >= harvest_age or count <= 0 { return [[]] }

  var all_ways = allowed(rules, age + 1, harvest_age, count)
  for rest in allowed(rules, age + rules.min_years_apart, harvest_age, count - 1) {
    var steps = 1
    while (steps - 1) * rules.step_percent < rules.max_percent {
      var way: List<Choice> = [Choice { age, steps }]
      way.extend(rest)
      all_ways.push(way)
      steps += 1
    }
  }

  all_ways
}

// An exact proposal has to match every allowed schedule, and any other the unthinned one. Returns
// the most thinnings that any proposal has.
fn expect_unbeaten(plot: Plot, width: Width = default_width) -> Int {
  rules = plot.thinning
  proposals = propose(plot, width)
  first = max(plot.today(), 1)
  expect proposals.map(proposal => proposal.harvest_age)
    == List.filled_by(plot.last_age() - first + 1, i => first + i)

  made = plot.past_thinnings()
  var soonest = max(rules.first_age, plot.today())
  for past in made { soonest = max(soonest, past.age + rules.min_years_apart) }

  for proposal in proposals {
    age = proposal.harvest_age
    ways = allowed(rules, soonest, age, rules.max_count - made.size)
    expect ways.has(proposal.choices)

    value = schedule.follow(plot, proposal.choices, age).value_from(plot, plot.today())
    if width == default_width { expect proposal.is_exact }
    rivals: List<List<Choice>> = if proposal.is_exact { ways } else { [[]] }
    for way in rivals {
      expect schedule.follow(plot, way, age).value_from(plot, plot.today()) <= value + 1e-6
    }
  }

  proposals.map(proposal => proposal.choices.size).max() else 0
}

test "no allowed schedule beats the proposal for its harvest age" (small: SmallPlot) {
  _ = expect_unbeaten(small.plot())
}

test "a narrow search keeps to the rules, and is unbeaten where it says it's exact" (
  small: SmallPlot,
  width: u8,
) {
  _ = expect_unbeaten(small.plot(), 1 + Int(width) % 40)
}

test "a search from standing trees keeps to the rules, and is unbeaten where it's exact" (
  small: SmallPlot,
  trees: SmallStanding,
  width: u8,
) {
  _ = expect_unbeaten(small.with_standing(trees), each(default_width, 1 + Int(width) % 40))
}

fn crowded() -> SmallPlot {
  SmallPlot {
    trees: 100,
    years: 7,
    discount_percent: 5,
    loss_percent: 2,
    thick_price: 3,
    cost: 1,
    max_percent: 40,
    steps: 0,
    max_count: 3,
    first_age: 0,
    years_apart: 0,
  }
}

test "a crowded plot is thinned as often as it may be" {
  small = SmallPlot { ..crowded(), max_count: each(0..=3), years_apart: each(0, 1) }
  expect expect_unbeaten(small.plot()) == small.max_count
}

// Returns the ages at which crowded trees of age 3 are thinned, for a harvest at 7. If they can be
// thinned only once, age 4 pays best.
fn thinning_ages(made: [Int], first_age: Int) -> List<Int> {
  plot = Plot {
    ..crowded().plot(),
    thinning: ThinningRules { max_percent: 40, max_count: 2, first_age, min_years_apart: 2 },
    standing: standing(3, 90, 17.0, made.map(age => (age, 1))),
  }

  _ = expect_unbeaten(plot)
  propose(plot)[4].choices.map(choice => choice.age)
}

test "past thinnings count toward the rules, and don't lift the first age" {
  expect thinning_ages([], first_age: 1) == [3, 5]
  expect thinning_ages([each(1, 2)], first_age: 1) == [4]
  expect thinning_ages([3], first_age: 1) == [5]
  expect thinning_ages([1], first_age: 5) == [5]
  expect thinning_ages([1, 2], first_age: 1) == []
  expect thinning_ages([1, 2, 3], first_age: 1) == []
}

test "a thinning that gains nothing isn't proposed" {
  worthless = Plot { ..plain(), prices: [price(0.0, [1.0], 0)] }
  expect propose(worthless).all(proposal => proposal.choices.is_empty())
}

test "a fourth thinning is made if it's allowed, and a fifth that doesn't pay isn't" {
  rules = ThinningRules { max_percent: 15, step_percent: 15, max_count: each(4, 5) }
  expect expect_unbeaten(Plot { ..crowded().plot(), thinning: rules }) == 4
}

// Returns the branch at age 6 that was thinned by one step at each of these ages.
fn thinned_at(plot: Plot, ages: [Age]) -> Branch {
  var stand = Stand.initial(plot)
  for age in 1..=6 {
    _ = stand.grow(plot)
    if ages.has(age) { _ = stand.thin(plot.thinning, 1) }
  }

  Branch { stand, choices: Frozen.of(ages.map(age => Choice { age, steps: 1 })) }
}

// Returns how many of the two branches are kept when any two stands count as alike.
fn kept_of(first: [Age], second: [Age], max_count: Int = 3) -> Int {
  plot = Plot {
    ..plain(),
    thinning: ThinningRules { max_percent: 50, max_count, min_years_apart: 3 },
  }

  var pool = Pool {
    branches: [thinned_at(plot, first), thinned_at(plot, second)],
    room: 1,
    cell_width: widest_cell,
  }

  pool.keep_best_in_each_cell(plot)
  pool.branches.size
}

test "a branch is dropped only for one with the same chances to thin" {
  expect kept_of([1], [2]) == 1
  expect kept_of([1], [6]) == 2
  expect kept_of([1], [1, 4]) == 2
}

test "the unthinned stand is kept even where thinnings can't run out" {
  expect kept_of([], [1], max_count: 200) == 2
}

test "a branch that was just thinned is ranked by the trees it has left too" {
  var market = Market { discount: 0.5 }, values = List<F64>()
  thinned_at(plain(), [])
    .each_thinning(plain(), edit market, branch => values.push(branch.rank().0))
  expect values == List.filled(5, 0.5 * 100.0 * 6.0 * 11_310.0)
}
