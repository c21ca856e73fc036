// Words the advice for the terminal.
import unicode
import ./advice { Advice }
import ./early
import ./expense { Answer, Expense, Fallback, Wait }
import ./money
import ./plot { Age, Plot, SoFar, Tenths }
import ./schedule { Cut, Schedule }
import ./warnings { Warning }

// `fewest_trees` adds to the answer to an expense, so it does nothing without one.
pub fn full(plot: Plot, advice: Advice, family_expense: Expense?, fewest_trees: Bool) -> Text {
  land_value = advice.next_planting().land_value(plot)
  var top = headline(advice.best)
  if plot.standing is not none { top += "Next planting: {headline(advice.next_planting())}" }

  var sections: List<Text> = [top]
  for warning in advice.warnings { sections.push(warning_text(warning)) }
  sections.push(schedule_table(plot, advice.best))
  sections.push(log_table(plot, advice.best))
  sections.push(income_table(plot, advice))
  if advice.best.harvest.age > plot.today() {
    sections.push(early_table(plot, advice.best, land_value))
  }

  if family_expense is some(due) {
    sections.push(expense_text(plot, advice.best, land_value, due, fewest_trees))
  }

  sections.join("\n")
}

fn headline(best: Schedule) -> Text {
  ages = best.thinnings.map(cut => "{cut.age}")
  thinning = match ages {
    [] => "Don't thin"
    [only] => "Thin at age {only}"
    else => "Thin at ages {ages[..ages.size - 1].join(", ")} and {ages[ages.size - 1]}"
  }

  "{thinning}. Fell at age {best.harvest.age}.\n"
}

fn warning_text(warning: Warning) -> Text {
  match warning {
    :limited_by_growth_data(last_age) => """
      WARNING: This harvest age is limited by the growth data, which ends at age {last_age}.
      A later harvest may be better. Add older ages to the growth curve.

      """
    :outgrows_crowding_data(peak_basal_area, last_basal_area) => """
      WARNING: The stand reaches {peak_basal_area.to_fixed(1)} m2/ha, but the crowding data ends at {last_basal_area}.
      Its last row was used beyond that, which may overstate growth.

      """
    :does_not_pay(discount_percent, is_bare_land) => """
      WARNING: Teak doesn't pay here at a discount rate of {discount_percent}%.
      {if is_bare_land { "This schedule only loses the least" } else { "This plan still assumes replanting" }}.

      """
    :search_narrowed(exact_through) => """
      WARNING: There were too many schedules to compare them all for harvests after age {exact_through}.
      A better one may exist. To compare all, tighten the thinning rules or raise --search-width.

      """
    :diameter_too_large(measured_cm, uncrowded_cm, age) => """
      WARNING: The trees measure {measured_cm.to_fixed(1)} cm, but an uncrowded tree has {uncrowded_cm.to_fixed(1)} cm at age {age}.
      Check that this is the diameter, not the girth.

      """
    :crowding_data_starts_late(first_basal_area) => """
      WARNING: The crowding data starts at {first_basal_area} m2/ha, where growth is already slowed.
      Its first row was used below that, which may understate growth.

      """
    :growth_data_starts_late(first_age, youngest_cut) => """
      WARNING: The growth data starts at age {first_age}, after the cut at age {youngest_cut}.
      Add younger ages to the growth curve.

      """
  }
}

fn schedule_table(plot: Plot, best: Schedule) -> Text {
  var rows: List<List<Text>> = [
    ["Work", "Age", "Lost", "Standing", "Cut", "Share", "Sales Rp", "Costs Rp", "Net Rp"],
  ]
  for cut in best.thinnings {
    rows.push(schedule_row("Thin", cut, "{share_percent(cut)}%"))
  }

  rows.push(schedule_row("Fell", best.harvest, "all"))

  fates = [
    "{best.trees_thinned().with_commas()} thinned",
    "{best.trees_lost().with_commas()} lost",
    "{best.harvest.trees.with_commas()} felled",
  ]
  sum = "{fates.join(" + ")} = {best.planted.with_commas()} planted"
  past = if plot.standing is none { "" } else { so_far_line(best.so_far, plot.today()) }
  "SCHEDULE\n{past}{labeled_table(rows)}{sum}\n"
}

fn so_far_line(so_far: SoFar, today: Age) -> Text {
  gone = "{so_far.thinned.with_commas()} thinned, {so_far.lost.with_commas()} lost"
  "So far: {gone}, {so_far.standing.with_commas()} standing at age {today}\n"
}

fn schedule_row(work: Str, cut: Cut, share: Str) -> List<Text> {
  [
    work,
    "{cut.age}",
    cut.lost.with_commas(),
    cut.standing.with_commas(),
    cut.trees.with_commas(),
    share,
    cut.sales().with_commas(),
    cut.costs.with_commas(),
    cut.net().with_commas(),
  ]
}

fn share_percent(cut: Cut) -> Text { (100.0 * F64(cut.trees) / F64(cut.standing)).to_fixed(0) }

fn log_table(plot: Plot, best: Schedule) -> Text {
  var rows: List<List<Text>> = [
    ["Age", "Diameter cm", "Height m", "m3", "Rp", "Logs in m, from the stump up"],
  ]
  for cut in best.cuts() {
    rows.push([
      "{cut.age}",
      Tenths.units(cut.trunk.diameter_mm).text(),
      (F64(cut.trunk.height_cm) / 100.0).to_fixed(1),
      cut.timber.volume_m3.to_fixed(3),
      cut.timber.rupiah.with_commas(),
      log_list(plot, cut),
    ])
  }

  "EACH TRUNK\n{unicode.format_table(rows, [unicode.Align.right; 5])}"
}

// Lists the lengths of a trunk's logs by class, as in "A2 2.5, A1 2.0+1.5".
fn log_list(plot: Plot, cut: Cut) -> Text {
  if cut.timber.logs.is_empty() { return "none that sell" }

  var classes = List<Text>()
  for run in cut.timber.logs.chunks_by(log => log.price_row) {
    lengths = run.map(log => Tenths.units(log.end - log.start).text())
    classes.push("{plot.prices[run[0].price_row].name} {lengths.join("+")}")
  }

  classes.join(", ")
}

fn income_table(plot: Plot, advice: Advice) -> Text {
  rows = if plot.standing is none {
    bare_income(plot, advice)
  } else {
    standing_income(plot, advice)
  }

  var notes = unthinned_notes(plot, advice.unthinned)
  if plot.standing is not none { notes += next_planting_notes(plot, advice.next_planting()) }
  "EXPECTED INCOME, Rp\n{labeled_table(rows)}{notes}"
}

fn bare_income(plot: Plot, advice: Advice) -> List<List<Text>> {
  best = advice.best
  sales = best.cuts().sum(cut => cut.sales())
  costs = plot.costs.planting + best.upkeep_and_cutting(plot)
  land_value = best.land_value(plot)
  [
    ["Sales from one planting", sales.with_commas()],
    ["Planting, upkeep and cutting", costs.with_commas()],
    ["Net income from one planting", (sales - costs).with_commas()],
    ["  discounted at {plot.discount_percent}% a year", rounded(best.present_value(plot))],
    ["Land value, replanting forever", rounded(land_value)],
    ["  per hectare", rounded(land_value / plot.area_ha)],
    ["  as a yearly income", rounded(money.yearly_equivalent(plot, land_value))],
    [
      "  if never thinned, and felled at age {advice.unthinned.harvest.age}",
      rounded(advice.unthinned.land_value(plot)),
    ],
  ]
}

fn standing_income(plot: Plot, advice: Advice) -> List<List<Text>> {
  best = advice.best
  sales = best.cuts().sum(cut => cut.sales())
  costs = best.upkeep_and_cutting(plot)
  [
    ["Sales to come", sales.with_commas()],
    ["Upkeep and cutting to come", costs.with_commas()],
    ["Net income to come", (sales - costs).with_commas()],
    [
      "  discounted at {plot.discount_percent}% a year",
      rounded(best.value_from(plot, plot.today())),
    ],
    ["Land value, replanting forever", rounded(advice.next_planting().land_value(plot))],
    ["Trees and land today", rounded(best.worth_today(plot, advice.next_planting()))],
    [
      "  if left unthinned, and felled at age {advice.unthinned.harvest.age}",
      rounded(advice.unthinned.worth_today(plot, advice.next_planting())),
    ],
  ]
}

fn unthinned_notes(plot: Plot, unthinned: Schedule) -> Text {
  var notes = ""
  if warnings.limited_by_growth_data(plot, unthinned) is not none {
    notes += "The never-thinned harvest age is limited by the growth data, so its value may be understated.\n"
  }

  if warnings.outgrows_crowding_data(plot, unthinned) is not none {
    notes += "The never-thinned stand outgrows the crowding data, so its value may be overstated.\n"
  }

  notes
}

fn next_planting_notes(plot: Plot, next_planting: Schedule) -> Text {
  var notes = ""
  if warnings.limited_by_growth_data(plot, next_planting) is not none {
    notes += "The next planting's harvest age is limited by the growth data.\n"
  }

  if warnings.outgrows_crowding_data(plot, next_planting) is not none {
    notes += "The next planting outgrows the crowding data.\n"
  }

  notes
}

fn early_table(plot: Plot, best: Schedule, land_value: F64) -> Text {
  harvests = early.harvests(plot, best, land_value).filter(harvest => harvest.cash > 0)
  if harvests.is_empty() {
    return "FELLING EARLY\nNo earlier harvest would raise any cash.\n"
  }

  var rows: List<List<Text>> = [["Age", "Cash Rp", "Cost Rp", "Cost per Rp 100 of cash"]]
  for harvest in harvests {
    cost_per_hundred = 100.0 * harvest.cost / F64(harvest.cash)
    rows.push([
      "{harvest.age}",
      harvest.cash.with_commas(),
      rounded(harvest.cost),
      rounded(cost_per_hundred),
    ])
  }

  """
    FELLING EARLY
    The cost is how much more it's worth, in that year, to keep to the schedule.
    {unicode.format_table(rows, [unicode.Align.right; 4])}
    """
}

fn expense_text(
  plot: Plot,
  best: Schedule,
  land_value: F64,
  due: Expense,
  fewest_trees: Bool,
) -> Text {
  var lines = answer_lines(best, due, expense.answer(plot, best, land_value, due))
  if fewest_trees and fewest_trees_line(plot, best, due) is some(line) { lines.push(line) }
  "FAMILY EXPENSE of Rp {due.rupiah.with_commas()} at age {due.age}\n{lines.join("\n")}\n"
}

fn answer_lines(best: Schedule, due: Expense, answer: Answer) -> List<Text> {
  match answer {
    :harvest_covers(cash) => harvest_covers_lines(best, due, cash)
    :harvest_falls_short(cash) => [
      "The planned harvest at age {best.harvest.age} {raises(cash, due)}.",
      "No later harvest was tried for this expense.",
    ]
    :covered(:thinning(_, cash)) => [
      "That year's thinning {raises(cash, due)}.",
      "Keep to the schedule.",
    ]
    :covered(:felling(harvest, wait)) => {
      cost = "It costs Rp {rounded(harvest.cost)}, against keeping to the schedule."
      [felling_then(harvest.cash, due), cost] + wait_lines(best, wait)
    }
    :falls_short(cash, fallback) => [felling_then(cash, due)] + fallback_lines(best, due, fallback)
  }
}

fn harvest_covers_lines(best: Schedule, due: Expense, cash: Int) -> List<Text> {
  var lines: List<Text> = [
    "The planned harvest at age {best.harvest.age} comes by then, so keep to the schedule.",
    "It {raises(cash, due)}.",
  ]
  if due.age > best.harvest.age {
    lines.push("That cash has to be saved until the expense is due.")
  }

  lines
}

fn felling_then(cash: Int, due: Expense) -> Text { "Felling then {raises(cash, due)}." }

fn fallback_lines(best: Schedule, due: Expense, fallback: Fallback) -> List<Text> {
  match fallback {
    :later(:thinning(age, cash)) => ["The planned thinning at age {age} {raises(cash, due)}."]
    :later(:felling(harvest, wait)) => {
      first_enough = "After age {due.age}, felling first raises enough at age {harvest.age}"
      ["{first_enough}, at a cost of Rp {rounded(harvest.cost)}."] + wait_lines(best, wait)
    }
    :saving(saved) => [
      "If the planned thinnings are made, no later felling up to the planned harvest raises enough.",
      "Saving the cash of every planned cut from age {saved.first_age} to {best.harvest.age} {raises(saved.cash, due)}.",
    ]
    :nothing => ["No later felling, up to the planned harvest, raises enough."]
  }
}

fn wait_lines(best: Schedule, wait: Wait?) -> List<Text> {
  (work, cut_age, rupiah) = match wait {
    some(:until_thinning(age, cash)) => ("thinning", age, cash)
    some(:until_harvest(cash)) => ("harvest", best.harvest.age, cash)
    some(:in_vain) => return ["No later planned thinning or harvest raises enough."]
    none => return []
  }

  planned = "the planned {work} at age {cut_age} raises Rp {rupiah.with_commas()}"
  ["If it can wait, {planned}, with no early felling."]
}

fn fewest_trees_line(plot: Plot, best: Schedule, due: Expense) -> Text? {
  match expense.smallest_thinning(plot, best, due) {
    :not_needed => none
    :enough(cut) => {
      trees = "{cut.trees.with_commas()} of the {cut.standing.with_commas()} trees"
      "Thinning {trees} at age {cut.age} {raises(cut.net(), due)}."
    }
    :none_enough => "No thinning at age {due.age} can cover the expense."
  }
}

fn raises(cash: Int, due: Expense) -> Text {
  claim result.ends_with("covers the expense") == (cash >= due.rupiah)

  if cash <= 0 {
    "raises no cash"
  } else if cash < due.rupiah {
    "raises Rp {cash.with_commas()}, which is Rp {(due.rupiah - cash).with_commas()} short"
  } else {
    "raises Rp {cash.with_commas()}, which covers the expense"
  }
}

// The first column has words, and the others have numbers.
fn labeled_table(rows: [List<Text>]) -> Text {
  alignments = List.filled_by(rows[0].size, i => if i == 0 { unicode.Align.left } else { :right })
  unicode.format_table(rows, alignments)
}

// Adding zero turns the -0 that a small loss rounds to into 0.
fn rounded(rupiah: F64) -> Text { (rupiah.round() + 0.0).to_fixed(0).with_commas() }
