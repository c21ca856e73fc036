#!/usr/bin/env python3
"""Compares the built program with a slow, plain model that tries every schedule in turn."""
import collections
import functools
import json
import math
import os
import pathlib
import random
import re
import statistics
import subprocess

EXAMPLE = pathlib.Path(__file__).parent.parent / "examples" / "plot.json"

Cut = collections.namedtuple("Cut", "age lost standing trees sales costs net")
Planting = collections.namedtuple("Planting", "cuts present_value land_value worth peak_basal_area thinnings")
Felling = collections.namedtuple("Felling", "age cash cost cut")


def nearest(x):
    return math.floor(x + 0.5)


def rounds_to(value, whole):
    return abs(value - whole) <= 0.51


def read_curve(rows, x_name, y_name, x):
    if x <= rows[0][x_name]:
        return rows[0][y_name]
    for low, high in zip(rows, rows[1:]):
        if x < high[x_name]:
            part = (x - low[x_name]) / (high[x_name] - low[x_name])
            return low[y_name] + part * (high[y_name] - low[y_name])
    return rows[-1][y_name]


def read_growth(plot, name, age):
    growth = plot["growth"]
    if growth[0]["age"] > 0:
        growth = [{"age": 0, "diameter_cm": 0, "height_m": 0}] + growth
    return read_curve(growth, "age", name, age)


def trunk_value(plot, diameter_mm, height_cm):
    def thickness_mm(cm):
        percent = read_curve(plot["taper"], "height_percent", "diameter_percent", 100 * cm / height_cm)
        return diameter_mm * percent / 100

    @functools.cache
    def slice_m3(cm):
        return math.pi * (thickness_mm(cm + 5) / 2000) ** 2 * 0.1

    @functools.cache
    def best_above(cm):
        if cm >= top_cm:
            return 0
        values = [best_above(cm + 10)]
        for price in plot["prices"]:
            for length in price["lengths_m"]:
                end = cm + nearest(length * 100)
                if end <= top_cm and nearest(thickness_mm(end)) >= price["min_diameter_cm"] * 10:
                    volume = sum(map(slice_m3, range(cm, end, 10)))
                    values.append(nearest(volume * price["rupiah_per_m3"]) + best_above(end))
        return max(values)

    top_cm = nearest(height_cm * plot["taper"][-1]["height_percent"] / 100)
    return best_above(nearest(plot["stump_m"] * 100))


def schedules(rules, first_age, harvest_age, count):
    """Yields each allowed way to thin, as a map from age to percent."""
    yield {}
    shares = [*range(rules["step_percent"], rules["max_percent"], rules["step_percent"])]
    for age in range(first_age, harvest_age) if count > 0 else []:
        for rest in schedules(rules, age + rules["min_years_apart"], harvest_age, count - 1):
            for share in shares + [rules["max_percent"]]:
                yield {age: share, **rest}


def standing_of(plot):
    """Bare land is like seedlings of age 0."""
    seedlings = {"age": 0, "trees": plot["trees_planted"]}
    return {"thinned": [], **plot.get("standing", seedlings)}


def keeps_to_rules(plot, ages):
    """Whether thinnings at these ages may follow those that were made."""
    rules, measured = plot["thinning"], standing_of(plot)
    made = [past["age"] for past in measured["thinned"]]
    return all(
        age >= measured["age"]
        and age >= rules["first_age"]
        and len(made) + len(ages) <= rules["max_count"]
        and all(abs(age - other) >= rules["min_years_apart"] for other in made + ages[:i])
        for i, age in enumerate(ages)
    )


def best_of(plantings, printed_cuts):
    """A tie goes to the earliest harvest, then the fewest thinnings, and then the program's choice."""
    most = max(planting.worth for planting in plantings)
    tied = [each for each in plantings if math.isclose(each.worth, most, rel_tol=1e-13)]
    return min(tied, key=lambda each: (each.cuts[-1].age, len(each.cuts), each.cuts != printed_cuts))


class Grower:
    """Grows one plot's trees, and discounts to today. Only standing trees have a `next_planting`."""

    def __init__(self, plot, next_planting):
        self.plot, self.next_planting = plot, next_planting
        self.today = standing_of(plot)["age"]
        self.interest = 1 + plot["discount_percent"] / 100
        self.uncrowded = functools.cache(lambda name, age: read_growth(plot, name, age))
        self.tree_value = functools.cache(lambda mm, cm: trunk_value(plot, mm, cm))

    def follow(self, thinnings, harvest_age):
        plot, today, interest, uncrowded = self.plot, self.today, self.interest, self.uncrowded
        measured, costs = standing_of(plot), plot["costs"]
        trees, value, cuts = measured["trees"], 0 if self.next_planting else -costs["planting"], []
        diameter = measured.get("diameter_cm", uncrowded("diameter_cm", 0))
        lost, millionths_lost, peak_basal_area = 0, 0, 0
        for age in range(today, harvest_age + 1):
            cash = 0
            if age > today:
                basal_area = trees * math.pi * (diameter / 200) ** 2 / plot["area_ha"]
                peak_basal_area = max(peak_basal_area, basal_area)
                growth_percent, loss_percent = (
                    read_curve(plot["crowding"], "basal_area_m2_per_ha", name, basal_area)
                    for name in ["growth_percent", "loss_percent"]
                )
                full_growth = uncrowded("diameter_cm", age) - uncrowded("diameter_cm", age - 1)
                diameter += full_growth * growth_percent / 100
                millionths_lost += trees * nearest(loss_percent * 10_000)
                dying = nearest(millionths_lost / 1e6) - lost
                trees, lost = trees - dying, lost + dying
                cash -= costs["upkeep_per_year"]

            cut = trees if age == harvest_age else trees * thinnings.get(age, 0) // 100
            if cut > 0 or age == harvest_age:
                price = self.tree_value(nearest(diameter * 10), nearest(uncrowded("height_m", age) * 100))
                sales, bill = cut * price, cut * costs["per_tree_cut"] + costs["per_cut"]
                newly_lost = lost - sum(earlier.lost for earlier in cuts)
                cuts.append(Cut(age, newly_lost, trees, cut, sales, bill, sales - bill))
                cash += sales - bill
                trees -= cut
            value += cash / interest ** (age - today)
        if self.next_planting:
            land_value = self.next_planting.land_value
            worth = value + land_value / interest ** (harvest_age - today)
        else:
            worth = land_value = value / (1 - interest**-harvest_age)
        return Planting(cuts, value, land_value, worth, peak_basal_area, thinnings)


def search(grower, printed_cuts):
    """Returns the best planting, and the best unthinned one."""
    plot, rules = grower.plot, grower.plot["thinning"]
    plantings = [
        grower.follow(thinnings, harvest_age)
        for harvest_age in range(max(grower.today, 1), plot["growth"][-1]["age"] + 1)
        for thinnings in schedules(rules, rules["first_age"], harvest_age, rules["max_count"])
        if keeps_to_rules(plot, list(thinnings))
    ]
    unthinned = [planting for planting in plantings if len(planting.cuts) == 1]
    return best_of(plantings, printed_cuts), best_of(unthinned, [])


def fellings_of(grower, best):
    """Returns a felling at each age, up to and including the planned harvest.

    The cost is the fall in the value of all plantings when just the first is cut short.
    """
    fellings = []
    for age in range(max(grower.today, 1), best.cuts[-1].age + 1):
        short, interest = grower.follow(best.thinnings, age), grower.interest ** (age - grower.today)
        value = short.present_value + best.land_value / interest
        fellings.append(Felling(age, short.cuts[-1].net, (best.worth - value) * interest, short.cuts[-1]))
    return fellings


def run(*options):
    return subprocess.check_output([os.environ["PROGRAM"], "plot.json", *options], text=True)


def section(printed, title):
    """Returns the lines below a heading, without their commas."""
    return printed[printed.index(title) :].split("\n\n")[0].replace(",", "").splitlines()[1:]


def read_cuts(printed):
    rows = [line.split() for line in section(printed, "SCHEDULE") if line.startswith(("Thin", "Fell"))]
    return [Cut(*map(int, row[1:5] + row[6:])) for row in rows]


def check_schedule(printed, plot, best):
    assert read_cuts(printed) == best.cuts, best.cuts
    assert re.findall(r"\d+", printed.splitlines()[0]) == [str(cut.age) for cut in best.cuts]

    *thinnings, harvest = best.cuts
    measured = standing_of(plot)
    thinned = sum(past["trees"] for past in measured["thinned"])
    lost = plot["trees_planted"] - thinned - measured["trees"]
    so_far = f"So far: {thinned} thinned {lost} lost {measured['trees']} standing at age {measured['age']}"
    assert (section(printed, "SCHEDULE")[0] == so_far) == ("standing" in plot), so_far

    thinned += sum(cut.trees for cut in thinnings)
    lost += sum(cut.lost for cut in best.cuts)
    fates = f"{thinned} thinned + {lost} lost + {harvest.trees} felled"
    assert section(printed, "SCHEDULE")[-1] == f"{fates} = {plot['trees_planted']} planted", fates


def check_next_planting(printed, next_planting):
    line = printed.splitlines()[1]
    assert line.startswith("Next planting: ")
    assert re.findall(r"\d+", line) == [str(cut.age) for cut in next_planting.cuts], next_planting


def is_limited_by_growth_data(plot, planting):
    return planting.cuts[-1].age == plot["growth"][-1]["age"]


def outgrows_crowding_data(plot, planting):
    return planting.peak_basal_area > plot["crowding"][-1]["basal_area_m2_per_ha"]


def expected_warnings(plot, best, next_planting):
    """Yields some words from each warning, in order."""
    if is_limited_by_growth_data(plot, best):
        yield f"limited by the growth data, which ends at age {best.cuts[-1].age}."
    if outgrows_crowding_data(plot, best):
        end = plot["crowding"][-1]["basal_area_m2_per_ha"]
        yield f"The stand reaches {best.peak_basal_area:.1f} m2/ha, but the crowding data ends at {end}."
    if best.land_value <= 0:
        plan = "This plan still assumes" if "standing" in plot else "This schedule only loses the least"
        yield f"Teak doesn't pay here at a discount rate of {plot['discount_percent']}%.\n{plan}"
    if measured := plot.get("standing"):
        age, diameter = measured["age"], measured["diameter_cm"]
        uncrowded = read_growth(plot, "diameter_cm", age)
        if diameter > 1.5 * uncrowded:
            curve = f"an uncrowded tree has {uncrowded:.1f} cm at age {age}"
            yield f"The trees measure {diameter:.1f} cm, but {curve}."
    first_row = plot["crowding"][0]
    if first_row["basal_area_m2_per_ha"] > 0 and first_row["growth_percent"] < 100:
        yield f"The crowding data starts at {first_row['basal_area_m2_per_ha']} m2/ha"
    start, planned = plot["growth"][0]["age"], best.cuts + (next_planting.cuts if next_planting else [])
    if guessed := [cut.age for cut in planned if cut.age < start]:
        yield f"The growth data starts at age {start}, after the cut at age {min(guessed)}."


def check_warnings(printed, plot, best, next_planting):
    """Just the expected warnings come between the headline and the schedule, and none elsewhere."""
    expected = list(expected_warnings(plot, best, next_planting))
    _headline, *warnings = printed[: printed.index("\n\nSCHEDULE")].split("\n\n")
    assert printed.count("WARNING") == len(warnings) == len(expected), expected
    for words, warning in zip(expected, warnings):
        assert warning.startswith("WARNING") and words in warning, (words, warning)
    assert ("Teak doesn't pay" in printed) == (best.land_value <= 0)


def check_notes(printed, plot, unthinned, next_planting):
    """The other schedules that the income uses are flagged just where they run out of data."""
    below_income = "\n".join(section(printed, "EXPECTED INCOME"))
    of_unthinned, _, of_next = below_income.partition("The next planting")
    flagged = [(unthinned, of_unthinned)]
    if next_planting:
        flagged.append((next_planting, of_next))
    else:
        assert "next planting" not in printed.lower()
    for planting, notes in flagged:
        assert ("limited by the growth data" in notes) == is_limited_by_growth_data(plot, planting), notes
        assert ("crowding data" in notes) == outgrows_crowding_data(plot, planting), notes


def check_income(printed, plot, best, unthinned):
    sales = sum(cut.sales for cut in best.cuts)
    upkeep = (best.cuts[-1].age - standing_of(plot)["age"]) * plot["costs"]["upkeep_per_year"]
    costs = upkeep + sum(cut.costs for cut in best.cuts)
    if "standing" in plot:
        discounted = [best.present_value, best.land_value, best.worth, unthinned.worth]
    else:
        costs += plot["costs"]["planting"]
        discounted = [
            best.present_value,
            best.land_value,
            best.land_value / plot["area_ha"],
            best.land_value * plot["discount_percent"] / 100,
            unthinned.land_value,
        ]
    lines = [line for line in section(printed, "EXPECTED INCOME") if not line.startswith("The ")]
    amounts = [int(line.split()[-1]) for line in lines]
    assert amounts[:3] == [sales, costs, sales - costs], (sales, costs)
    for amount, value in zip(amounts[3:], discounted, strict=True):
        assert rounds_to(value, amount), (value, amount)
    assert f"felled at age {unthinned.cuts[-1].age} " in lines[-1], unthinned


def read_early_table(printed):
    if "FELLING EARLY" not in printed:
        return []
    return [[int(cell) for cell in line.split()] for line in section(printed, "FELLING EARLY")[2:]]


def check_early_table(printed, plot, fellings):
    assert ("FELLING EARLY" not in printed) == (fellings[-1].age == standing_of(plot)["age"])
    rows = read_early_table(printed)
    shown = [felling for felling in fellings[:-1] if felling.cash > 0]
    assert [row[:2] for row in rows] == [[felling.age, felling.cash] for felling in shown], shown
    for (_, _, cost, per_hundred), felling in zip(rows, shown):
        assert cost >= 0 and rounds_to(felling.cost, cost), felling
        assert rounds_to(100 * felling.cost / felling.cash, per_hundred), felling


def check_agrees_with_table(printed, answer, rupiah, due_age):
    """Where an answer rules ages out, the report's own table has no felling among them that's enough."""
    after = re.search(r"After age (\d+)", answer)
    start = int(after[1]) if after else due_age if "later felling" in answer else 0
    enough = [age for age, cash, *_ in read_early_table(printed) if age > start and cash >= rupiah]
    if first := re.search(r"first raises enough at age (\d+)", answer):
        assert all(age >= int(first[1]) for age in enough), (rupiah, answer, enough)
    if "no later felling" in answer.lower():
        assert not enough, (rupiah, answer, enough)


def check_agrees_with_schedule(printed, answer, rupiah, due_age):
    """The report's own schedule bears out what an answer says of the planned cuts."""
    cuts = read_cuts(printed)
    if "keep to the schedule" in answer.lower():
        named = [cut for cut in cuts if cut.age <= due_age][-1]
        assert named.net >= rupiah, (rupiah, answer, named)

    later = re.search(r"felling first raises enough at age (\d+)", answer)
    if "It costs" in answer or later and int(later[1]) < cuts[-1].age:
        enough = [cut.age for cut in cuts if cut.age > due_age and cut.net >= rupiah]
        told = re.findall(r"If it can wait the planned \w+ at age (\d+)", answer)
        assert [int(age) for age in told] == enough[:1], (rupiah, answer, enough)
        assert ("No later planned" in answer) == (not enough), (rupiah, answer, enough)


def raises(cash, rupiah):
    if cash <= 0:
        return "raises no cash"
    verdict = "covers the expense" if cash >= rupiah else f"is Rp {rupiah - cash} short"
    return f"raises Rp {cash} which {verdict}"


def if_it_can_wait(best, rupiah, age):
    for cut in best.cuts:
        if cut.age > age and cut.net >= rupiah:
            named = f"planned {'harvest' if cut is best.cuts[-1] else 'thinning'} at age {cut.age}"
            return f"If it can wait the {named} raises Rp {cut.net} with no early felling."
    return "No later planned thinning or harvest raises enough."


def expected_answer(best, fellings, rupiah, age):
    """Returns the answer on one line without commas, and the cost that any COST in it stands for."""
    *thinnings, harvest = best.cuts
    thinning_cash = collections.Counter({cut.age: cut.net for cut in thinnings})
    enough = [felling for felling in fellings if felling.age >= age and felling.cash >= rupiah]
    if age >= harvest.age and harvest.net < rupiah:
        expected = f"The planned harvest at age {harvest.age} {raises(harvest.net, rupiah)}."
        expected += " No later harvest was tried for this expense."
    elif age >= harvest.age:
        expected = f"The planned harvest at age {harvest.age} comes by then so keep to the schedule."
        expected += f" It {raises(harvest.net, rupiah)}."
        if age > harvest.age:
            expected += " That cash has to be saved until the expense is due."
    elif thinning_cash[age] >= rupiah:
        expected = f"That year's thinning {raises(thinning_cash[age], rupiah)}. Keep to the schedule."
    else:
        expected = f"Felling then {raises(fellings[age - fellings[0].age].cash, rupiah)}. "
        saved = [cut for cut in best.cuts if cut.age >= age]
        if not enough and len(saved) > 1:
            expected += "If the planned thinnings are made no later felling up to the planned harvest"
            expected += f" raises enough. Saving the cash of every planned cut from age {saved[0].age}"
            expected += f" to {saved[-1].age} {raises(sum(cut.net for cut in saved), rupiah)}."
        elif not enough:
            expected += "No later felling up to the planned harvest raises enough."
        elif enough[0].age == age:
            expected += f"It costs Rp COST against keeping to the schedule. {if_it_can_wait(best, rupiah, age)}"
        elif (cash := thinning_cash[enough[0].age]) >= rupiah:
            expected += f"The planned thinning at age {enough[0].age} {raises(cash, rupiah)}."
        else:
            expected += f"After age {age} felling first raises enough at age {enough[0].age}"
            expected += " at a cost of Rp COST."
            if enough[0].age < harvest.age:
                expected += f" {if_it_can_wait(best, rupiah, age)}"
    return expected, enough[0].cost if enough else None


def run_expense(rupiah, age):
    """Returns the report, and its answer on one line without commas."""
    printed = run("--expense", str(rupiah), "--at-age", str(age))
    return printed, " ".join(section(printed, f"FAMILY EXPENSE of Rp {rupiah:,} at age {age}\n"))


def check_expense(best, fellings, rupiah, age):
    """Returns the program's answer, once it agrees with the rest of its report and with the model."""
    printed, answer = run_expense(rupiah, age)
    check_agrees_with_table(printed, answer, rupiah, age)
    check_agrees_with_schedule(printed, answer, rupiah, age)

    expected, cost = expected_answer(best, fellings, rupiah, age)
    match = re.fullmatch(re.escape(expected).replace("COST", r"(\d+)"), answer)
    assert match, (rupiah, age, expected, answer)
    for printed_cost in match.groups():
        assert rounds_to(cost, int(printed_cost)), (rupiah, age, cost, answer)
    return answer


def telling_expenses(best, fellings):
    """Returns amounts and ages on both sides of where the answer changes."""
    first_age, middle = fellings[0].age, fellings[len(fellings) // 2]
    edges = [(cut.net, age) for cut in best.cuts for age in [cut.age - 1, cut.age] if age >= first_age] + [
        (middle.cash, middle.age),
        (middle.cash, first_age),
        (max(felling.cash for felling in fellings), first_age),
        (best.cuts[-1].net, best.cuts[-1].age + 1),
        (best.cuts[0].net, first_age),
        (sum(cut.net for cut in best.cuts), best.cuts[0].age),
        (sum(cut.net for cut in best.cuts[1:]), best.cuts[0].age + 1),
        (best.cuts[0].net, best.cuts[0].age + 1),
        (fellings[best.cuts[0].age - first_age].cash, best.cuts[0].age + 1),
    ]
    return sorted({(max(cash + extra, 1), age) for cash, age in edges for extra in [0, 1]})


def cash_by_trees(plot, felling):
    """Returns the net cash of each thinning that the allowed share leaves open at a felling's age."""
    standing, costs = felling.cut.standing, plot["costs"]
    made = sum(past["trees"] for past in standing_of(plot)["thinned"] if past["age"] == felling.age)
    return {
        trees: felling.cut.sales // standing * trees - costs["per_cut"] - costs["per_tree_cut"] * trees
        for trees in range(1, standing)
        if (made + trees) * 100 <= (made + standing) * plot["thinning"]["max_percent"]
    }


def fewest_trees_line(plot, best, felling, rupiah):
    age = felling.age
    if age >= best.cuts[-1].age or any(cut.age == age and cut.net >= rupiah for cut in best.cuts):
        return ""
    for trees, cash in cash_by_trees(plot, felling).items():
        if cash >= rupiah:
            thinning = f"Thinning {trees:,} of the {felling.cut.standing:,} trees at age {age}"
            return f"{thinning} raises Rp {cash:,}, which covers the expense.\n"
    return f"No thinning at age {age} can cover the expense.\n"


def check_fewest_trees(plot, best, fellings):
    """Tries amounts on both sides of where the added line changes, and returns those lines."""
    first_cut = best.cuts[0]
    edges = [(fellings[first_cut.age - fellings[0].age], first_cut.net)]
    for felling, pick in [(fellings[0], statistics.median_low), (fellings[len(fellings) // 2], max)]:
        edges.append((felling, pick([0, *cash_by_trees(plot, felling).values()])))

    lines = []
    for felling, rupiah in sorted({(at, max(cash + extra, 1)) for at, cash in edges for extra in [0, 1]}):
        options = ["--expense", str(rupiah), "--at-age", str(felling.age)]
        lines.append(fewest_trees_line(plot, best, felling, rupiah))
        assert run(*options, "--fewest-trees") == run(*options) + lines[-1], (options, lines[-1])
    return lines


def compare(plot, next_planting=None):
    """Returns the best planting, and the report with the answers to the expenses that were tried."""
    pathlib.Path("plot.json").write_text(json.dumps(plot))
    printed = run()
    grower = Grower(plot, next_planting)
    best, unthinned = search(grower, read_cuts(printed))
    fellings = fellings_of(grower, best)
    try:
        check_schedule(printed, plot, best)
        if next_planting:
            check_next_planting(printed, next_planting)
        check_warnings(printed, plot, best, next_planting)
        check_notes(printed, plot, unthinned, next_planting)
        check_income(printed, plot, best, unthinned)
        check_early_table(printed, plot, fellings)
        answers = [check_expense(best, fellings, *due) for due in telling_expenses(best, fellings)]
        answers += check_fewest_trees(plot, best, fellings)
    except AssertionError:
        print(json.dumps(plot), printed, sep="\n")
        raise
    return best, printed + "\n".join(answers)


def compare_bare_and_standing(plot, standing):
    next_planting, bare_report = compare(plot)
    return bare_report, compare({**plot, "standing": standing}, next_planting)[1]


def generated_plot(seed):
    """Returns a plot with so few years and choices that the model can try them all."""
    rng = random.Random(seed)

    def rising(count, low, high):
        return sorted(rng.uniform(low, high) for _ in range(count))

    def table(**columns):
        return [dict(zip(columns, row)) for row in zip(*columns.values())]

    def cost(most):
        return rng.choice([0, rng.randint(1, most), rng.randint(1, most)])

    trees = rng.choice([rng.randint(1, 12), rng.randint(13, 3000), rng.randint(13, 3000)])
    last_age = rng.choice([rng.randint(1, 7), *range(8, 13)])
    ages = sorted({last_age, *(rng.randint(0, last_age) for _ in range(rng.randint(0, 3)))})
    crowding_rows, taper_rows = rng.choice([1, 2, 3, 3, 4, 4]), rng.randint(2, 4)
    max_percent = rng.choice([0, 99, *(rng.randint(10, 70) for _ in range(8))])
    return {
        "area_ha": max(trees / rng.uniform(300, 3000), 0.001),
        "trees_planted": trees,
        "discount_percent": rng.uniform(1, rng.choice([10, 60])),
        "growth": table(
            age=ages, diameter_cm=rising(len(ages), 1, 50), height_m=rising(len(ages), 1, 7)
        ),
        "crowding": table(
            basal_area_m2_per_ha=rising(crowding_rows, 0, 50),
            growth_percent=[90 if seed % 10 == 0 else 100] + rising(crowding_rows - 1, 0, 40)[::-1],
            loss_percent=rising(crowding_rows, 0, rng.choice([0, 5, 30, 100])),
        ),
        "taper": table(
            height_percent=[0] + rising(taper_rows - 1, 30, 100),
            diameter_percent=rising(taper_rows, 40, 120)[::-1],
        ),
        "stump_m": rng.randint(0, 4) / 10,
        "prices": [
            {
                "name": f"A{grade}",
                "min_diameter_cm": rng.randint(0, 100 * grade) / 10,
                "lengths_m": [rng.randint(2, 20) / 10 for _ in range(rng.randint(1, 2))],
                "rupiah_per_m3": rng.randint(100_000, 1_000_000) * grade**2,
            }
            for grade in rng.sample([1, 2, 3], rng.randint(1, 3))
        ],
        "costs": {
            "planting": cost(5_000 * trees),
            "upkeep_per_year": cost(500 * trees),
            "per_cut": cost(1_000 * trees),
            "per_tree_cut": cost(3_000),
        },
        "thinning": {
            "max_percent": max_percent,
            "step_percent": rng.randint(max_percent // 3 + 1, 50),
            "max_count": rng.choice([0, 1, 2, 2, 3, 3]),
            "first_age": rng.randint(1, 4),
            "min_years_apart": rng.randint(1, 3),
        },
    }


def generated_standing(seed, plot):
    """Returns trees of any age that the plot allows, whose past thinnings keep to no rules."""
    rng = random.Random(f"standing {seed}")
    last = plot["growth"][-1]
    age = rng.randint(1, rng.choice([last["age"], (last["age"] + 1) // 2]))
    left, thinned = plot["trees_planted"], []
    for past in sorted(rng.sample(range(1, age + 1), min(age, rng.choice([0, 0, 1, 1, 2, 4])))):
        if left > 1:
            thinned.append({"age": past, "trees": rng.randint(1, max(left // rng.choice([2, 10]), 1))})
            left -= thinned[-1]["trees"]
    return {
        "age": age,
        "trees": rng.choice([left, rng.randint(1, left)]),
        "diameter_cm": last["diameter_cm"] * age / last["age"] * rng.uniform(0.3, 1.5),
        **({"thinned": thinned} if thinned else {}),
    }


# The generated plots have to reach every kind of schedule, warning and answer.
SEEN_ON_BARE_LAND = [
    "Don't thin",
    r"Thin at age \d+\.",
    r"Thin at ages \d+ and \d+\.",
    r"Thin at ages \d+, \d+ and \d+\.",
    r"Fell at age \d+\.\n\nSCHEDULE",
    "This harvest age is limited by the growth data",
    "the crowding data ends",
    "The crowding data starts",
    "The growth data starts",
    "never-thinned harvest age is limited",
    "never-thinned stand outgrows",
    "doesn't pay",
    r"\+ 0 felled",
    "none that sell",
    "No earlier harvest",
    "comes by then",
    "has to be saved",
    r"short\. No later harvest was tried",
    r"no cash\. No later harvest was tried",
    "That year's thinning",
    "The planned thinning",
    "It costs Rp",
    "felling first raises enough",
    "No later felling",
    "Saving the cash .* covers the expense",
    "Saving the cash .* short",
    r"schedule\. If it can wait the planned thinning",
    r"schedule\. If it can wait the planned harvest",
    r"schedule\. No later planned",
    r"\d\. If it can wait the planned thinning",
    r"\d\. If it can wait the planned harvest",
    r"\d\. No later planned",
    r"Thinning \d+ of the \d,\d+ trees",
    r"(?s)\AThin at ages? (\d+)\b.* trees at age \1 raises",
    "No thinning at age",
]

SEEN_WITH_STANDING_TREES = [
    r"standing at age (\d+)\n.*\nThin +\1 ",
    r"standing at age (\d+)\n.*\nFell +\1 ",
    r"So far: [1-9].*\n.*\nThin",
    r"\AThin at ages",
    "This harvest age is limited by the growth data",
    "the crowding data ends",
    "The crowding data starts",
    "The growth data starts",
    "still assumes replanting",
    "not the girth",
    "never-thinned harvest age is limited",
    "never-thinned stand outgrows",
    "next planting's harvest age is limited",
    "next planting outgrows",
    "No earlier harvest",
    "comes by then",
    "That year's thinning",
    "It costs Rp",
    "felling first raises enough",
    "If it can wait the planned thinning",
    "Saving the cash",
    r"(?s)standing at age (\d+)\n.* trees at age \1 raises",
    "No thinning at age",
]


def check_examples():
    """Compares the example, with fewer years and choices so that the model can try them all."""
    example = json.loads(EXAMPLE.read_text())
    rules = {**example["thinning"], "max_count": 2, "step_percent": 25}
    compare_bare_and_standing(
        {**example, "growth": example["growth"][:6], "thinning": rules},
        {"age": 15, "trees": 330, "diameter_cm": 20.4, "thinned": [{"age": 14, "trees": 90}]},
    )
    compare({**example, "growth": example["growth"][:5], "thinning": rules, "discount_percent": 14})
    compare({**example, "growth": example["growth"][:4], "area_ha": 0.01, "trees_planted": 23})


def check_all_seen(patterns, reports):
    for pattern in patterns:
        assert any(re.search(pattern, report) for report in reports), pattern


def check_generated_plots():
    bare_reports, standing_reports = [], []
    for seed in range(200):
        plot = generated_plot(seed)
        bare, standing = compare_bare_and_standing(plot, generated_standing(seed, plot))
        bare_reports.append(bare)
        standing_reports.append(standing)
    check_all_seen(SEEN_ON_BARE_LAND, bare_reports)
    check_all_seen(SEEN_WITH_STANDING_TREES, standing_reports)


if __name__ == "__main__":
    check_examples()
    check_generated_plots()
