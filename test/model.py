#!/usr/bin/env python3
"""Compares the built program with a slow, plain model that tries every schedule in turn."""
import functools
import json
import math
import os
import pathlib
import re
import subprocess

EXAMPLE = pathlib.Path(__file__).parent.parent / "examples" / "plot.json"


def nearest(x):
    return math.floor(x + 0.5)


def read_curve(rows, x_name, y_name, x):
    if x <= rows[0][x_name]:
        return rows[0][y_name]
    for low, high in zip(rows, rows[1:]):
        if x < high[x_name]:
            part = (x - low[x_name]) / (high[x_name] - low[x_name])
            return low[y_name] + part * (high[y_name] - low[y_name])
    return rows[-1][y_name]


def trunk_value(plot, diameter_mm, height_cm):
    def thickness_mm(cm):
        percent = read_curve(plot["taper"], "height_percent", "diameter_percent", 100 * cm / height_cm)
        return diameter_mm * percent / 100

    @functools.cache
    def slice_m3(cm):
        return math.pi * (thickness_mm(cm + 5) / 2000) ** 2 * 0.1

    @functools.cache
    def best_above(cm):
        if cm >= top_cm:
            return 0
        values = [best_above(cm + 10)]
        for price in plot["prices"]:
            for length in price["lengths_m"]:
                end = cm + nearest(length * 100)
                if end <= top_cm and nearest(thickness_mm(end)) >= price["min_diameter_cm"] * 10:
                    volume = sum(map(slice_m3, range(cm, end, 10)))
                    values.append(nearest(volume * price["rupiah_per_m3"]) + best_above(end))
        return max(values)

    top_cm = nearest(height_cm * plot["taper"][-1]["height_percent"] / 100)
    return best_above(nearest(plot["stump_m"] * 100))


def schedules(rules, first_age, harvest_age, count):
    """Yields each allowed way to thin, as a map from age to percent."""
    yield {}
    shares = [*range(rules["step_percent"], rules["max_percent"], rules["step_percent"])]
    for age in range(first_age, harvest_age) if count > 0 else []:
        for rest in schedules(rules, age + rules["min_years_apart"], harvest_age, count - 1):
            for share in shares + [rules["max_percent"]]:
                yield {age: share, **rest}


def best_schedule(plot):
    """Returns the best land value, and each cut of its schedule as (age, trees)."""
    growth = [{"age": 0, "diameter_cm": 0, "height_m": 0}] + plot["growth"]
    costs, rules, interest = plot["costs"], plot["thinning"], 1 + plot["discount_percent"] / 100
    uncrowded = functools.cache(lambda name, age: read_curve(growth, "age", name, age))
    tree_value = functools.cache(lambda mm, cm: trunk_value(plot, mm, cm))

    def follow(thinnings, harvest_age):
        trees, diameter, value, cuts = plot["trees_planted"], 0, -costs["planting"], []
        lost, millionths_lost = 0, 0
        for age in range(1, harvest_age + 1):
            basal_area = trees * math.pi * (diameter / 200) ** 2 / plot["area_ha"]
            growth_percent, loss_percent = (
                read_curve(plot["crowding"], "basal_area_m2_per_ha", name, basal_area)
                for name in ["growth_percent", "loss_percent"]
            )
            full_growth = uncrowded("diameter_cm", age) - uncrowded("diameter_cm", age - 1)
            diameter += full_growth * growth_percent / 100
            millionths_lost += trees * nearest(loss_percent * 10_000)
            dying = nearest(millionths_lost / 1e6) - lost
            trees, lost = trees - dying, lost + dying

            cash = -costs["upkeep_per_year"]
            cut = trees if age == harvest_age else trees * thinnings.get(age, 0) // 100
            if cut > 0 or age == harvest_age:
                price = tree_value(nearest(diameter * 10), nearest(uncrowded("height_m", age) * 100))
                cash += cut * (price - costs["per_tree_cut"]) - costs["per_cut"]
                trees -= cut
                cuts.append((age, cut))
            value += cash / interest**age
        return value / (1 - interest**-harvest_age), cuts

    return max(
        follow(thinnings, harvest_age)
        for harvest_age in range(1, growth[-1]["age"] + 1)
        for thinnings in schedules(rules, rules["first_age"], harvest_age, rules["max_count"])
    )


def compare(plot):
    pathlib.Path("plot.json").write_text(json.dumps(plot))
    printed = subprocess.check_output([os.environ["PROGRAM"], "plot.json"], text=True)
    plain = printed.replace(",", "")
    rows = re.findall(r"^(?:Thin|Fell) +(\d+) +\d+ +\d+ +(\d+)", plain, re.MULTILINE)
    printed_value = int(re.search(r"replanting forever +(-?\d+)", plain)[1])

    value, cuts = best_schedule(plot)
    assert [(int(age), int(trees)) for age, trees in rows] == cuts, (cuts, printed)
    assert abs(printed_value - value) <= 1, (value, printed)
    is_limited = cuts[-1][0] == plot["growth"][-1]["age"]
    assert ("limited by the growth data" in printed) == is_limited, printed


# The example, with fewer years and choices so that the model can try them all.
example = json.loads(EXAMPLE.read_text())
rules = {**example["thinning"], "max_count": 2, "step_percent": 25}
compare({**example, "growth": example["growth"][:6], "thinning": rules})
compare({**example, "growth": example["growth"][:5], "thinning": rules, "discount_percent": 14})
compare({**example, "growth": example["growth"][:4], "area_ha": 0.01, "trees_planted": 23})
