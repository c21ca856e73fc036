#!/usr/bin/env python3
"""Runs a plot whose sizes and prices are all at the top of their ranges, with the loosest rules."""
import json
import os
import pathlib
import re
import subprocess

plot = {
    "area_ha": 10_000,
    "trees_planted": 1_000_000,
    "discount_percent": 0.01,
    "growth": [{"age": 200, "diameter_cm": 300, "height_m": 60}],
    "crowding": [{"basal_area_m2_per_ha": 10_000, "growth_percent": 100, "loss_percent": 0}],
    "taper": [{"height_percent": height, "diameter_percent": 200} for height in [0, 100]],
    "prices": [
        {"name": "any", "min_diameter_cm": 0, "lengths_m": [0.1, 60], "rupiah_per_m3": 10**9}
    ],
    "costs": {"planting": 10**12, "upkeep_per_year": 10**12, "per_cut": 10**12, "per_tree_cut": 10**9},
    "thinning": {"max_percent": 99, "step_percent": 1, "max_count": 200},
}
pathlib.Path("plot.json").write_text(json.dumps(plot))
options = ["--search-width", "10000", "--expense", str(2**63 - 1), "--at-age", "1", "--fewest-trees"]
printed = subprocess.check_output([os.environ["PROGRAM"], "plot.json", *options], text=True)

# Nothing crowds these trees and money is nearly free, so all of them should grow to the end.
assert printed.startswith("Don't thin. Fell at age 200.\n"), printed
assert "WARNING: This harvest age is limited by the growth data" in printed, printed
assert "0 thinned + 0 lost + 1,000,000 felled = 1,000,000 planted" in printed, printed
assert printed.endswith("No thinning at age 1 can cover the expense.\n"), printed

# Each trunk is a cylinder that's 6 m thick and 60 m long.
assert re.search(r"Sales from one planting +1,696,460,03", printed), printed

# Trees that are already 3 m thick at age 1 grow to twice that, and sell for four times as much.
# That's the largest sum that any plot can reach.
plot["growth"].insert(0, {"age": 1, "diameter_cm": 0, "height_m": 0})
plot["standing"] = {"age": 1, "trees": 1_000_000, "diameter_cm": 300}
pathlib.Path("plot.json").write_text(json.dumps(plot))
printed = subprocess.check_output([os.environ["PROGRAM"], "plot.json", *options], text=True)

assert "So far: 0 thinned, 0 lost, 1,000,000 standing at age 1\n" in printed, printed
assert re.search(r"Sales to come +6,785,840,13", printed), printed

# A year before the harvest, each of those trunks is 11.97 m thick and 59.7 m long. That's 6,718.2 m3,
# and one m3 pays for cutting it.
options = ["--search-width", "100", "--expense", str(6 * 10**18), "--at-age", "199", "--fewest-trees"]
printed = subprocess.check_output([os.environ["PROGRAM"], "plot.json", *options], text=True)

assert "Thinning 893,231 of the 1,000,000 trees at age 199 raises Rp 6,000,00" in printed, printed
