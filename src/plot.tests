import ./samples

// Returns the complaint about the example, once `right` has been replaced with `wrong`.
fn complaint(right: Str, wrong: Str) -> Text {
  _ = read(samples.example_json.replace(right, wrong)) catch e { return "{e}" }
  "accepted"
}

test "the example is read" {
  example = read(samples.example_json)
  expect example.trees_planted == 550 and example.last_age() == 50
  expect example.prices[1].lengths_m == [1.5, 2.0]
}

test "a number out of range is refused by name" {
  expect complaint(`"trees_planted": 550`, `"trees_planted": 0`)
    == `"trees_planted": must be 1 to 1000000`
  expect complaint(`"discount_percent": 6`, `"discount_percent": 0`)
    == `"discount_percent": must be 0.01 to 100.0`
  expect complaint(`"max_percent": 40`, `"max_percent": 100`)
    == `"thinning.max_percent": must be 0 to 99`
  expect complaint(`"diameter_cm": 53`, `"diameter_cm": "NaN"`)
    == `"growth[7].diameter_cm": must be 0.0 to 300.0`
  expect complaint("[2, 3]", "[0, 3]") == `"prices[0].lengths_m[0]": must be 0.1 to 60.0`
}

test "every number has its range" {
  (name, range) = each(
    ("area_ha", "0.001 to 10000.0"),
    ("age", "0 to 200"),
    ("height_m", "0.0 to 60.0"),
    ("basal_area_m2_per_ha", "0.0 to 10000.0"),
    ("growth_percent", "0.0 to 100.0"),
    ("loss_percent", "0.0 to 100.0"),
    ("height_percent", "0.0 to 100.0"),
    ("diameter_percent", "0.0 to 200.0"),
    ("stump_m", "0.0 to 60.0"),
    ("min_diameter_cm", "0.0 to 600.0"),
    ("rupiah_per_m3", "0 to 1000000000"),
    ("planting", "0 to 1000000000000"),
    ("upkeep_per_year", "0 to 1000000000000"),
    ("per_cut", "0 to 1000000000000"),
    ("per_tree_cut", "0 to 1000000000"),
    ("step_percent", "1 to 99"),
    ("max_count", "0 to 200"),
    ("first_age", "1 to 200"),
    ("min_years_apart", "1 to 200"),
  )
  expect complaint("\"{name}\": ", "\"{name}\": -1").ends_with("{name}\": must be {range}")
}

test "a curve that is out of order or runs backward is refused" {
  expect complaint(`"age": 5,`, `"age": 3,`) == `"growth": age must rise from row to row`
  expect complaint(`"diameter_cm": 53`, `"diameter_cm": 47`)
    == `"growth": diameter_cm can't fall with age`
  expect complaint(`"height_m": 27`, `"height_m": 25`) == `"growth": height_m can't fall with age`
  expect complaint(`_ha": 15`, `_ha": 8`)
    == `"crowding": basal_area_m2_per_ha must rise from row to row`
  expect complaint(`"height_percent": 0`, `"height_percent": 1`)
    == `"taper": needs at least two rows, and the first at height_percent 0`
  expect complaint(`"height_percent": 50`, `"height_percent": 30`)
    == `"taper": height_percent must rise from row to row`
  expect complaint(`"diameter_percent": 38`, `"diameter_percent": 61`)
    == `"taper": diameter_percent can't rise with height`
}

test "a misspelled cost is refused, and not taken as zero" {
  expect complaint("upkeep_per_year", "upkeep").contains("isn't allowed here")
}

const only_required_fields = """
  \{
    "area_ha": 1,
    "trees_planted": 100,
    "discount_percent": 10,
    "growth": [\{ "age": 20, "diameter_cm": 40, "height_m": 20 }],
    "crowding": [\{ "basal_area_m2_per_ha": 20, "growth_percent": 100, "loss_percent": 1 }],
    "taper": [
      \{ "height_percent": 0, "diameter_percent": 100 },
      \{ "height_percent": 50, "diameter_percent": 80 }
    ],
    "prices": [\{ "name": "A1", "min_diameter_cm": 10, "lengths_m": [2], "rupiah_per_m3": 1000 }],
    "thinning": \{ "max_percent": 30 }
  }
  """

test "a field that's left out has the value that the README gives" {
  bare = read(only_required_fields)
  expect bare.stump_m == 0.0
  expect bare.costs == Costs { planting: 0, upkeep_per_year: 0, per_cut: 0, per_tree_cut: 0 }
  expect bare.thinning == ThinningRules {
    max_percent: 30,
    step_percent: 10,
    max_count: 3,
    first_age: 1,
    min_years_apart: 1,
  }
}

test "the allowed share can't be left out" {
  expect complaint(`"max_percent": 40,`, "") == `"thinning.max_percent": is needed`
}

test "old trees may stop growing" {
  expect complaint(`"diameter_cm": 53, "height_m": 27`, `"diameter_cm": 48, "height_m": 26`)
    == "accepted"
}

// Returns the complaint about the smallest plot, once the line that has this list holds these rows.
fn complaint_about_rows(name: Str, rows: Str) -> Text {
  line = only_required_fields.lines().first_where(line => line.contains("\"{name}\": ["))
    else panic("the plot has this list")
  _ = read(only_required_fields.replace(line, "\"{name}\": [{rows}],")) catch e { return "{e}" }
  "accepted"
}

test "a plot with nothing to grow or sell by is refused" {
  expect complaint_about_rows("growth", each("", `{ "age": 0, "diameter_cm": 1, "height_m": 1 }`))
    == `"growth": needs a last row with an age above 0`
  expect complaint_about_rows("crowding", "") == `"crowding": needs at least one row`
  expect complaint_about_rows("prices", "") == `"prices": needs at least one row`
  expect complaint("[2, 3]", "[]") == `"prices[0].lengths_m": needs at least one length`
}

// Returns the complaint about the example, once it has this `standing`.
fn complaint_about_standing(fields: Str) -> Text {
  complaint(`"stump_m"`, "\"standing\": \{ {fields} }, \"stump_m\"")
}

// Each past thinning is given as its age and its trees.
fn complaint_about_past(trees: Int, thinned: [(Int, Int)]) -> Text {
  rows = thinned.map(((age, cut)) => "\{ \"age\": {age}, \"trees\": {cut} }").join(", ")
  complaint_about_standing(
    "\"age\": 15, \"trees\": {trees}, \"diameter_cm\": 20, \"thinned\": [{rows}]"
  )
}

test "a plot is bare unless it has standing trees" {
  expect read(samples.example_json).standing is none
  expect read(samples.example_json.replace(`"stump_m"`, `"standing": null, "stump_m"`)).standing
    is none
}

test complaint_about_standing {
  `"age": 1, "trees": 1, "diameter_cm": 0.01`   => "accepted"
  `"age": 50, "trees": 550, "diameter_cm": 300` => "accepted"
  `"age": 0, "trees": 80, "diameter_cm": 45`    => `"standing.age": must be 1 to 200`
  `"age": 9, "trees": 0, "diameter_cm": 45`     => `"standing.trees": must be 1 to 1000000`
  `"age": 9, "trees": 80`                       => `"standing.diameter_cm": is needed`
}

test "standing trees can't be older than the growth data" {
  expect complaint_about_standing(`"age": 51, "trees": 80, "diameter_cm": 45`)
    == "standing.age can't be past the growth data's last age"
}

test "a measured diameter is above 0 and at most 300" {
  diameter = each("0", "-1", "300.01", `"NaN"`)
  expect complaint_about_standing("\"age\": 9, \"trees\": 80, \"diameter_cm\": {diameter}")
    == `"standing.diameter_cm": must be above 0 and at most 300`
}

test "past thinnings' ages rise, from 1 up to today" {
  expect complaint_about_past(100, [(0, 9)]) == `"standing.thinned[0].age": must be 1 to 200`
  expect complaint_about_past(100, [(8, 9), (each(7, 8), 9)])
    == `"standing.thinned": age must rise from row to row`
  expect complaint_about_past(100, [(8, 9), (16, 9)])
    == `"standing": a past thinning can't be later than age`
}

test "past thinnings are accepted though they broke every thinning rule" {
  expect complaint_about_past(10, [(1, 500), (2, 1), (3, 1), (15, 1)]) == "accepted"
}

test "the trees standing and thinned are at most those planted" {
  expect complaint_about_past(360, [(8, 100), (14, 90)]) == "accepted"
  too_many = "the trees in standing, with those thinned, can't be more than trees_planted"
  expect complaint_about_past(361, [(8, 100), (14, 90)]) == too_many
  expect complaint_about_past(551, []) == too_many
  expect complaint_about_past(1, [(8, each(0, Int.max_value()))])
    == `"standing.thinned[0].trees": must be 1 to 1000000`
}
