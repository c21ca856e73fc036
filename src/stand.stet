// The trees of one planting, as they grow, die and are thinned. They are all the same size.
import math { pi }
import ./curve
import ./plot { Age, GrowthRow, Plot, Share, ThinningRules, Trees }
import ./trunk { Trunk }

const million = 1_000_000

type Millionths = Int where 0 <= it <= million

pub type Stand {
  pub readonly age: Age,
  pub readonly standing: Trees,
  pub readonly diameter_cm: F64,

  // Only whole trees die, so the rest of a year's loss is carried to the next year. Otherwise a
  // small plot would never lose a tree.
  loss_carry: Millionths,
}
  claim @loss_carry < million

// The trees as they were measured, or the seedlings if the land is bare.
pub fn Stand.initial(plot: Plot) -> Stand {
  claim result.age == plot.today() and result.standing == plot.so_far().standing

  Stand {
    age: plot.today(),
    standing: plot.so_far().standing,
    diameter_cm: plot.standing?.diameter_cm else uncrowded_diameter_cm(plot, 0),
    loss_carry: million / 2,  // This rounds the total loss to the nearest tree.
  }
}

// Lets one year pass, and returns how many trees were lost in it.
pub fn Stand.grow(edit self, plot: Plot) -> Trees {
  require @age < plot.last_age()
  claim @age == old @age + 1 and @standing + result == old @standing

  basal_area = @basal_area_m2_per_ha(plot)
  growth_percent =
    curve.value_at(plot.crowding, basal_area, row => (row.basal_area_m2_per_ha, row.growth_percent))
  loss_percent =
    curve.value_at(plot.crowding, basal_area, row => (row.basal_area_m2_per_ha, row.loss_percent))

  full_growth_cm = uncrowded_diameter_cm(plot, @age + 1) - uncrowded_diameter_cm(plot, @age)
  @diameter_cm += full_growth_cm * growth_percent / 100.0
  @age += 1

  loss_rate = (loss_percent * 10_000.0).round().to_int(0, million)
    else panic("a loss lies between two percentages")
  due = @loss_carry + @standing * loss_rate
  lost = due / million
  @loss_carry = due % million
  @standing -= lost
  lost
}

// Thins by this many of the rules' steps, and returns how many trees were cut.
pub fn Stand.thin(edit self, rules: ThinningRules, steps: Share) -> Trees {
  claim result * 100 <= old @standing * rules.max_percent
  claim @age == old @age and @standing + result == old @standing

  // A thinning never clears the plot.
  claim if old @standing > 0 { @standing > 0 }

  // The last step is shorter if the allowed share isn't a whole number of steps.
  percent = min(steps * rules.step_percent, rules.max_percent)
  cut = @standing * percent / 100
  @standing -= cut
  cut
}

// The area that the trunks would cover if they were cut at breast height.
pub fn Stand.basal_area_m2_per_ha(self, plot: Plot) -> F64 {
  radius_m = @diameter_cm / 200.0
  F64(@standing) * pi * radius_m * radius_m / plot.area_ha
}

// Crowding slows a tree's diameter, but not its height.
pub fn Stand.trunk(self, plot: Plot) -> Trunk {
  Trunk.measure(@diameter_cm, uncrowded(plot, @age, row => row.height_m))
}

pub fn uncrowded_diameter_cm(plot: Plot, age: Int) -> F64 {
  uncrowded(plot, age, row => row.diameter_cm)
}

// Before the first row of the growth curve, a tree grows evenly from nothing.
fn uncrowded(plot: Plot, age: Int, size: fn(GrowthRow) -> F64) -> F64 {
  first = plot.first_growth_row()
  if age < first.age { return size(first) * F64(age) / F64(first.age) }
  curve.value_at(plot.growth, F64(age), row => (F64(row.age), size(row)))
}
