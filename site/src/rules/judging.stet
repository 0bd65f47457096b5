// A tray is judged by the temperatures that it passed through, and by nothing else.
import ./recipes { Recipe }

// To earn a grade, a tray may stray at most `leeway` degrees outside its recipe's range, and miss
// being 100% baked by at most `slack`. It then sells for `pay` percent of the price.
pub table Grade | label: Str | stars: Int | leeway: Int | slack: Int | pay: Int {
  perfect       | "Perfect"  | 3          | 0           | 12         | 100
  good          | "Good"     | 2          | 12          | 25         | 75
  fair          | "Fair"     | 1          | 28          | 40         | 45
  ruined        | "Ruined"   | 0          | 0           | 0          | 0
}

pub type Flaw = scorched | chilled | overbaked | underbaked

// `baked` is a percentage. `too_hot` and `too_cool` are the most degrees by which the tray was ever
// outside its range.
pub data Verdict { baked: Int, too_hot: Int, too_cool: Int }

pub fn judge(recipe: Recipe, temperatures: [Int]) -> Verdict {
  claim (result.grade() == :perfect)
    == (88 <= result.baked <= 112
      and every degrees in temperatures { recipe.low <= degrees <= recipe.high })
  claim (result.grade() is :perfect | :good)
    == (75 <= result.baked <= 125
      and every degrees in temperatures { recipe.low - 12 <= degrees <= recipe.high + 12 })
  claim (result.grade() != :ruined)
    == (60 <= result.baked <= 140
      and every degrees in temperatures { recipe.low - 28 <= degrees <= recipe.high + 28 })

  needed = recipe.quarters * baking_rate(recipe, recipe.middle())
  Verdict {
    baked: temperatures.sum(degrees => baking_rate(recipe, degrees)) * 100 / needed,
    too_hot: max((temperatures.max() else recipe.high) - recipe.high, 0),
    too_cool: max(recipe.low - (temperatures.min() else recipe.low), 0),
  }
}

// The recipe's card is true: its time in the middle of its range makes a perfect tray, and half or
// twice that time ruins it.
pub proof fn the_card_is_true(recipe: Recipe, temperatures: [Int]) {
  require every degrees in temperatures { degrees == (recipe.low + recipe.high) / 2 }

  spec grade = judge(recipe, temperatures).grade()
  claim if temperatures.size == recipe.quarters { grade == :perfect }
  claim if 2 * temperatures.size <= recipe.quarters or temperatures.size >= 2 * recipe.quarters {
    grade == :ruined
  }
}

// A tray bakes faster the hotter it is, and not at all below half of its lowest temperature.
fn baking_rate(recipe: Recipe, degrees: Int) -> Int { max(degrees - recipe.low / 2, 0) }

fn Verdict.earns(self, grade: Grade) -> Bool {
  max(@too_hot, @too_cool) <= grade.leeway and 100 - grade.slack <= @baked <= 100 + grade.slack
}

pub fn Verdict.grade(self) -> Grade {
  if @earns(:perfect) { return :perfect }
  if @earns(:good) { return :good }
  if @earns(:fair) { :fair } else { :ruined }
}

// Whether it's ruined in a way that no more time inside could mend.
pub fn Verdict.is_past_saving(self) -> Bool {
  max(@too_hot, @too_cool) > Grade.fair.leeway or @baked > 100 + Grade.fair.slack
}

// The first thing to put right, since a change of time can't make up for the wrong heat.
pub fn Verdict.flaw(self) -> Flaw? {
  claim (result is none) == (@grade() == :perfect)

  if @too_hot > 0 or @too_cool > 0 {
    return if @too_hot >= @too_cool { :scorched } else { :chilled }
  }

  if @earns(:perfect) { return none }
  if @baked > 100 { :overbaked } else { :underbaked }
}
