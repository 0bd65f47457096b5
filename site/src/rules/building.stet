import json { Json }
import ./recipes { Recipe }

// A space holds one tray at a time. These are listed from the top down, as the timeline draws them.
// `above_hearth` numbers them from the hearth upward, which is the order that the rules go by.
pub table Space | label: Str  | is_in_loft: Bool | above_hearth: Int {
  rafters       | "Rafters"   | true             | 5
  loft          | "Loft"      | true             | 4
  top           | "Top shelf" | false            | 3
  middle        | "Mid shelf" | false            | 2
  low           | "Low shelf" | false            | 1
  hearth        | "Hearth"    | false            | 0
}

pub type Part = walls | shelves | door | loft | cupboard | scales

pub data Stage { name: Text, price: Int }

// Each part begins at its first stage, and is improved one stage at a time.
pub table stages(part: Part) -> List<Stage> {
  :walls    => [stage("Thin brick", 0), stage("Double brick", 110), stage("Clay jacket", 320), stage("Fieldstone", 800), stage("Granite", 1700)]
  :shelves  => [stage("Two shelves", 0), stage("Three shelves", 160), stage("Four shelves", 700)]
  :door     => [stage("Plank door", 0), stage("Iron door", 70), stage("Brass hatch", 450)]
  :loft     => [stage("No loft", 0), stage("Drying loft", 200), stage("Loft and rafters", 480)]
  :cupboard => [stage("No cupboard", 0), stage("Warming cupboard", 340)]
  :scales   => [stage("No scales", 0), stage("Baker's scales", 250)]
}

fn stage(name: Str, price: Int) -> Stage { Stage { name, price } }

// The stage that each part has reached.
pub data Building {
  walls: Size = 0,
  shelves: Size = 0,
  door: Size = 0,
  loft: Size = 0,
  cupboard: Size = 0,
  scales: Size = 0,
} where walls <= 4 and shelves <= 2 and door <= 2 and loft <= 2 and cupboard <= 1 and scales <= 1

pub Building is Json

pub fn Building.level(self, part: Part) -> Size {
  match part {
    :walls => @walls
    :shelves => @shelves
    :door => @door
    :loft => @loft
    :cupboard => @cupboard
    :scales => @scales
  }
}

pub fn Building.next_stage(self, part: Part) -> Stage? { stages(part).get(@level(part) + 1) }

// Returns none if the part is at its last stage.
pub fn Building.improved(self, part: Part) -> Building? {
  claim (result is none) == (@level(part) == stages(part).size - 1)
  claim if result is some(better) {
    every other: Part {
      better.level(other) == @level(other) + if other == part { 1 } else { 0 }
    }
  }

  // Every stage does some good, and none takes a space away.
  claim if result is some(better) {
    match part {
      :walls => better.wall_loss() < @wall_loss()
      :door => better.door_loss() < @door_loss()
      :cupboard => every recipe: Recipe {
        better.tray_loss(recipe.chill) < @tray_loss(recipe.chill)
      }
      :scales => better.measures_needed(4) < @measures_needed(4)
      :shelves | :loft => any space: Space {
        better.has(space) and not @has(space) and space.is_in_loft == (part == :loft)
      }
    }
  }

  claim if result is some(better) {
    every space: Space {
      if @has(space) { better.has(space) }
    }
  }

  if @next_stage(part) is none { return none }
  match part {
    :walls => Building { ..self, walls: @walls + 1 }
    :shelves => Building { ..self, shelves: @shelves + 1 }
    :door => Building { ..self, door: @door + 1 }
    :loft => Building { ..self, loft: @loft + 1 }
    :cupboard => Building { ..self, cupboard: @cupboard + 1 }
    :scales => Building { ..self, scales: @scales + 1 }
  }
}

pub fn Building.has(self, space: Space) -> Bool {
  match space {
    :hearth | :low => true
    :middle => @shelves >= 1
    :top => @shelves >= 2
    :loft => @loft >= 1
    :rafters => @loft >= 2
  }
}

// The spaces that have been built, from the top down.
pub fn Building.spaces(self) -> List<Space> { Space.all.filter(space => @has(space)) }

pub fn Building.spaces_upward(self) -> List<Space> {
  @spaces().sorted_by(space => space.above_hearth)
}

// The three losses are in thousandths of the warmth that the bricks still hold.

pub fn Building.wall_loss(self) -> Int { [40, 32, 26, 21, 16][@walls] }

pub fn Building.door_loss(self) -> Int { [36, 22, 10][@door] }

pub fn Building.tray_loss(self, chill: Int) -> Int {
  if @cupboard > 0 { chill / 2 } else { chill }
}

// What a day's baking needs of an ingredient, if its recipes add up to `listed`. Measures are
// whole, so the scales save one in every full four.
pub fn Building.measures_needed(self, listed: Int) -> Int {
  if @scales > 0 { listed - listed / 4 } else { listed }
}

expect Building {}.spaces() == [:low, :hearth]
expect Building { shelves: 1, loft: 1 }.spaces() == [:loft, :middle, :low, :hearth]

expect Building { shelves: 2, loft: 2 }.spaces_upward()
  == [:hearth, :low, :middle, :top, :loft, :rafters]

expect [0, 1, 2, 3, 4, 5, 7, 8].map(listed => Building { scales: 1 }.measures_needed(listed))
  == [0, 1, 2, 3, 3, 4, 6, 6]

test "a part is improved through each of its stages, and no further" {
  part = each(Part.all)
  var building = Building {}
  for level in 1..stages(part).size {
    building = building.improved(part) else panic("a stage is missing")
    expect Part.all.sum(other => building.level(other)) == level
    expect building.level(part) == level
  }

  expect building.improved(part) is none
}
