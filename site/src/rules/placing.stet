// Proposes a place and a time for a new tray. The plan still decides whether it fits, and the
// forecast how it turns out.
import ./building { Space }
import ./calendar { quarters_in_day }
import ./heat { Oven }
import ./judging { Verdict, judge }
import ./plan { Plan, Tray, tray_at }
import ./recipes { Recipe }

// This is a little over 100% baked, since trays that are added later can only take heat away.
const aim = 104

pub data Proposal { tray: Tray, verdict: Verdict }

// Times a tray that goes in at `start`. Returns none if the space is taken then.
pub fn timed(oven: Oven, plan: Plan, recipe: Recipe, space: Space, start: Int) -> Proposal? {
  latest = min(free_until(plan, space, start), start + 2 * recipe.quarters)
  longest = try tray_at(recipe, space, start, latest)
  var trial = copy plan
  if not trial.add(longest) { return none }

  // Taking a tray out can't change the heat that it has already felt, so one curve serves them all.
  felt = oven.curve(trial).felt_by(longest)
  proposals = List.filled_by(felt.size, i => Proposal {
    tray: Tray { ..longest, end: start + i + 1 },
    verdict: judge(recipe, felt[..i + 1]),
  })

  proposals.min_by(it => (it.lost_stars(), (it.verdict.baked - aim).abs()))
}

// Finds the earliest of the places where a tray would bake best, preferring a time when the door is
// open anyway. It doesn't weigh what the tray steals from later ones, since that's the player's
// puzzle. Returns none if these spaces are full all day.
pub fn best_in(oven: Oven, plan: Plan, recipe: Recipe, spaces: [Space]) -> Proposal? {
  var proposals = List<Proposal>()
  for start in 0..quarters_in_day {
    for space in spaces {
      proposal = timed(oven, plan, recipe, space, start) else continue
      proposals.push(proposal)
    }
  }

  proposals.min_by(it => (it.lost_stars(), not plan.opens_door(it.tray.start)))
}

// Returns none if the tray would be ruined everywhere.
pub fn find_place(oven: Oven, plan: Plan, recipe: Recipe) -> Tray? {
  best = try best_in(oven, plan, recipe, oven.building.spaces_upward())
  if best.verdict.grade() == :ruined { none } else { best.tray }
}

fn Proposal.lost_stars(self) -> Int { 3 - @verdict.grade().stars }

fn free_until(plan: Plan, space: Space, time: Int) -> Int {
  later = plan.trays.filter(tray => tray.space == space and tray.end > time)
  later.map(tray => tray.start).min() else quarters_in_day
}
