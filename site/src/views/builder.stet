import ../rules/building { Building, Part, stages }
import ../rules/heat { in_loft }
import ../state/game
import ./purchase { BuyButton }

pub view Builder() {
  <ul class="cards" tabindex="-1">
    for part in Part.all { <PartCard part={part} building={game.bakery.building}/> }
  </ul>
}

view PartCard(part: Part, building: Building) {
  <li class="sheet part-{part.name}">
    if building.next_stage(part) is some(stage) and building.improved(part) is some(improved) {
      <h3>{stage.name}</h3>
      <p class="benefit">{benefit(part, building, improved)}</p>
      <footer>
        <small>"Stage {building.level(part) + 1} of {stages(part).size - 1}"</small>
        <BuyButton
          verb="Build"
          item={stage.name}
          price={stage.price}
          on.buy={game.change(it => it.improve(part))}
        />
      </footer>
    } else {
      <h3>"{stages(part)[building.level(part)].name} ✓"</h3>
      <p class="benefit">"The mason can do no better."</p>
    }
  </li>
}

fn benefit(part: Part, now: Building, next: Building) -> Text {
  match part {
    :walls => "On a mild day, the walls leak {percent(next.wall_loss())} of the warmth each quarter hour, down from {percent(now.wall_loss())}."
    :shelves => "One more tray fits in at a time, and can share the door."
    :door => "Each opening steals {percent(next.door_loss())} of the warmth, down from {percent(now.door_loss())}."
    :loft => "A gentle space for one tray, with no door to open. It’s {in_loft(300)}° there when the oven is 300°."
    :cupboard => "Trays go in warm, and steal half as much."
    :scales => "Nothing is spilled, so a day's baking needs a quarter less of each ingredient."
  }
}

fn percent(thousandths: Int) -> Text { "{(F64(thousandths) / 10.0).to_fixed(1)}%" }
