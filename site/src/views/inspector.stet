// Explains the selected tray's grade, and has buttons that do what dragging it does.
import icons { Icon }
import ../rules/advice { remedy_for }
import ../rules/calendar { clock }
import ../rules/forecast { Sale }
import ../rules/lone_tray { Nudge }
import ../rules/market { surplus_percent }
import ../state/planner
import ./coins { Coins }
import ./food { FoodIcon }
import ./stars { Stars }

pub view Inspector() {
  <div class="inspector dark" tabindex="-1">
    if planner.selected_sale is some(sale) {
      <FoodIcon recipe={sale.tray.recipe} size={44}/>
      <Judgment sale={sale}/>
      if not planner.bakery.is_baked {
        <div class="actions"><BatchSwitch/><Controls/></div>
      }
    } else {
      <p class="hint">
        if planner.bakery.ledger.is_empty() {
          <strong>
            "The salamander heats the bricks once, at dawn. Sell the day as it cools."
          </strong>
        }
        {hint()}
      </p>
    }
  </div>
}

fn hint() -> Text {
  if planner.bakery.is_baked {
    return "Select a tray to see the temperatures that it passed through."
  }

  if planner.bakery.plan.trays.is_empty() {
    return "The shelves are empty. Press Add on a recipe below, or choose one and click a shelf where it glows."
  }

  ruined = planner.preview.sales.count(sale => sale.verdict.grade() == :ruined)
  if ruined > 0 {
    return "Today’s heat would ruin {ruined.with_noun("tray", "trays")}. Try Refit, select one with a ✕ to see why, or Clear the plan."
  }

  "Drag a tray to move it, or its right edge to change its time. Trays that go in or come out together share one opening of the door."
}

view Judgment(sale: Sale) {
  (tray, grade) = (sale.tray, sale.verdict.grade())

  <div class="judgment">
    <p class="title">
      <strong>"{tray.recipe.label}, {clock(tray.start)}–{clock(tray.end)}"</strong>
      <span class="grade"><Stars grade={grade}/>" {grade.label}"</span>
      <Coins amount={sale.coins}/>
    </p>
    <p class="readings">
      for i, degrees in planner.preview.curve.felt_by(tray) key i {
        <span class.hot={degrees > tray.recipe.high} class.cool={degrees < tray.recipe.low}>
          "{degrees}°"
        </span>
      }
      <b>"{sale.verdict.baked}% baked"</b>
    </p>
    <p class="advice" role="status">{advice(sale)}</p>
  </div>
}

fn advice(sale: Sale) -> Text {
  match remedy_for(planner.bakery.oven(), planner.bakery.plan, sale.tray, sale.verdict) {
    some(:build_loft) => "The salamander has outgrown this. Build a loft for it."
    some(:move_to_loft) => "The salamander has outgrown this. Move it to the loft."
    some(:dawn_too_cool) => "Today’s oven is never hot enough for this."
    some(:move_to_oven) => "The loft is never hot enough for this today. Move it into the oven."
    some(:later_as_too_hot) => "It starts {sale.verdict.too_hot}° too hot. Put it in later."
    some(:later_and_shorter) =>
      "It starts {sale.verdict.too_hot}° too hot. Put it in later, and for less time."
    some(:smaller_meal) => "It starts {sale.verdict.too_hot}° too hot. Feed the salamander less."
    some(:prop_door) => "It starts {sale.verdict.too_hot}° too hot. Prop the door before it."
    some(:prop_door_or_smaller_meal) => "It starts {sale.verdict.too_hot}° too hot. Prop the door before it, or feed the salamander less."
    some(:earlier_as_too_cool) =>
      "It ends {sale.verdict.too_cool}° too cool. Put it in earlier, or steal less heat before it."
    some(:more_heat) => "It ends {sale.verdict.too_cool}° too cool. It needs a hotter dawn, or an oven that loses less heat."
    some(:shorter) => "It’s overbaked. Take it out sooner."
    some(:later_as_overbaked) => "It’s overbaked. Put it in later."
    some(:longer) => "It’s underbaked. Leave it in longer."
    some(:earlier_and_longer) => "It’s underbaked. Put it in earlier, and leave it in longer."
    some(:earlier_as_underbaked) => "It’s underbaked. Put it in earlier."
    none if sale.is_surplus =>
      "The village has had enough of these, so it sells for {surplus_percent}%."
    none => "Just right."
  }
}

view BatchSwitch() {
  <label data-tip="Change every tray that goes in with this one (B)">
    <input
      type="checkbox"
      role="switch"
      aria-keyshortcuts="B"
      checked={planner.is_whole_batch}
      on.change={planner.toggle_whole_batch()}
    />
    "Whole batch"
  </label>
}

view Controls() {
  <div class="controls">
    for nudge in Nudge.all {
      <button
        class="icon small"
        aria-label={nudge.label}
        data-tip={nudge.label}
        disabled={planner.nudged(nudge) is none}
        on.click={planner.nudge_selected(nudge)}
      >
        match nudge {
          :earlier => <Icon name={icons.arrow_left}/>
          :later => <Icon name={icons.arrow_right}/>
          :up => <Icon name={icons.arrow_up}/>
          :down => <Icon name={icons.arrow_down}/>
          :shorter => <Icon name={icons.minus}/>
          :longer => <Icon name={icons.plus}/>
        }
      </button>
    }
    <button
      class="icon small"
      aria-label="Remove"
      data-tip="Remove"
      on.click={planner.remove_selected()}
    >
      <Icon name={icons.trash_2}/>
    </button>
  </div>
}
