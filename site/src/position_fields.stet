// The fields for a player's best position, and the others that they can play.
import editing { Draft }
import ../../share/positions { Position }

// `others` keeps a tick while its position is the best, so passing over one changes nothing.
// `old_best` stays ticked just while the best is such a position, until it's clicked by hand.
pub view PositionFields(
  edit best: Draft<Position>,
  edit others: Draft<List<Position>>,
  old_best: Position? = none,
) {
  live ticks: List<Position> = @others.value() else []
  live keeps_old_best = @best.value() is some(chosen) and chosen != old_best and @ticks.has(chosen)
  var is_left_to_hand = false

  task tick_old_best {
    restart on @keeps_old_best

    was = old_best else return
    if @is_left_to_hand or @ticks.has(was) == @keeps_old_best { return }
    @others.set(if @keeps_old_best { @ticks + [was] } else { @ticks.filter(it => it != was) })
  }

  <label>
    "Best position"
    <select value={edit @best} required>
      <option value="">"Choose one"</option>
      for position in Position.all {
        <option value={position.name}>"{position.label} ({position.finnish})"</option>
      }
    </select>
  </label>
  <fieldset>
    <legend>"Can also play"</legend>
    <div class="position-choices">
      for position in Position.all {
        is_best = @best.value() == position

        <label>
          if is_best { <input type="checkbox" checked disabled/> }

          // This is only hidden, so that its tick comes back after a reload.
          <input
            type="checkbox"
            hidden={is_best}
            value={position.name}
            checked={edit @others}
            on.change={if position == old_best { @is_left_to_hand = true }}
          />
          {position.label}
        </label>
      }
    </div>
  </fieldset>
}
