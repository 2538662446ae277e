// The fields for a player's best position, and the others that they can play.
import editing { Draft }
import ../../share/details { Positions }
import ../../share/positions { Position }

// `others` keeps a tick while its position is the best, so passing over one changes nothing.
pub view PositionFields(
  edit best: Draft<Position>,
  edit others: Draft<List<Position>>,
  on.tick: Position,
) {
  <label>
    "Best position"
    <select value={edit @best} required>
      <option value="">"Choose one"</option>
      for position in Position.all {
        <option value={position.name}>"{position.label} ({position.finnish})"</option>
      }
    </select>
  </label>
  <fieldset>
    <legend>"Can also play"</legend>
    <div class="position-choices">
      for position in Position.all {
        is_best = @best.value() == position

        <label>
          if is_best { <input type="checkbox" checked disabled/> }

          // This is only hidden, so that its tick comes back after a reload.
          <input
            type="checkbox"
            hidden={is_best}
            value={position.name}
            checked={edit @others}
            on.change={on.tick(position)}
          />
          {position.label}
        </label>
      }
    </div>
  </fieldset>
}

// Edits the positions as one part of a form. Its fields have drafts of their own, which tasks copy
// to the form's, since a reload wouldn't put back a field whose handler had done that.
pub view PositionsEditor(edit positions: Draft<Positions>, saved: Positions) {
  live in_form = @positions.value() else saved
  var start = @in_form
  var copied = @in_form  // what the fields and the form last agreed on
  var best = Draft.of(@in_form[0])
  var others = Draft<List<Position>>.of(@in_form[1..])
  var is_old_best_clicked = false

  live ticks: List<Position> = @others.value() else []
  live keeps_old_best = @best.value() is some(it) and it != @start[0] and @ticks.has(it)
  live chosen = @best.value().map(first => {
    [first] + Position.all.filter(it => it != first and @ticks.has(it))
  })

  task tick_old_best {
    restart on @keeps_old_best

    if @is_old_best_clicked { return }
    rest = @ticks.filter(it => it != @start[0])
    @others.set(if @keeps_old_best { rest + [@start[0]] } else { rest })
  }

  task keep_in_step {
    restart on @chosen, @in_form, saved

    // The fields start over from someone else's positions, even if those are the ones chosen here.
    if @in_form != @copied or (@in_form == saved and @start != saved) {
      (@start, @copied, @is_old_best_clicked) = (@in_form, @in_form, false)
      @best.set(@in_form[0])
      @others.set(@in_form[1..])
    } else if @chosen is some(chosen) and chosen != @copied {
      @copied = chosen
      @positions.set(chosen)
    }
  }

  <div class="stack" role="group" aria-label="Positions" form-part={edit @positions}>
    <PositionFields
      best={edit @best}
      others={edit @others}
      on.tick={if value == @start[0] { @is_old_best_clicked = true }}
    />
    if saved != @start and saved != @in_form {
      <p class="alert warning" role="status">"Someone else has saved: {describe(saved)}."</p>
    }
  </div>
}

fn describe(positions: Positions) -> Text {
  labels = positions.map(it => it.label.lower_ascii())
  ([Text("{labels[0]} (best)")] + labels[1..]).join(", ")
}
