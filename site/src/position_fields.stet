// The fields for a player's best position, and the others that they can play.
import editing { Draft }
import ../../share/details { Positions }
import ../../share/positions { Position }

// `others` keeps a tick while its position is the best, so passing over one changes nothing.
pub view PositionFields(
  edit best: Draft<Position>,
  edit others: Draft<List<Position>>,
  on.tick: Position,
) {
  <label>
    "Best position"
    <select value={edit @best} required>
      <option value="">"Choose one"</option>
      for position in Position.all {
        <option value={position.name}>"{position.label} ({position.finnish})"</option>
      }
    </select>
  </label>
  <fieldset>
    <legend>"Can also play"</legend>
    <div class="position-choices">
      for position in Position.all {
        is_best = @best.value() == position

        <label>
          if is_best { <input type="checkbox" checked disabled/> }

          // This is only hidden, so that its tick comes back after a reload.
          <input
            type="checkbox"
            hidden={is_best}
            value={position.name}
            checked={edit @others}
            on.change={on.tick(position)}
          />
          {position.label}
        </label>
      }
    </div>
  </fieldset>
}

// NOTES.md's rule: the old best is ticked exactly when the new best was already ticked.
fn with_old_best_settled(ticks: [Position], old_best: Position, best: Position?) -> List<Position> {
  rest = ticks.filter(it => it != old_best)
  if best is some(new_best) and rest.has(new_best) { rest + [old_best] } else { rest }
}

// Edits the positions as one part of a form. The fields have drafts of their own, which a task
// copies to the form's, since a reload wouldn't put back a field whose handler had done that.
pub view PositionsEditor(edit positions: Draft<Positions>, saved: Positions) {
  live in_form = @positions.value() else saved
  var best = Draft.of(@in_form[0])
  var others = Draft<List<Position>>.of(@in_form[1..])
  var start = @in_form             // what the fields began from, so its first is the old best
  var copied = @in_form            // what this view last left in the form
  var is_old_best_clicked = false  // A tick that's made by hand outranks the rule.

  fn start_over() {
    (@start, @copied, @is_old_best_clicked) = (@in_form, @in_form, false)
    @best.set(@in_form[0])
    @others.set(@in_form[1..])
  }

  fn apply_choices() {
    var ticks = @others.value() else []
    if not @is_old_best_clicked {
      ticks = with_old_best_settled(ticks, @start[0], @best.value())
    }

    @others.set(ticks)

    first = @best.value() else return
    @copied = [first] + Position.all.filter(it => it != first and ticks.has(it))
    if @copied != @in_form { @positions.set(@copied) }
  }

  task follow_fields_and_form {
    restart on @best.value(), @others.value(), @in_form, saved

    // The form has taken someone else's positions, or those are the same as the ones chosen here.
    has_theirs = @in_form != @copied or (@in_form == saved and @start != saved)
    if has_theirs { start_over() } else { apply_choices() }
  }

  <div class="stack" role="group" aria-label="Positions" form-part={edit @positions}>
    <PositionFields
      best={edit @best}
      others={edit @others}
      on.tick={if value == @start[0] { @is_old_best_clicked = true }}
    />
    if saved != @start and saved != @in_form {
      <p class="alert warning" role="status">"Someone else has saved: {describe(saved)}."</p>
    }
  </div>
}

fn describe(positions: Positions) -> Text {
  labels = positions.map(it => it.label.lower_ascii())
  ([Text("{labels[0]} (best)")] + labels[1..]).join(", ")
}
