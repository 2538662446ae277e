// A pesäpallo field with its nine positions, and arrows for the moves that make room for a
// prospect.
import icons { Icon }
import ../../share/positions { Position }
import ../../src/places { Change, Named, Reshuffle, Spot }

// A prospect, and how room would be made for them.
pub data Arrival { prospect: Named, reshuffle: Reshuffle }

const width = 460.0
const height = 580.0

// Unlike in baseball, first base is on the left, second on the right and third on the left again.
table center(position: Position) -> (F64, F64) {
  :pitcher         => (230.0, 500.0)
  :catcher         => (292.0, 392.0)
  :first_base      => (146.0, 384.0)
  :second_base     => (394.0, 284.0)
  :third_base      => (66.0, 284.0)
  :right_shortstop => (292.0, 214.0)
  :left_shortstop  => (168.0, 214.0)
  :right_field     => (334.0, 80.0)
  :left_field      => (126.0, 80.0)
}

// Today's field, or the one that signing this prospect would make.
pub view FieldWith(spots: [Spot], arrival: Arrival?) {
  if arrival is some(shown) {
    <FieldDrawing
      spots={spots.map(spot => shown.applied_to(spot))}
      changes={shown.reshuffle.moves}
      newcomers={[shown.prospect.id]}
    />
  } else {
    <FieldDrawing spots={spots} changes={[]} newcomers={[]}/>
  }
}

fn Arrival.applied_to(self, spot: Spot) -> Spot {
  if @reshuffle.takes == spot.position { return Spot { ..spot, player: @prospect, is_kept: false } }
  move = @reshuffle.moves.first_where(it => it.to == spot.position) else return spot
  Spot { ..spot, player: move.player, is_kept: false }
}

// `spots` is the field after `changes`. Any players in `newcomers` are drawn as new to it.
pub view FieldDrawing(
  spots: [Spot],
  changes: [Change],
  newcomers: [Text],
  newcomers_are: Str = "New signing",
) {
  <div class="field">
    <svg viewBox="0 0 460 580" aria-hidden="true">
      <Ground/>
      for change in changes key change.player.id {
        if change.from is some(from) and change.to is some(to) { <Arrow from={from} to={to}/> }
      }
    </svg>
    <ul aria-label="Positions">
      for spot in spots {
        <Marker
          position={spot.position}
          player={spot.player}
          look={look_of(spot, changes, newcomers)}
          is_kept={spot.is_kept}
        />
      }
    </ul>
  </div>
  <Legend
    shows_changes={has_changes(changes, newcomers)}
    newcomers_are={newcomers_are}
    shows_kept={spots.any(spot => spot.is_kept)}
  />
}

fn has_changes(changes: [Change], newcomers: [Text]) -> Bool { changes.size + newcomers.size > 0 }

type Look = held | movable | vacant | moved | new

fn look_of(spot: Spot, changes: [Change], newcomers: [Text]) -> Look {
  player = spot.player else return :vacant
  if newcomers.has(player.id) { return :new }
  if changes.any(change => change.to == spot.position) { return :moved }
  if spot.is_wanted and not has_changes(changes, newcomers) { :movable } else { :held }
}

view Marker(position: Position, player: Named?, look: Look, is_kept: Bool) {
  (x, y) = center(position)

  <li class="spot {look.name}" style.left="{x / width * 100.0}%" style.top="{y / height * 100.0}%">
    <span
      class="disc"
      role="img"
      tabindex="0"
      aria-label={position.label}
      data-tip="{position.label} ({position.finnish})"
    >
      {position.code}
    </span>
    " "
    if player is some(named) {
      <a class="tag" href="/players/{named.id}">{named.name}</a>
      if is_kept { <Pin/><span class="sr-only">"(kept)"</span> }
    } else {
      <span class="tag">"Empty"</span>
    }
  </li>
}

view Pin() { <span class="pin"><Icon name={icons.pin}/></span> }

// The arrow is drawn pointing right and then turned. Its head is halfway, where no name covers it.
view Arrow(from: Position, to: Position) {
  ((x, y), (to_x, to_y)) = (center(from), center(to))
  length = (to_x - x).hypot(to_y - y)
  degrees = (to_y - y).atan2(to_x - x).to_degrees()

  <g class="arrow" transform="translate({x} {y}) rotate({degrees.round()})">
    <path d="M 0 0 H {length}"/>
    <polygon points="10,0 -9,-10 -9,10" transform="translate({length / 2.0} 0)"/>
  </g>
}

view Ground() {
  <path class="sand" d="M 230 520 L 28 300 V 22 H 432 V 300 Z"/>
  <path class="sand" d="M 172 506 H 288 A 58 58 0 0 1 172 506 Z"/>
  <g class="chalk">
    <path d="M 122 402 L 432 300 H 28"/>
    <path d="M 102 380 A 30 30 0 0 1 142 424"/>
    <path d="M 432 268 A 32 32 0 0 0 410 324"/>
    <path d="M 28 268 A 32 32 0 0 1 50 324"/>
    <path class="home-run" d="M 28 300 V 410 L 172 506"/>
  </g>
}

view Legend(shows_changes: Bool, newcomers_are: Str, shows_kept: Bool) {
  <ul class="legend">
    if shows_changes {
      <li class="new"><span class="disc"></span>{newcomers_are}</li>
      <li class="moved"><span class="disc"></span>"Changes position"</li>
    } else {
      <li class="held"><span class="disc"></span>"Covered"</li>
      <li class="movable"><span class="disc"></span>"Could move to make room"</li>
    }
    <li class="vacant"><span class="disc"></span>"Empty"</li>
    if shows_kept { <li><Pin/>"Kept here"</li> }
  </ul>
}
