import server/scenarios
import ./account { manager }
import ./club { decide, enter, file_of, on_field, sign }
import ./main { play, restart }

with scenarios

test "the moves that are shown are the ones that a signing makes, and a restart keeps them" {
  play(() => {
    boss = manager()

    // He's entered first, so the order of entry differs from the order of signing.
    niemi = enter(boss, "Niemi", [:catcher])
    _ = sign(boss, "Aho", [:catcher, :first_base])
    _ = sign(boss, "Berg", [:first_base, :left_field])
    :needed(room) = file_of(boss, niemi).card.fit else panic("Niemi isn't needed")
    expect (room.takes, room.fills) == (:catcher, :left_field)
    expect room.moves.map(it => (it.player.name, it.from, it.to))
      == [("Aho", :catcher, :first_base), ("Berg", :first_base, :left_field)]

    decide(boss, niemi, :sign)
    restart()
    expect on_field(boss) == "S Niemi, 1V Aho, 3K Berg"
  })
}

test "a signing who isn't needed is a reserve, and steps in when a player is released" {
  play(() => {
    boss = manager()
    berg = enter(boss, "Berg", [:pitcher])
    aho = sign(boss, "Aho", [:pitcher])
    expect file_of(boss, berg).card.fit is :not_needed
    decide(boss, berg, :sign)
    expect file_of(boss, berg).card.fit is :reserve and on_field(boss) == "L Aho"
    decide(boss, aho, :release)
    expect on_field(boss) == "L Berg"
  })
}
