import server/scenarios { kill, start }
import ./account { manager }
import ./club { decide, on_field, sample_club, set_positions }
import ./earlier_release { play_with_signed }
import ./main { play }

with scenarios

const signed_with_veeti: List<(Text, List<Position>)> = [
  ("Juha", [:pitcher]),
  ("Aleksi", [:catcher, :first_base]),
  ("Eetu", [:first_base, :third_base]),
  ("Lauri", [:second_base]),
  ("Miika", [:right_shortstop, :second_base]),
  ("Onni", [:right_field, :left_field]),
  ("Topi", [:pitcher]),
  ("Veeti", [:catcher]),
]

test "data with no saved lineup opens as it was shown, and a release starts from that" {
  play_with_signed(signed_with_veeti, () => {
    boss = manager()
    expect on_field(boss) == "L Juha, S Veeti, 1V Aleksi, 2V Lauri, 3V Eetu, 2P Miika, 2K Onni"
    decide(boss, "Veeti", :release)
    kill()
    start([])
    expect on_field(boss) == "L Juha, 1V Aleksi, 2V Lauri, 3V Eetu, 2P Miika, 2K Onni"
  })
}

test "a signed player's new positions move only those who have to" {
  play(() => {
    sample = sample_club()
    boss = sample.boss
    set_positions(boss, sample.id_of("Hämäläinen"), [:left_field, :right_field])
    expect on_field(boss) == "L Juha, S Aleksi, 1V Eetu, 2V Lauri, 2P Miika, 2K Onni"
    set_positions(boss, sample.id_of("Rantanen"), [:catcher])
    expect on_field(boss) == "L Topi, S Juha, 1V Aleksi, 2V Lauri, 3V Eetu, 2P Miika, 2K Onni"
    set_positions(boss, sample.id_of("Rantanen"), [:pitcher])
    expect on_field(boss) == "L Topi, 1V Aleksi, 2V Lauri, 3V Eetu, 2P Miika, 2K Onni"
  })
}
