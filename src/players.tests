import unicode
import server/scenarios { anonymous }
import ./account { manager }
import ./main { play, restart }
import ./people { invited }
import ./club

with scenarios

const aho = Profile { name: "Aho", best_position: :pitcher }

test "a scout enters a player, and neither a coach nor a stranger can" {
  play(() => {
    (sari, kai) = (invited("sari").0, invited("kai", :coach).0)
    expect kai.send(Server.players.add(aho)) fails e
      and e.message == "Only scouts and the manager enter players."
    expect anonymous().send(Server.players.add(aho)) fails e and e.kind is :signed_out
    expect anonymous().send(Server.players.list()) fails e and e.kind is :signed_out

    untidy = Profile {
      ..aho,
      name: " Aho ",
      other_positions: [:left_field, :pitcher, :catcher, :catcher],
    }

    _ = sari.send(Server.players.add(untidy))
    expect kai.send(Server.players.list()).map(it => it.profile)
      == [Profile { ..aho, other_positions: [:catcher, :left_field] }]
  })
}

test "nobody is entered twice, however their name is typed" {
  play(() => {
    boss = manager()
    _ = boss.send(Server.players.add(Profile { ..aho, name: "Eetu Mäki" }))
    for name in ["Eetu Mäki", " eetu  MÄKI"] {
      expect boss.send(Server.players.add(Profile { ..aho, name })) fails e
        and e.message.starts_with("Eetu Mäki is already on the list.")
    }

    other = boss.send(Server.players.add(aho))
    renaming = club.edit_of(aho, Profile { ..aho, name: "Eetu Mäki" })
    expect boss.send(Server.players.update(other, renaming)) fails e
      and e.message.starts_with("Eetu Mäki is already on the list.")
  })
}

test "a player's own name doesn't keep its spelling from being mended" {
  play(() => {
    (boss, typed) = (manager(), Profile { ..aho, name: "a ho" })
    id = boss.send(Server.players.add(typed))
    expect boss.send(Server.players.update(id, club.edit_of(typed, aho))).profile() == aho
  })
}

test "a second scout can't get a prospect by pasting their name with a no-break space" {
  play(() => {
    (sari, timo) = (invited("sari").0, invited("timo").0)
    _ = sari.send(Server.players.add(Profile { ..aho, name: "Eetu Mäki" }))
    expect timo.send(Server.players.add(Profile { ..aho, name: "Eetu\u{a0}Mäki" })) fails e
      and e.message.starts_with("Eetu Mäki is already on the list.")
  })
}

// The ranges of Unicode's spaces, controls, and characters that aren't drawn.
const blank_ranges = [
  (0x0, 0x20), (0x7f, 0xa0), (0xad, 0xad), (0x34f, 0x34f), (0x115f, 0x1160), (0x2000, 0x200f),
  (0x2028, 0x202f), (0x205f, 0x206f), (0x3000, 0x3000), (0x3164, 0x3164), (0xfe00, 0xfe0f),
  (0xfeff, 0xfeff),
]

data Blank { range: u8, offset: u8 }

fn Blank.text(self) -> Text {
  (first, last) = blank_ranges[Int(@range) % blank_ranges.size]
  "{Char(first + Int(@offset) % (last - first + 1))}"
}

type Insertions = List<(u8, Blank)> where it.size <= 20

test "a name that reads like a listed one is refused, and one that doesn't is accepted" (
  insertions: Insertions,
  hyphen: u8,
  is_upper: Bool,
  is_decomposed: Bool,
) {
  var typed: Text = "Juha{["-", "\u{2010}", "\u{2011}", "\u{2013}"][hyphen % 4]}Matti Mäki"
  if is_upper { typed = unicode.upper(typed) }
  if is_decomposed { typed = unicode.nfd(typed) }
  var letters = List<Text>()
  for letter in typed.chars { letters.push("{letter}") }
  for (at, blank) in insertions { letters.insert(Int(at) % (letters.size + 1), blank.text()) }
  twin = Profile { ..aho, name: letters.join("") }

  play(() => {
    boss = manager()
    _ = boss.send(Server.players.add(Profile { ..aho, name: "Juha-Matti Mäki" }))
    other = boss.send(Server.players.add(aho))
    expect boss.send(Server.players.add(twin)) fails e
      and e.message.starts_with("Juha-Matti Mäki is already on the list.")
    expect boss.send(Server.players.update(other, club.edit_of(aho, twin))) fails e
      and e.message.starts_with("Juha-Matti Mäki is already on the list.")

    _ = boss.send(Server.players.add(Profile { ..aho, name: "{twin.name}nen" }))
    _ = boss.send(Server.players.add(Profile { ..aho, name: "Juha-Matti Maki" }))
  })
}

test "a name with nothing to see is refused" (blank: Blank) {
  play(() => {
    unseen = Profile { ..aho, name: "\u{200b}{blank.text()}" }
    expect manager().send(Server.players.add(unseen)) fails e and e.message == "Enter a name."
  })
}

test "a player is entered once, even if the call is sent again after the server is killed" {
  play(() => {
    same_call = manager().with_header("idempotency-key", "k1")
    id = same_call.send(Server.players.add(aho))
    restart()
    expect same_call.send(Server.players.add(aho)) == id
    expect manager().send(Server.players.list()).size == 1
  })
}
