import calls { Seen }
import server/access_test { Customer }
import server/request_search
import server/scenarios { anonymous, TestClient }
import server/two_worlds
import ../share/standing { Decision }
import ./account { address_of, manager }
import ./club
import ./conversations
import ./decisions
import ./lineup
import ./main { play }
import ./people { invited }
import ./scouts

with scenarios

// The whole club works on one list, so this tests the roles. It finds each export by itself.
test "each role is refused whatever it hasn't been given" {
  set_time_limit(5m)
  access_test.run(play, set_up_users, [:shared("/*")])
}

test "no request breaks a rule or panics" (seed: request_search.Seed) {
  set_time_limit(10m)
  request_search.run(play, seed, set_up_users)
}

// These list what a role may use, so that a route that's added later has to refuse it too.
const for_coaches = """
  /_calls/account/* /_calls/reset/* /_calls/session /_calls/sign_out
  /_calls/players/list /_calls/players/get /_calls/scouts/list /_calls/field/* /_calls/plan/*
  /_calls/desk/mine /_calls/history/of_player
  """

const for_scouts = """
  /_calls/players/add /_calls/players/update /_calls/scouts/take_on /_calls/scouts/hand_over
  /_calls/conversations/*
  """

// This also sends one of each call that the tests can't make up for themselves.
fn set_up_users(name: Str) -> Customer {
  boss = manager()

  // The search finds this id by its place near the top of the list, so another takes that place.
  boss.send(Server.people.invite("unwanted", address_of("unwanted-{name}"), :scout))
  boss.send(Server.people.withdraw(people.id_of(boss, "unwanted-{name}")))
  boss.send(Server.people.invite("waiting-{name}", address_of("waiting-{name}"), :scout))

  (scout, coach) = (invited(name).0, invited("coach-{name}", :coach).0)
  (leaver, leaver_id) = invited("left-{name}", :manager)
  leaver.send(Server.people.invite("spare-{name}", address_of("spare-{name}"), :manager))
  boss.send(Server.people.set_disabled(leaver_id, true))
  player = club.enter(scout, "Player of {name}", [:pitcher])
  club.hand_over(scout, player, none)
  scout.send(Server.scouts.take_on(player))
  scout.send(club.talk(player, "A slip by {name}"))
  slip = scout.send(Server.conversations.list(player))[0].id
  scout.send(Server.conversations.delete(player, slip))
  scout.send(club.talk(player, "A talk with {name}"))

  // The search moves the clock, so it needs an offer that has no deadline to go out of date.
  boss.send(club.offer(boss, player, 800))
  boss.send(club.offer(boss, player, 900, answer_by: club.march(20)))
  career: List<Decision> = [:withdraw, :refuse, :reopen, :sign, :release, :reopen]
  for decision in career { club.decide(boss, player, decision) }

  // These two can take each other's place at any time.
  _ = club.sign(boss, "Starter of {name}", [:left_field])
  reserve = club.sign(boss, "Reserve of {name}", [:left_field])
  club.place(boss, reserve, :left_field)
  boss.send(club.keep(reserve, :left_field))
  shown = club.warning_for(boss, reserve, [:right_field])
  club.set_positions(boss, reserve, [:right_field], confirmed: shown)
  club.set_positions(boss, reserve, [:left_field])
  club.place(boss, reserve, :left_field)
  boss.send(club.keep(reserve, :left_field))
  boss.send(club.stop_keeping(reserve, :left_field))

  mistake = club.enter(scout, "Mistake of {name}", [:catcher])
  club.decide(boss, mistake, :drop)
  boss.send(Server.decisions.delete(Seen.of(club.file_of(boss, mistake).status)))
  Customer {
    people: [boss, copy scout, copy coach],
    refused: [
      (scout, "/_calls/* except {for_coaches} {for_scouts}"),
      (coach, "/_calls/* except {for_coaches}"),
      (
        leaver,
        "/_calls/* except /_calls/account/sign_in /_calls/reset/* /_calls/session /_calls/sign_out",
      ),
    ],
  }
}

// two_worlds can't make up these calls by itself.
fn try_to_choose(outsider: TestClient) {
  _ = outsider.post_call(Server.lineup.choose(:best_positions, Seen.of([])))
  _ = outsider.post_call(club.keep("someone", :pitcher))
  _ = outsider.post_call(club.stop_keeping("someone", :pitcher))
}

// This plays a scene twice, changing only a secret, and fails if any route then sends an outsider
// something different.
test "only the manager can tell what someone's email address is" {
  set_time_limit(5m)
  two_worlds.run(play, worlds => {
    (boss, (bo, _)) = (manager(), invited("bo"))
    try_to_choose(bo)
    _ = worlds.secretly_either(
      owner: boss,
      outsiders: [bo, anonymous()],
      () => boss.post_call(Server.people.invite("Ann", "ann@example.com", :scout)),
      () => boss.post_call(Server.people.invite("Ann", "amy@example.com", :scout)),
    )
  })
}

test "nobody else can tell what a player said to their scout" {
  set_time_limit(5m)
  two_worlds.run(play, worlds => {
    (sari, _) = invited("sari")
    aho = club.enter(sari, "Aho", [:pitcher])
    _ = worlds.secretly_either(
      owner: sari,
      outsiders: [invited("timo").0, invited("kai", :coach).0, anonymous()],
      () => sari.post_call(club.talk(aho, "His knee is sore")),
      () => sari.post_call(club.talk(aho, "He's moving north")),
    )
  })
}

test "nobody but the manager can tell what a player has been offered" {
  set_time_limit(5m)
  two_worlds.run(play, worlds => {
    (boss, (sari, _), (kai, _)) = (manager(), invited("sari"), invited("kai", :coach))
    try_to_choose(sari)
    try_to_choose(kai)
    aho = club.enter(sari, "Aho", [:pitcher])
    _ = worlds.secretly_either(
      owner: boss,
      outsiders: [sari, kai, anonymous()],
      () => boss.post_call(club.offer(boss, aho, 900)),
      () => boss.post_call(club.offer(boss, aho, 7_000, answer_by: club.march(9))),
    )
  })
}
