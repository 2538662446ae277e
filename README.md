# The Signing We Still Need

A pesäpallo club's recruiting list. It matches the signed players to the nine fielding positions, marks the prospects who would fill one more, and draws the position changes that would make room for them.

- **Field** shows next season's lineup, and who is needed.
- **What if** tries several signings together, and suggests a set that fills the gaps.
- **Players** lists everyone. A player's own screen has their conversations, offers and history.
- **My talks** has a scout's follow-ups, and the prospects who have no scout.
- **Offers** adds up the manager's offers, and warns when they'd sign more players than they'd fill positions.

[NOTES.md](NOTES.md) has the rules, and what coaches, scouts and the manager may do.

## Starting it
It's written in Stet. The tests and `stet run --watch` need Node 22.15 or later.

    ADMIN_EMAIL=you@example.com ADMIN_PASSWORD=a-long-password stet run --watch

Open http://127.0.0.1:8081 and sign in with those details, as the manager. Invite the scouts from People, in the account menu. `stet run` prints the mail that it would send. Then add the current players, and record each one's signing.

    stet prove             # proves the claims
    stet test --scripts    # runs the tests, and tries the built server

To read the code, start with src/matching.stet for the lineup, src/state.stet for the saved data and its rules, and src/access.stet for who may do what. The page is in site/, and share/ has what both sides use.

## What's proved
These are about calls that return, and take Stet's store and sign-in on trust.

For any squad (src/matching.stet, src/openings.stet and src/squad.stet):
- No player covers two positions, or one that they can't play.
- No other lineup of the same players fills more positions.
- A prospect is marked as needed exactly when some lineup with them fills more.
- Adding a player to a lineup never puts anyone on the bench.

For every mutation (`State.rules`):
- Only the manager makes an offer, records a signing or a refusal, or deletes a player.
- A scout changes only their own players, or takes on one who has no scout.
- Only a player's one scout adds to their conversations, or changes how talks are going.
- Offers and history are never rewritten, and are only removed with their player.

For reading (src/access.stet and src/main.stet):
- Only two functions can open a private row. The one for conversations answers just the player's scout and the manager, and the one for offers just the manager.

## What's only tested
- That the queries give the matching the signed players in the order of signing, and put the right names on its answer.
- That the moves shown lead to the proved lineup, and are as few as can be. They're compared with a slow search, on generated squads.
- The suggestions in What if, the totals, the dates, and all that the page shows.
- That those two functions fetch the right player's rows, and that no other reply gives away a conversation or an offer's terms.
- Screens that are out of date, people acting at once, lost replies, restarts and a list of 900 players.
- That a scout's players are freed when they stop scouting.

Three more rules are tested, and checked on every write: no name is listed twice, a player is only given to someone who is scouting, and a deleted player's rows all go with them.

## Stet's parts
The page uses the starter's look, data_table, dialog, menus, toasts, tooltips, relative_time, avatar and icons. It leaves out these:
- combobox and its MultiSelect, since nine positions and a few scouts are quicker to see whole than to search.
- sortable, since the lineup and the columns of My talks are worked out, and not arranged by hand.
- tabs, so that a player's offers and conversations can be read together.
- shortcuts, since no action is repeated often enough to need a key.

## Putting it online
Stet's pages are experimental. After changing a saved type, run `stet accept`.

For a hosting service, run `stet release --verify --target x86_64-linux-gnu` and then `stet deploy docker`, which adds a Dockerfile and out/backup. Ship everything in out/, and give it these settings. `stet doc DEPLOY BACKUPS` has the rest.
- HOST=0.0.0.0 serves other machines, and PORT is 8080 by default. HOSTS lists the names that people call it by, separated by commas, such as notes.example.com or a router's nas.lan or nas.fritz.box. The server refuses any other, apart from an address or a local name such as localhost.
- STET_BEHIND_PROXY=https says that a proxy in front of it handles TLS. With no proxy, as on a local network, set it to `none`. Passwords and cookies then travel unencrypted.
- DATA is the folder that it saves in, which has to be on a disk that lasts. After the first start, set DATA_THERE=1, so that it won't start empty if that disk is missing. Back it up with `out/backup --from FOLDER --to NEW_FOLDER`, and never with cp.
- ADMIN_EMAIL and ADMIN_PASSWORD add the first manager. Use an address that's yours, since its mail can reset the password. If no manager can sign in, a new address adds another. Managers can demote or disable each other.
- SMTP is the mail relay's HOST:PORT, and SMTP_LOGIN is user:password@HOST if it needs a login. MAIL_FROM is the sender's address, and SITE_URL is where a mail's links lead.
