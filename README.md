# The Signing We Still Need

A pesäpallo club's recruiting list. It matches the signed players to the nine fielding positions, marks the prospects who would fill one more, and draws the position changes that would make room for them.

- **Field** shows next season's lineup, and who is needed. The manager can place a player, or put as many as possible at their best positions.
- **What if** tries several signings together, and suggests a set that fills the gaps.
- **Players** lists everyone. A player's own screen has their conversations, offers and history. There the manager can keep them at their position, so that the app makes room around them. If there's no other way to fill a position, a kept player still moves. An edit that would move one asks first.
- **My talks** has a scout's follow-ups, and the prospects who have no scout.
- **Offers** adds up the manager's offers, and warns when they'd sign more players than they'd fill positions.

[NOTES.md](NOTES.md) has the rules, and what coaches, scouts and the manager may do.

No account can take another's name, but lookalike letters and misleading titles aren't caught. "Sari" with a Cyrillic "а" is accepted, and so is a scout who calls themselves "Head manager". People shows the manager each account's address and role.

## Starting it
It's written in Stet. The tests and `stet run --watch` need Node 22.15 or later, and the tests of layout need Chromium.

    ADMIN_EMAIL=you@example.com ADMIN_PASSWORD=a-long-password stet run --watch

Open http://127.0.0.1:8081 and sign in with those details, as the manager. Invite the scouts from People, in the account menu. `stet run` prints the mail that it would send. Then add the current players, and record each one's signing.

    stet prove             # proves the claims
    stet test --scripts    # runs the tests, and tries the built server

To read the code, start with src/matching.stet for who is needed, src/lineup.stet and src/arranging.stet for choosing the lineup, src/keeping.stet for keeping a player, src/state.stet for the saved data and its rules, and src/access.stet for who may do what. The page is in site/, and share/ has what both sides use.

## What's proved
The proofs cover the server's replies and what it saves, and one of the page's calls, but not what the page draws. They don't rule out a panic, or a valid change being refused. They take Stet's store and sign-in on trust.

### The field
For any saved list (src/field.stet and src/cards.stet, in the terms of src/fielding.stet):
- Only signed players are on the field, under their own names. None covers two positions, or one that they can't play.
- No other lineup of the signed players fills more positions, and the count of those filled is right.
- Field shows the saved lineup, whenever that's playable and as full as it can be.
- Field marks a player as kept exactly when they're saved as kept at that position.
- A prospect is marked as needed exactly when signing them would fill more. That covers the replies for Field, Players, My talks and a player's own screen.
- Field's reply leaves out nobody who is signed or in talks, and the reply for Players has everyone.
- What if's lineup is valid and as full as it can be, for the signed players and the picked prospects. It marks a player as kept exactly when they're kept today and finish at that position (src/plan.stet).

For any signing (src/signing.stet):
- It makes just the position changes that Field gives for that prospect at that moment, and none if they aren't needed. If the lineup or who is kept has changed since the manager looked, those may not be the ones that they saw.
- It sends nobody from the field to the reserve.

For placing a player, and Use best positions (src/lineup.stet):
- It's only accepted from the manager.
- The question gives today's field with just the changes that it lists. Confirming makes those changes, and moves nobody else.
- It edits no player, so the same prospects are needed.
- The field stays as full, and every kept player stays in place and stays kept, other than one whom the manager is placing. Both are checked on every call. Finding such a lineup is only tested.

For Keep here and Stop keeping (src/keeping.stet):
- They're only accepted from the manager, and only while the player is at the position where the manager saw them.
- They move nobody and edit no player.
- That player is then kept, or isn't, as was asked. Nobody else on the field starts or stops being kept.

For editing a player (src/players.stet and src/lineup.stet):
- A save ends nobody's keeping, unless it came with a confirmed change that names them and says so.
- If a signed player's edit is saved with confirmed changes, it makes those and moves nobody else.
- The page only sends confirmed changes after a question has been answered with yes (site/src/app.stet). That the question lists those changes is only tested.

### Changes
For every mutation (`State.rules` and `State.invariants`, in src/state.stet):
- Only the manager makes an offer, changes which one is out, records a signing or a refusal, or edits a signed player's details.
- Only the manager renames a player who has an offer out, or has refused or been dropped.
- Only the manager deletes a player, and only one who has refused or been dropped. Their conversations, offers and history all go too.
- A scout changes only their own players, or takes on a prospect who has no scout.
- Only a player's one scout logs or deletes a conversation with them, or changes how talks are going.
- A conversation is saved under the account that logged it. While its player is listed, no other account removes it.
- No account is given a name that another has. Which names count as the same is only tested.
- An invitation's sender is only ever saved as the account that acted.
- Conversations, offers and history are never rewritten. Offers and history are only removed with their player.
- Each entry in the history is saved under the account that acted. The name that's shown is whatever that account is called today.
- A player keeps their place in the order of signing while they stay signed.
- Only the manager changes the saved lineup, or who is kept.
- The saved lineup only changes with a signing, a release, a change to a signed player's positions, or a choice that's entered in the history. Saving the lineup that's already shown doesn't count as a change.
- A player who is saved as kept is at the position where they were kept. **That doesn't mean that they can't be moved.** A signing, a release or a change of positions can move them, which ends the keeping. That those make room around them when they can is only tested.
- Starting or ending a keeping adds an entry to that player's history, unless it ends because they've left the position.

Making a scout a coach, or disabling them, leaves them with no players (src/people.stet).

### Access and secrets
- The check on an action about a listed player allows exactly what the table in NOTES.md does (src/access.stet). That each export asks it about the right action is only tested.
- A saved conversation is only opened for that player's scout or the manager, and a saved offer only for the manager. They get just those of the player whom they asked about (src/main.stet and src/access.stet).
- The checks on saving can ask who wrote a conversation, but can't read its words or an offer's terms. They could still compare one with a guess. That they don't is only tested.
- No query's reply or refusal depends on a saved offer, for anyone but the manager. None depends on a saved conversation, for anyone but the manager and that player's scout (src/privacy.stet).

That last proof covers the twelve queries in its type `Query`. It leaves out the lists of people and of scouts, a scout's list of conversations with a player of their own, what mutations reply, and timing. The whole club is meant to see that an offer or a conversation took place, how talks are going and the follow-up date.

## What's checked at run time
A change that would break one of these isn't saved. They're tested, and not proved:
- Every player's scout can sign in and scout. That's checked whether a player or an account changes.
- An unaccepted invitation's sender, if that's known, is a manager who isn't disabled. That's checked whether an invitation or an account changes.
- The latest signing comes last in the order of signing.
- The saved lineup is playable and as full as it can be. That's checked whether the lineup or the signed players change.
- No player is given a name that's already listed. NOTES.md says which names count as the same.
- Only the manager sets someone else's name.

## What's only tested
- That a valid change is accepted and saves what was asked for. src/model.tests compares the server with a plain model, on generated seasons that have restarts and a clock that goes back.
- That each invitation is saved with a sender, that one with no known sender ends when any manager is removed, and that a withdrawn link lets nobody in. src/invitations.tests has a model too.
- What the question before disabling or demoting someone says, which is compared with what then happens.
- That data from before senders were saved, or with two accounts of one name, still opens.
- That the moves are as few as can be, which is compared with a slow search on generated squads, and that a tie goes to the player's best position.
- That placing a player puts them there, and is refused only when it has to be. That placing, Use best positions, a release and a change of positions each give the lineup that NOTES.md says, ties included. src/arranging.tests and src/model.tests compare those with trying every lineup.
- That a signing, a release and a change of positions leave the kept players alone whenever a lineup that's as full does, and otherwise move as few as can be. That's compared with trying every chain of moves and every lineup.
- That a plan ends as few keepings as any that's as full, and that Fill the gaps adds the fewest who fill the most, by NOTES.md's order. Both are compared with trying every lineup and every choice of prospects.
- That Fill the gaps waits for the plan to catch up, on a slow or broken connection.
- That an edit only asks when it would end a keeping, and is accepted once that's confirmed.
- Which positions Edit has ticked after any choices and clicks, and what's saved when two people edit at once.
- That while nobody is kept, lineups and moves are as they were, ties included. The slow searches that they're compared with also passed before players could be kept.
- Which moves and changes are marked as ending a keeping, and that a player's own screen says whether they're kept.
- That a release makes the changes that were shown, and how many more could be at their best.
- That What if starts from the saved lineup.
- That data from before the lineup was saved opens with the one that it showed, and that other edits move nobody in it. That data from before players could be kept opens with nobody kept.
- That each change gets an entry in the history, and the right one.
- That a decision is refused just when what it rests on has changed.
- Which prospects are in My talks, and in which column.
- The names on the moves, and the positions that are marked as able to make room.
- What if's marks, moves and suggestions, the marks and totals in Offers, the before and after on a player's screen, and the dates.
- All that the page shows, including the field that it draws for a prospect, and that the longest names fit.
- That the replies which src/privacy.stet leaves out give away no conversation or offer's terms, and that only the manager sees email addresses.
- Screens that are out of date, people acting at once, lost replies, restarts and a list of 900 players.

## Stet's parts
The page uses the starter's look, data_table, dialog, menus, toasts, tooltips, relative_time, avatar and icons. It leaves out these:
- combobox and its MultiSelect, since nine positions, a squad and a few scouts are quicker to see whole than to search.
- sortable, since the lineup isn't a list to put in order, and the columns of My talks are worked out. The manager names one player's position, and the app moves the rest.
- tabs, so that a player's offers and conversations can be read together.
- drafts.Autosave, since an edit that was abandoned would come back the next time that Edit is opened.
- shortcuts, since no action is repeated often enough to need a key.

## Putting it online
Stet's pages are experimental. After changing a saved type, run `stet accept`. Going back to a release from before players could be kept takes a backup.

For a hosting service, run `stet release --verify --target x86_64-linux-gnu` and then `stet deploy docker`, which adds a Dockerfile and out/backup. Ship everything in out/, and give it these settings. `stet doc DEPLOY BACKUPS` has the rest.
- HOST=0.0.0.0 serves other machines, and PORT is 8080 by default. HOSTS lists the names that people call it by, separated by commas, such as notes.example.com or a router's nas.lan or nas.fritz.box. The server refuses any other, apart from an address or a local name such as localhost.
- STET_BEHIND_PROXY=https says that a proxy in front of it handles TLS. With no proxy, as on a local network, set it to `none`. Passwords and cookies then travel unencrypted.
- DATA is the folder that it saves in, which has to be on a disk that lasts. After the first start, set DATA_THERE=1, so that it won't start empty if that disk is missing. Back it up with `out/backup --from FOLDER --to NEW_FOLDER`, and never with cp.
- ADMIN_EMAIL and ADMIN_PASSWORD add the first manager. Use an address that's yours, since its mail can reset the password. If no manager can sign in, a new address adds another. Managers can demote or disable each other.
- SMTP is the mail relay's HOST:PORT, and SMTP_LOGIN is user:password@HOST if it needs a login. MAIL_FROM is the sender's address, and SITE_URL is where a mail's links lead.
