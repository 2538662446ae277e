# The Signing We Still Need

This is a recruiting list for a club that plays pesäpallo, Finland's form of baseball. The club has nine fielding positions to cover next season. The app matches its signed players to them, marks the prospects who would fill one more, and shows who would have to move to make room.

Scouts enter players and log their talks. The manager records offers and signings, chooses the lineup, and can keep a player at a position so that the app makes room around them. Coaches follow along. [NOTES.md](NOTES.md) has the rules, and says who may do what.

## Try it
You need Stet, and Node 22.15 or later. Start the app from this folder:

    ADMIN_EMAIL=you@example.com ADMIN_PASSWORD=a-long-password stet run --watch

1. Open http://127.0.0.1:8081, and sign in with that address and password. You're the manager.
2. On **Field**, press **Add a player**, fill in the first row below, and press **Add player**. On the screen that opens, press **Record signing** and **Confirm**. Do the same for the next two rows.

   | Name | Best position | Can also play |
   |-|-|-|
   | Juha Rantanen | Pitcher | |
   | Aleksi Koskela | Catcher | First base |
   | Eetu Mäkelä | First base | Third base |

3. Add Veeti Niemi, with Catcher as his best position, and don't sign him.
4. Go back to **Field**, which says "3 of 9 positions filled". The club already has a catcher, but Veeti is listed under "Would fill one more", with the moves that make room. **Show on field** draws them.

       Veeti Niemi takes catcher
       Aleksi Koskela moves from catcher to first base
       Eetu Mäkelä moves from first base to third base

From there, **What if** tries several signings together, **Players** lists everyone, **My talks** has a scout's follow-ups, and **Offers** adds up the manager's offers. Invite the scouts from **People**, in the account menu. `stet run` prints the mail that it would send.

## What's proved, and what's only tested
The four rules of [SPEC.md](SPEC.md) are proved:
- No player covers two positions at once.
- A prospect is marked as needed exactly when signing them would increase the positions filled.
- Only the manager makes an offer.
- Only a player's one scout logs a conversation with them, and only that scout and the manager can open it.

So are these:
- The field has only signed players, at positions that they can play, and is as full as they can make it. A plan in What if is too, counting the ticked prospects.
- A signing makes just the moves that Field gives for it at that moment, and sends nobody to the reserve. Placing a player and Use best positions make just the changes that were confirmed.
- A player who is saved as kept is at that position. They can still be moved, which ends the keeping, but an edit never ends one unless that was confirmed.
- Only the manager records a signing or a refusal, changes the lineup or who is kept, or opens an offer's terms.
- Conversations, offers and the history are never rewritten.
- No query's reply depends on an offer or a conversation that its user may not read. That leaves out the lists of people and of scouts, a scout's conversations with a player of their own, and timing.

Smaller rules are proved too, each by a `claim` in the code. The proofs are about what the server saves and replies. They take Stet's store and sign-in on trust, and don't rule out a panic, or a valid change being refused.

A few rules are checked each time that a change is saved, and aren't proved. Among them are that a player's scout can sign in, that no player takes a listed name, and that a choice of lineup leaves the field as full and moves no kept player but the one being placed.

Much is only tested. That includes all that the page shows, that valid changes are accepted, the invitations, and opening older data. It also includes that the moves are the fewest, that kept players are spared where they can be, how ties are settled, and whom Fill the gaps picks. Those four are compared with slow searches that try every possibility.

## Limits
- A name can mislead. An account's name can look blank, and any name can look like another, as with a Cyrillic "а" in "Sari", or reverse the text around it. People shows the manager each account's address and role.
- A signing is still accepted if only the moves of players who aren't kept have changed since it was shown. So it can make other moves than the manager saw.
- Deleting a conversation leaves the interest and the follow-up date that it set. Log another to change them.
- Accepted terms can't be corrected, short of releasing the player and signing them on a new offer.
- Disabling an invited person ends their link, even once they're enabled again. Invite them again to send a new one.
- A reload in Edit can change whether the old best position is ticked, so look at the ticks before you save.

## Working on it
The server is in src/, the page is in site/, and share/ has what both use. [AGENTS.md](AGENTS.md) says where to start. The tests of layout need Chromium.

    stet prove             # proves the claims
    stet test --scripts    # runs the tests, and tries the built server

The page uses the starter's look, and Stet's data_table, dialog, menus, toasts, tooltips, relative_time, avatar and icons. It leaves out these parts:
- It has no combobox, since nine positions, a squad and a few scouts are quicker to see whole than to search.
- It has no sortable, since the app works out both the lineup and the columns of My talks.
- It has no tabs, so that a player's offers and conversations can be read together.
- It has no drafts.Autosave, since an abandoned edit would come back the next time that Edit is opened.
- It has no shortcuts, since no action is repeated often enough to need a key.

## Putting it online
Stet's pages are experimental. After changing a saved type, run `stet accept`. Going back to a release from before players could be kept takes a backup.

For a hosting service, run `stet release --verify --target x86_64-linux-gnu` and then `stet deploy docker`, which adds a Dockerfile and out/backup. Ship everything in out/, and give it these settings. `stet doc DEPLOY BACKUPS` has the rest.
- HOST=0.0.0.0 serves other machines, and PORT is 8080 by default. HOSTS lists the names that people call it by, separated by commas, such as notes.example.com or a router's nas.lan or nas.fritz.box. The server refuses any other, apart from an address or a local name such as localhost.
- STET_BEHIND_PROXY=https says that a proxy in front of it handles TLS. With no proxy, as on a local network, set it to `none`. Passwords and cookies then travel unencrypted.
- DATA is the folder that it saves in, which has to be on a disk that lasts. After the first start, set DATA_THERE=1, so that it won't start empty if that disk is missing. Back it up with `out/backup --from FOLDER --to NEW_FOLDER`, and never with cp.
- ADMIN_EMAIL and ADMIN_PASSWORD add the first manager. Use an address that's yours, since its mail can reset the password. If no manager can sign in, a new address adds another. Managers can demote or disable each other.
- SMTP is the mail relay's HOST:PORT, and SMTP_LOGIN is user:password@HOST if it needs a login. MAIL_FROM is the sender's address, and SITE_URL is where a mail's links lead.
