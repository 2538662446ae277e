# Reviews

## 2027-01-08, at 945e4fd
Two bugs, both in What if with several kept players. Neither changes saved data. Each case starts afresh from the tests' sample club.

### Bugs
**1. What if and Fill the gaps move a kept player when the plan would be as full without.**
- Input: add left shortstop to Aleksi's positions. Keep Aleksi at catcher and Eetu at first base. Enter Pekka Aho (first base) as a prospect. In What if, tick Veeti, Elias and Pekka, in that order.
- Right answer: 8 of 9, with Aleksi still kept at catcher. Elias takes left shortstop, Pekka takes first base, and only Eetu moves. NOTES.md says that What if and Fill the gaps only move a kept player "when the plan would otherwise be less full". Ticking Elias first gives just that plan.
- What it did: 8 of 9, with Veeti at catcher and "Aleksi Koskela moves from catcher to first base, which ends their keeping", as well as Eetu's move. Pekka is "Only a reserve".
- Fill the gaps does it too. Clear the ticks, record Joonas's refusal, and press it. It picks Samu, Elias and Veeti, for 9 of 9, and ends both keepings. Samu, Elias and Pekka also make 9 of 9, and leave Aleksi kept. So the manager is advised to break a promise for nothing.

**2. What if takes away a player's keeping without saying so.** This one is small.
- Input: add left field to Lauri's positions, and first base to Samu's. Keep Lauri, Eetu and Onni where they are. In What if, tick Samu and then Niko.
- Right answer: the plan leaves Onni in right field, so it should draw him as kept. If it means that his keeping would end, it should say so, as NOTES.md says that What if does.
- What it did: Onni is in right field with no pin and no "(kept)", and Position changes names only Eetu and Lauri. Signing Samu and then Niko does end Onni's keeping, though he finishes in right field.

### For the owner to decide
1. **Should a change of positions ask before it ends a keeping?** Keep Juha at pitcher, add third base to his positions, and save. Juha goes to third base, Topi pitches, and nobody is kept, with no question or message. Editing someone else does it too: keep Onni, and add right field to Topi's positions. Onni goes to left field, and the newest entry in his history is still "Manager kept them at right field". NOTES.md names this gap. It's the one way I found to break a promise unawares.
2. **Should a kept player move just to fill one more position?** This is NOTES.md's open question. The ticket has the app choose "among the lineups that leave the kept players alone". With Onni kept, Samu is still needed, and signing him moves Onni. Samu's screen and the question before signing say so, but the form for an offer, which comes first, says only "from 6 to 7 of 9".
3. **Should a signing be refused if its moves have changed?** Add catcher to Samu's positions, and open Record signing while his screen shows him taking right field. A second manager keeps Onni. Confirm is accepted, and Samu takes catcher and moves Aleksi and Eetu. The screen behind the question follows the change, but the question doesn't list those moves. A release or a placing is refused when its moves change.
4. **Should Stop keeping hold back a press just after another manager has kept the player?** Manager has the focus on Keep here. Mia keeps Juha, and the same button becomes Stop keeping. Manager's Enter, a moment later, ends the keeping that both wanted.
5. **Should names that look the same be refused?** README.md names lookalike letters, and "Eetu Mäki" was entered twice by using a Cyrillic "і". Plain letters do it too: a scout who renames themselves to U+202E, "reganaM", U+202C is shown as "Manager" in the history. With the first of those marks alone, the rest of the line is drawn backward.

### What I tried
- 36,000 random steps on the built server, with kills between runs of them, against a separate model that tries every lineup. Signings, releases, changes of positions, placings, Use best positions and keepings all agreed. Of 8,854 plans, 784 moved a kept player. Two of those showed bug 1, and one bug 2.
- Ten calls from a visitor, another player's scout and a coach, which were all refused. A repeat of Keep here's request after Stop keeping changed nothing.
- 200 races of two keepings and a placing, and 40 of two managers demoting each other. Each had one winner, and the history added up.
- A kill during writes, which lost nothing that had been answered. A log cut in half opens with what's left, and the server logs that. Data from the build before keeping opened unchanged.
- 2,000 players, with 300 signed and the whole field kept. The slowest query that I timed, What if with everyone ticked, took 63 ms.
- Odd names, a signing's question left open while another manager keeps a player, unsent words on a shared browser, and a kept player's screen at 390 pixels.

## 2027-01-08, at ab808ef
This one looked at the forms in a real browser, and at accounts, mail and the data folder. It found three bugs. The first two save the wrong positions, though the form shows them before Save. Each case starts afresh from the tests' sample club. The code hasn't changed since the review above, so its bugs and questions stand.

### Bugs
**1. When two people edit a player at once, Keep mine drops a position that neither of them removed.**
- Input: Manager and Mia, a second manager, both open Edit for Aleksi (catcher, first base). Manager ticks Pitcher. Mia makes first base his best, which leaves Catcher ticked, and saves. Manager presses Save, is told "This changed while you were editing", and presses Keep mine and then Save.
- Right answer: Aleksi can still play catcher, and nobody moves. He could play it in Manager's version and in Mia's. NOTES.md also says that making another of his positions his best keeps the old one.
- What it did: it saved first base and pitcher. Aleksi went to first base and Eetu to third base, and catcher was left empty. The form had unticked Catcher by itself, and marked Left field in red, which nobody had touched. It never showed what Mia had ticked.

**2. Choosing a new best position with the arrow keys can keep the old one.**
- Input: open Edit for Aleksi (catcher, first base). Put the focus on Best position without opening its list, press Down twice to reach second base, and save.
- Right answer: second base and first base, since NOTES.md says "Choosing a new position replaces it". Making the same choice from the open list gives that, and moves Aleksi off catcher.
- What it did: it ticked Catcher on the way, and saved second base, catcher and first base. So Field still has Aleksi at catcher, and shows other moves for Veeti.

**3. On a slow connection, Fill the gaps adds a signing that fills nothing.** This one is small, and saves nothing.
- Input: delay replies by a second. In What if, tick Joonas, and press Fill the gaps half a second later.
- Right answer: Joonas, Samu and Elias, for 9 of 9, as it gives with no delay.
- What it did: it ticked Veeti as well, and then marked him "Only a reserve".

### For the owner to decide
1. **Should ticking a position, and then making it the best, keep the old best?** Edit Lauri (second base), tick Catcher, choose catcher as his best, and save. Second base is unticked for you, so he can now only catch, and he leaves second base. NOTES.md allows that, since catcher wasn't saved yet. With a Save between the two steps, he would keep both.
2. **Should deleting a conversation take back what it set?** Veeti is Keen, with a follow-up on January 10. Sari logs a conversation on him by mistake, with Cooling off and June 1, and deletes it. He's still Cooling off, and isn't due until June. The only way back is to log another conversation.
3. **Should the manager be able to correct accepted terms?** Offer Joonas €45,000 in place of €4,500, and record his signing. A new offer is refused, so the total stays wrong unless he's released and signed again, which can move other players.
4. **Should People say when an invitation can't be used?** If the mail relay refuses the address, the invitation is still accepted, and only the server's log says that no mail went. Disabling and then enabling an invited person ends their link, and sends no new one. Both stay listed as "Invited", like any other.
5. **Should an account's name have to be visible?** Sari renamed herself to U+3164, a blank character. The history then read " entered them", with no name. A player is refused that name.

### What I tried
Nothing here showed anything beyond what's above.
- In Chromium, on the built server: double clicks, Back from an open question, unsent words while moving between players, and a kill just before Log conversation. Two managers revising one offer, and a scout being disabled while they're chosen in Change scout.
- Twelve ways of writing pay, in an English and a Finnish browser. None was misread, though "12 000", as a Finn would write it, is refused. Dates up to the year 275760, from another time zone. Markup and control characters in a name, a club, a report, a conversation and an offer. Searches, and mangled addresses.
- A manager demoted with Offers and People open, a session that ends under an open offer, someone else signing in there, and Back after signing out. No terms were left on the screen.
- Odd email addresses, inviting again, a repeat of a withdrawn invitation's request, old links after a change of password, and ADMIN_EMAIL set to a scout, an invited person and a disabled manager. A mail that the relay put off arrived five minutes later, even across a kill.
- A store that can't grow, and a data folder swapped while in use. Both refused the write, and lost nothing that had been answered. A changed byte in the log, and a second server on the same folder, each kept the server from starting. A folder reached through a link worked.
- Data from the first release (0d544d8) opened unchanged, with a page left open and an invitation still out.
- 1,000 prospects with the longest reports, and one with 500 of the longest conversations. The slowest screen took under 3 seconds.
- I didn't try backups or deploying.
