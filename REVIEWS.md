# Reviews

## 2027-01-08, at 945e4fd
Two bugs, both in What if with several kept players. Neither changes saved data. Each case starts afresh from the tests' sample club.

### Bugs
**1. What if and Fill the gaps move a kept player when the plan would be as full without.**
- Input: add left shortstop to Aleksi's positions. Keep Aleksi at catcher and Eetu at first base. Enter Pekka Aho (first base) as a prospect. In What if, tick Veeti, Elias and Pekka, in that order.
- Right answer: 8 of 9, with Aleksi still kept at catcher. Elias takes left shortstop, Pekka takes first base, and only Eetu moves. NOTES.md says that What if and Fill the gaps only move a kept player "when the plan would otherwise be less full". Ticking Elias first gives just that plan.
- What it did: 8 of 9, with Veeti at catcher and "Aleksi Koskela moves from catcher to first base, which ends their keeping", as well as Eetu's move. Pekka is "Only a reserve".
- Fill the gaps does it too. Clear the ticks, record Joonas's refusal, and press it. It picks Samu, Elias and Veeti, for 9 of 9, and ends both keepings. Samu, Elias and Pekka also make 9 of 9, and leave Aleksi kept. So the manager is advised to break a promise for nothing.

**2. What if takes away a player's keeping without saying so.** This one is small.
- Input: add left field to Lauri's positions, and first base to Samu's. Keep Lauri, Eetu and Onni where they are. In What if, tick Samu and then Niko.
- Right answer: the plan leaves Onni in right field, so it should draw him as kept. If it means that his keeping would end, it should say so, as NOTES.md says that What if does.
- What it did: Onni is in right field with no pin and no "(kept)", and Position changes names only Eetu and Lauri. Signing Samu and then Niko does end Onni's keeping, though he finishes in right field.

### For the owner to decide
1. **Should a change of positions ask before it ends a keeping?** Keep Juha at pitcher, add third base to his positions, and save. Juha goes to third base, Topi pitches, and nobody is kept, with no question or message. Editing someone else does it too: keep Onni, and add right field to Topi's positions. Onni goes to left field, and the newest entry in his history is still "Manager kept them at right field". NOTES.md names this gap. It's the one way I found to break a promise unawares.
2. **Should a kept player move just to fill one more position?** This is NOTES.md's open question. The ticket has the app choose "among the lineups that leave the kept players alone". With Onni kept, Samu is still needed, and signing him moves Onni. Samu's screen and the question before signing say so, but the form for an offer, which comes first, says only "from 6 to 7 of 9".
3. **Should a signing be refused if its moves have changed?** Add catcher to Samu's positions, and open Record signing while his screen shows him taking right field. A second manager keeps Onni. Confirm is accepted, and Samu takes catcher and moves Aleksi and Eetu. The screen behind the question follows the change, but the question doesn't list those moves. A release or a placing is refused when its moves change.
4. **Should Stop keeping hold back a press just after another manager has kept the player?** Manager has the focus on Keep here. Mia keeps Juha, and the same button becomes Stop keeping. Manager's Enter, a moment later, ends the keeping that both wanted.
5. **Should names that look the same be refused?** README.md names lookalike letters, and "Eetu Mäki" was entered twice by using a Cyrillic "і". Plain letters do it too: a scout who renames themselves to U+202E, "reganaM", U+202C is shown as "Manager" in the history. With the first of those marks alone, the rest of the line is drawn backward.

### What I tried
- 36,000 random steps on the built server, with kills between runs of them, against a separate model that tries every lineup. Signings, releases, changes of positions, placings, Use best positions and keepings all agreed. Of 8,854 plans, 784 moved a kept player. Two of those showed bug 1, and one bug 2.
- Ten calls from a visitor, another player's scout and a coach, which were all refused. A repeat of Keep here's request after Stop keeping changed nothing.
- 200 races of two keepings and a placing, and 40 of two managers demoting each other. Each had one winner, and the history added up.
- A kill during writes, which lost nothing that had been answered. A log cut in half opens with what's left, and the server logs that. Data from the build before keeping opened unchanged.
- 2,000 players, with 300 signed and the whole field kept. The slowest query that I timed, What if with everyone ticked, took 63 ms.
- Odd names, a signing's question left open while another manager keeps a player, unsent words on a shared browser, and a kept player's screen at 390 pixels.
