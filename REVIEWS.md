# Reviews

## January 8, 2027, of 205e4d4

### What I tried
- **The built server:** strangers, requests from another site, a repeated request, dates at and past each limit, and a kill and restart. Four people made 5,000 random attempts to book, transfer, extend, cancel, return and log, eight at a time. No two loans clashed, no call failed with a 500, and the restart lost nothing.
- **Scenes:** transfers of waiting, overdue and lapsed loans, a disabled borrower, odd and look-alike names, the longest texts on a phone, far time zones, double presses, lost replies, and Back with a dialog open.
- **Chromium:** the application, the permit and the transfer dialog, and the page's own green seconds at the shortest and longest cycles.

I found no way to double-book a signal, change someone else's loan or lose a saved record. I didn't run an upgrade from an earlier build.

### Bugs, worst first
Each starts from the sample city on March 1, 2027.

**1. "Latest trials here" is out of order, and can leave out the latest trial.**
- Input: Ann books 202 at 50/50 for Mar 8–9 (permit 1). Bo then books it at 70/30 for Mar 1–2 (permit 2), and returns it as kept on Mar 1. Ann returns hers as kept on Mar 8. Open the sheet of 202.
- Right answer: Ann's trial comes first. It ran last and was returned last, and it's the timing on the sheet.
- What it did: the list starts with Bo's "70 / 30, Mar 1 – Mar 2, Kept", under a sheet of 50/50.
- It's worse with more trials. Ann books for Mar 25–26 instead, and Bo books and returns ten trials of 202 on Mar 1. After she keeps hers on Mar 25, the list is permits 11 to 2, all "Restored". Hers is missing, though NOTES.md says that a sheet lists its ten newest returned trials.

**2. At midnight the run form replaces the day that was chosen, so the next run is saved under the wrong day.**
- Input, in a scene: Ann has 202 for Mar 1–9. At 23:55 on Mar 3, city time, she sets Day to Mar 2 and logs 100 s. She types 110, and presses **Log the run** at 00:05.
- Right answer: both runs are dated Mar 2. She chose that day, and the field log's ticket says that after a save the form keeps everything but the time.
- What it did: it saved the second run as Mar 4, with no warning. A run can't be corrected, only struck. If no run has been saved since she set the day, the day does stay.

**3. An application is emptied by Back or a reload, once "Use them" has been pressed.**
- Input, in a scene and in Chromium: Bo has 202 for Mar 8–12. Ann applies for 202, types 55, 45 and a purpose, and presses **Use them** to take the first clear dates. She opens **Schedule** and goes Back, or reloads.
- Right answer: the form is as she left it, as it is if she types the dates herself. README.md says that a purpose outlasts Back and a reload.
- What it did: the purpose was blank, the shares were 60/40, and the dates were the clashing ones again. A notice quoted "55 45" and the purpose, so she can copy them back.
- In a scene, a purpose was also lost with no notice at all, when the form was reloaded after being open for 25 hours. Findings were still there after three days.

### For the owner to decide
README.md or NOTES.md names each of these, so they aren't counted as bugs. I tried each, and it could hurt someone.

1. **An absent engineer's overlapping trials can't be handed over or kept.** Ann has 201 and 202 for Mar 1–5, and is disabled on Mar 2. The supervisor is refused when transferring, canceling or keeping either one. The only way out is to return one as "Not kept. The old timing has been restored", true or not, which closes its log for good. This is the case that transfers were asked for. Should such loans move together? It's the open question in NOTES.md.
2. **A transfer can make the giver's next loan wait.** Ann has 202 for Mar 1–2, and 201 for Mar 5–9. On Mar 3 she transfers the first, overdue, to Bo. On Mar 5 her second is waiting, though it would have run. The transfer gives no warning.
3. **The "first clear dates" may not be usable.** Ann's 202 is overdue on Mar 6. Bo's request is refused with "The first clear dates are Mar 7 – Mar 8". He books those, and on Mar 7 he's waiting. The form warns of this once he picks those dates, but the refusal doesn't.
4. **A lapsed loan does hold someone up.** Ann's 202 for Mar 1–2 is overdue, and Bo's 201 for Mar 3–4 has lapsed behind it. On Mar 6 she can't extend hers, and so can't add a plan, until Bo or a supervisor cancels his. She's told that he's in the way, but not that his loan has lapsed.
5. **A cycle trial's neighbors can be retimed.** While Ann tries the Market cycle, Bo keeps a new cycle for Harbor, one block away.
6. **A name can be passed off.** Once Ann renames herself, Bo can take "ann". He can take "аnn", with a Cyrillic а, at any time. A transfer's colleague is chosen by name alone.
7. **One engineer can book the whole city for a year,** with 56 requests.
8. **A loan that lapsed and was extended before the field log came in counts as out too early.** On a made-up row of that kind, its first day for runs was the earlier loan's return, whenever it was really extended.

## January 8, 2027, second review, of f70d5de

The code is as it was for the review above, so its three bugs are still open. I looked where it didn't.

### What I tried
- **Upgrades** from builds of e2e2ccc, 7153f10 and f955528, each with a return half filled in on the old page. Permits and sheets came through unchanged, and the old page was told to reload. The last two builds refuse to start on data that has a transfer, and leave it whole.
- **The data folder:** its files cut short, damaged or missing, and a second server on it. Each time, the server either had every loan or refused to start.
- **Accounts and mail:** repeated, withdrawn and disabled invitations, odd addresses, restarts with another ADMIN_EMAIL, and a mail relay that's down or refuses an address.
- **Size:** 20,000 returned permits and 4,745 open ones. The screens that list them, and the application, each opened within two seconds.
- **Chromium:** runs typed in a batch with replies up to three seconds late, the register's sorting and search while loans change, printing, two people on one device, a session that ends in mid-return, and plain HTTP under a local name.
- **Scenes:** a run sent offline or with its reply lost, odd ways to write a time, and an application or a return that a colleague's change overtakes.

I found one bug, and no lost record. I couldn't try out/backup, since this toolchain can't run `stet deploy docker`. The upgrades all ran within one day, so none had an overdue or lapsed loan.

### Bug
**1. After an upgrade, a disabled supervisor gets back in by an invitation that they sent before it.**
- Input: on a build of e2e2ccc, the supervisor Max invites a second address of his own as a supervisor, and leaves the link unused. Start today's build on that data. Sue, another supervisor, disables Max. He then opens the link and chooses a password.
- Right answer: the link is refused. Rule 11 of NOTES.md and the People screen both say that disabling or demoting a supervisor withdraws their pending invitations. README.md's "Data from earlier releases" makes no exception.
- What it did: the invitation stayed, and its link worked. From the new account, Max enabled his old one and disabled Sue, who was signed out. The link also works if he's demoted instead.
- It takes an invitation from that early release that's still good, and one lasts a week. With data from 7153f10 or f955528, the link was refused.

### For the owner to decide
These aren't counted as bugs, and aren't in the list above. I tried each.

1. **A trial's sheet can change before it starts, with no word to its borrower,** as NOTES.md says. Ann books 202 at 50/50 for Mar 2–5, and Bo keeps 50/50 there on Mar 1. Her permit then reads "50 / 50 → 50 / 50", and no longer shows the 60/40 that she meant to compare with. With three runs of each, it called plan A "9.1% faster" than the same timing.
2. **The register can't be searched for all of a signal's trials,** though NOTES.md sends people there for those past the sheet's ten. A search for 401 misses a cycle trial that borrowed it, which is listed as "Eastgate group". A search for 0001, as the permit prints its number, finds nothing.
3. **A supervisor isn't told that an invitation couldn't be mailed.** When the relay refused the address, the invitation was accepted as usual, and only the server's log said that it had given up.
4. **Two people who shared a name on e2e2ccc still do after an upgrade.** The transfer dialog then offers "Bo" and "Bo", with nothing to tell them apart.
