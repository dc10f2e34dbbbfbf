# Signal Timing Loan Desk

A shared catalog of intersections that signal engineers borrow for timing trials. A trial of green shares borrows one signal and holds its neighbors steady, and a trial of the cycle length borrows the whole coordinated group. The application is a ruled permit, beside a street diagram of its reach. If it clashes, it names who is in the way and the first clear dates. Each permit has a field log, which takes up to five timing plans and 500 travel time runs, and compares each plan's mean with the sheet's. On return, the borrower says which plan was kept, if any, and the sheets follow. An open loan can be transferred to a colleague, who finishes it on the same permit.

## Starting it

    ADMIN_EMAIL=you@example.com ADMIN_PASSWORD=choose-a-long-one stet run

Open http://127.0.0.1:8080, sign in as that first supervisor, and press **Load the sample city**. Then invite engineers under **People**. With no mail settings, each invitation's link is printed in the terminal. Any supervisor can demote or disable another.

NOTES.md has the rules. The city's time zone is in src/city_clock.stet.

## Data from earlier releases
Permits from before transfers have none, and show their borrower as whoever booked them. Those from before the field log have plan A alone, and no runs. Back the data up before upgrading, since an earlier release can't read what this one saves.

**Nobody can join by a pending invitation whose sender isn't on file,** whether or not anyone has been disabled. That's every one from release e2e2ccc or earlier. Its link is refused, and so is one from "Forgot your password?". **People** still lists the person as invited, and inviting their address again sends a link that works. Accounts that have already joined stay, so look through **People** for any that shouldn't be there.

**For a loan that was already running when the field log came in, the day that it began goes by the returns on record.** That's its first day, or else the latest return of a loan that it conflicts with. Earlier releases didn't save the day of an extension. So if such a loan had lapsed and been extended, it accepts runs from that return on, even for days when it was still lapsed.

## What's proved
The proofs are about the records on file, and can't tell what's running on the street. They trust Stet's sign-in, and its store, which runs changes one at a time. Four things that the rules below depend on are only tested:
- Working out today's date in the city.
- Saving just what was entered, such as a run's time or the answer "Not kept".
- Putting names to accounts, and all else that the screens show.
- Accepting whatever should be accepted, except where a rule says "only refused".

A loan *has its signals* while it's running or overdue. Two loans *conflict* if both borrow a signal, or if one person borrows a signal that another holds.

### Of every change
`stet prove` shows that no change can break these, and the server also checks them before each save (src/rules/).

Bookings:
- **No two open loans that conflict are booked for the same day.**
- A new loan takes every signal that its trial reaches: its whole group, or else its signal and those one block along either street.
- Nobody books for someone else, or from a day before today.
- A loan starts at most 365 days ahead. It's never booked or extended to last over 28 days, or to end before today. An overdue one can still stay out for longer.
- A new permit is dated today. Its trial differs from the sheet, and has the same phases.

Permits:
- Only its current borrower or a supervisor changes a loan, or writes in its log.
- A permit is never removed. It can only be extended, given a plan, transferred or ended. Once it has ended, neither it nor its log changes.
- Each plan, run, strike, transfer and ending records the account that made it, and that day. An ending also records the signal's sheet from just before.
- A loan is only returned while it has its signals. It can't be canceled then, except on its first booked day. It's never canceled while it has a run that isn't struck.
- Only a supervisor sets someone else's name.

Transfers:
- **Who booked a permit never changes, and no transfer is removed or rewritten.** A loan only changes hands by a transfer, which records from whom and to whom.
- A transfer changes nothing else on its permit, and no sheet or run.
- **After a transfer, every loan that had its signals still has them, and began on the same day.** A lapsed loan stays lapsed, and one that the transfer lets start gains no earlier days. A loan that isn't due yet may have to wait because of a transfer.

The field log:
- **No plan or run is removed or rewritten, and a struck run stays struck.** A permit has at most five plans and 500 runs.
- A plan is only added while its loan is running. It's the same kind of change as plan A, has the sheet's phases, and differs from the sheet and from each earlier plan.
- **A run is only logged while its loan has its signals.** It isn't dated after today, before its plan was added, or before its loan began.
- A loan never counts as having begun before its first booked day, the return of a loan that it waited for, or the day that it was extended after lapsing. See "Data from earlier releases" for the limit on older loans.

Sheets:
- **While my loan has its signals, nobody else changes the sheet of one that it borrows or holds.** The one exception is a supervisor who returns that very loan as kept.
- A sheet only changes when a loan that borrowed its signal is returned as kept. Every sheet that the loan borrowed then takes the kept plan.
- A group's signals always share one cycle length, and an open cycle trial always has the whole group.

Some of these proofs need the saved data to be valid to begin with (src/valid_state.stet). That's proved of a new server, and every change keeps it so. Data from an earlier release is only checked, as the server starts.

### Of the functions that decide them
- Loans that only share holds don't clash.
- A request's dates are only refused if they're outside the limits, or if an open loan is in the way.
- A request for today is refused while a loan that it conflicts with has its signals, however late that one is.
- The first clear dates are the earliest of the same length, from the requested day on, that have no open loan in their way and start within 365 days. An overdue loan only counts as in the way today, so a trial on those dates may still have to wait for it.
- Two loans that conflict never have their signals at once, however late one comes back.
- An open loan has its signals on each of its days, unless it's waiting for an overdue loan that it conflicts with. It only lapses if such a loan isn't back by the last of them. Otherwise it keeps them until it's ended.
- A transfer gives the loan to the colleague who was chosen, who has joined and isn't disabled. It's only refused over signals if the loan would then conflict with another open one, either on a booked day or while both have their signals.
- If a return keeps a plan, each borrowed sheet takes the very plan that was chosen.
- Each mean and change is the exact figure rounded to one decimal, with halves away from zero. A plan is only called faster or slower if its exact mean is. "Too few runs" is the answer just when the sheet or the plan has under three. Picking out and adding up the runs is only tested.
- A timing's phases add up to its cycle, and each has at least six seconds of green. That those seconds follow the green shares is only tested.

### Checked, but not proved
The server checks these before each save:
- A new name can be seen, and is nobody else's.
- No change starts a trial after its last day.
- An invitation's sender on file is the supervisor who saved it.

## What's only tested
Everything else, by `stet test --scripts`, which needs Node 22.15 or later, Python 3 and Chromium. That includes:
- That a whole request, extension, plan, run, strike, transfer, cancellation or return is accepted when it should be, and saved as it was asked. src/ledger.tests has engineers and a supervisor take generated steps, and compares the server with a paper ledger: its refusals, stages, sheets, logs, transfers and sign-offs, whom a clash names, the first clear dates, and each sheet's latest trials.
- That the days allowed for a run are exactly those on which its loan had its signals. The paper ledger ticks them off as they pass.
- That a struck run counts in no result, that the results are in order, and that a return leaves them as they were.
- That a transfer offers just the colleagues who could take the loan.
- That permits from before the field log and transfers still open (src/upgraded_permits.tests).
- Requests that arrive together, lost replies, crashes, restarts, and screens that are out of date. Each simulated race tries only about a dozen orders.
- That visitors and disabled accounts are refused by every query and mutation, apart from those for joining, signing in and choosing a password. A disabled account can't get back in by its password, an old session, an old link or a pending invitation that it sent.
- That nobody joins by an invitation whose sender isn't on file (src/upgraded_invitations.tests).
- That only supervisors see email addresses. No table is private, since all staff may read every sheet and permit.
- What the screens show, including what the register's search finds (src/screens/).
- That the run form keeps the day that was set, and that an unsent application or findings outlast a closed dialog, Back and a reload.

## Where things are
- share/ has what the server and the page both use: timings, dates, a trial's reach and what a run measures.
- src/ is the server. Start at bookings.stet for clashes, rules/ for the rules, and access.stet for who may do what. The log is written in field_log.stet, and added up in results.stet. A transfer is made in counter.stet, and standings.stet keeps it from changing the past.
- site/ is the page, with a file for each screen.

The page uses Stet's look, data tables, dialogs, toasts, tooltips and icons, and its combobox for choosing a colleague. It leaves out extra/zoomable, since the whole diagram fits on a phone, and extra/diff_view, since a trial differs in seconds and not in text. The schedule isn't a data table, because its bars span days. There are too few screens and actions for tabs or menus.

## Putting it online
Stet's pages are experimental, and `stet doc KNOWN.pages` lists their known bugs.

For a hosting service, run `stet release --verify --target x86_64-linux-gnu` and then `stet deploy docker`, which adds a Dockerfile and out/backup. Ship everything in out/, and give it these settings. `stet doc DEPLOY BACKUPS` has the rest.
- HOST=0.0.0.0 serves other machines, and PORT is 8080 by default. HOSTS lists the names that people call it by, separated by commas, such as notes.example.com or a router's nas.lan or nas.fritz.box. The server refuses any other, apart from an address or a local name such as localhost.
- STET_BEHIND_PROXY=https says that a proxy in front of it handles TLS. With no proxy, as on a local network, set it to `none`. Passwords and cookies then travel unencrypted.
- DATA is the folder that it saves in, which has to be on a disk that lasts. After the first start, set DATA_THERE=1, so that it won't start empty if that disk is missing. Back it up with `out/backup --from FOLDER --to NEW_FOLDER`, and never with cp.
- ADMIN_EMAIL and ADMIN_PASSWORD add a supervisor. Use an address that's yours, since its mail can reset the password. If no supervisor can sign in, a new address adds another.
- SMTP is the mail relay's HOST:PORT, and SMTP_LOGIN is user:password@HOST if it needs a login. MAIL_FROM is the sender's address, and SITE_URL is where a mail's links lead.
