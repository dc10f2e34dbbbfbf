# Signal Timing Loan Desk

A shared catalog of intersections that signal engineers borrow for timing trials. A trial of green shares borrows one signal and holds its neighbors steady, and a trial of the cycle length borrows the whole coordinated group. The application is a ruled permit, beside a street diagram of its reach. If it clashes, it names who is in the way and the first clear dates. Each permit has a field log, which takes up to five timing plans and 500 travel time runs, and compares each plan's mean with the sheet's. On return, the borrower says which plan was kept, if any, and the sheets follow. An open loan can be transferred to a colleague, who finishes it on the same permit.

## Starting it

    ADMIN_EMAIL=you@example.com ADMIN_PASSWORD=choose-a-long-one stet run

Open http://127.0.0.1:8080, sign in as that first supervisor, and press **Load the sample city**. Then invite engineers under **People**. With no mail settings, each invitation's link is printed in the terminal. Any supervisor can demote or disable another.

NOTES.md has the rules. The city's time zone is in src/city_clock.stet.

## Data from earlier releases
Permits from before transfers have none, and show their borrower as whoever booked them. Those from before the field log have plan A alone, and no runs. Back the data up before upgrading, since an earlier release can't read what this one saves.

**For a loan that was already running when the field log came in, the day that it began goes by the returns on record.** That's its first day, or else the latest return of a loan that it conflicts with. Earlier releases didn't save the day of an extension. So if such a loan had lapsed and been extended, it accepts runs from that return on, even for days when it was still lapsed.

## What's proved
`stet prove` shows that no mutation can break these, and the server also checks them before each save (src/state.stet). The proofs trust Stet's store, which runs changes one at a time.
- **While my trial is running or overdue, nobody else changes the sheet of a signal that it borrows or holds** (rule 7). A supervisor can still end that very trial by returning it as kept. Against colleagues this follows from the bookings, and a supervisor who keeps another of my trials is checked on every call.
- No two open loans are booked so that one person borrows a signal on a day when another borrows or holds it.
- A new loan has all the signals that its trial reaches. That's its group, or else its signal and those one block along either street.
- Nobody books for another's account, or from a day before today. Working out the city's date is only tested.
- A loan is never booked or extended past 28 days, or to end before today, and starts at most 365 days ahead. An overdue one can still stay out for longer.
- A new permit is dated today. Its trial differs from the sheet, and has the same phases.
- Only its current borrower or a supervisor transfers or otherwise changes a loan, and only a supervisor sets someone else's name.
- A permit is never removed. It can only be extended, given a plan, transferred or ended, and never changes after it has ended.
- **Who booked a permit never changes, and no transfer is removed or rewritten.** A loan only changes hands by a transfer that records from whom, to whom, the account that made it and that day. Putting names to those accounts is only tested.
- A transfer changes nothing else on its permit, and no sheet or run.
- **A transfer takes no loan's signals, and doesn't change the day that any began.** A lapsed loan stays lapsed, and one that the transfer lets start gains no earlier days.
- **No plan or run is removed or rewritten, a struck run stays struck, and an ended permit's log never changes.**
- Only its borrower or a supervisor adds a plan, logs a run or strikes one, and each records that account and that day. A permit has at most five plans and 500 runs.
- A plan is only added while its loan is running. It's the same kind of change as plan A, has the sheet's phases, and differs from the sheet and from each earlier plan.
- **A run is only logged while its loan has its signals.** It isn't dated after today, or before the day that its plan was added or its loan began. A loan began no sooner than its first day, the day that it was extended after lapsing, the return of any loan that it conflicts with, or any transfer that found it waiting. Once it's running, transfers leave that day as it was.
- An ending records the account that made it, that day, and the signal's sheet from just before.
- A loan is only returned while it's running or overdue, and can't be canceled then, except on its first day. It's never canceled while it has a run that isn't struck.
- A sheet changes only to the kept plan of a loan that borrowed it, and only when that loan has started, isn't waiting, and is returned as kept. Such a return revises every sheet that the loan borrowed.
- A group's signals always share one cycle length, from the sample city on, and an open cycle trial always has the whole group.

The first, the last and the one on a transfer taking no signals rest on all the saved rows being valid (src/valid_state.stet), which is proved of a new server and of every change. Rows that an earlier release saved are only checked, as the server starts. The proofs are about the sheets on file, and can't tell what's running on the street.

These are proved of the functions that decide them:
- Bookings that only share holds don't clash.
- A request's dates are only refused if they're outside the limits, or if an open loan is in the way.
- Two loans that were booked without a clash never have conflicting signals out at once, however late one comes back.
- An open loan is running on each of its days, unless an overdue loan that it conflicts with is out. It only lapses if such a loan isn't back by the last of them, or had already lapsed when a transfer was made, and otherwise stays out until it's returned.
- A request for today is refused while a loan that it conflicts with is out, however late that one is.
- The first clear dates are as long as those asked for, start within 365 days, and have no open loan in their way. No earlier ones are passed over, from the requested day on.
- A transfer gives the loan to the very colleague who was chosen, who has joined and isn't disabled. It's only refused over signals if another open loan would conflict on a booked day, or while both are out.
- A return leaves each borrowed sheet with the very plan that the caller chose.
- Given the runs' counts and totals, each mean and change is the exact figure rounded to one decimal, with halves away from zero. A plan is only called faster or slower if its exact mean is, and "Too few runs" is the answer just when either side has under three. Picking out and adding up the runs is only tested.
- A timing's phases add up to its cycle, and each has at least six seconds of green.

These are checked before each save, but aren't proved:
- A new name can be seen, and is nobody else's.
- No change starts a trial after its last day.
- An invitation's sender on file is the supervisor who saved it.

## What's only tested
Everything else, by `stet test --scripts`, which needs Node 22.15 or later, Python 3 and Chromium. That includes:
- That a whole request, extension, plan, run, strike, transfer, cancellation or return is accepted when it should be, and saved as it was asked. src/ledger.tests has engineers and a supervisor take generated steps, and compares the server with a paper ledger: its refusals, stages, sheets, logs, transfers and sign-offs, whom a clash names, and the first clear dates.
- That the days allowed for a run are exactly those on which its loan had its signals. The paper ledger ticks them off as they pass.
- That a struck run counts in no result, that the results are in order, and that a return leaves them as they were.
- That a transfer offers just the colleagues who could take the loan.
- That permits from before the field log and transfers still open (src/earlier_release.tests).
- Requests that arrive together, lost replies, crashes, restarts, and screens that are out of date. Each simulated race tries only about a dozen orders.
- That visitors and disabled accounts are refused by every query and mutation, apart from those for joining, signing in and choosing a password. A disabled account can't get back in by its password, an old session, an old link or a pending invitation that it sent.
- That only supervisors see email addresses. No table is private, since all staff may read every sheet and permit.
- What the screens show, and that a purpose or findings outlast a closed dialog, Back and a reload (src/screens/).

## Where things are
- share/ has what the server and the page both use: timings, dates, a trial's reach and what a run measures.
- src/ is the server. Start at bookings.stet for clashes, state.stet for the rules, and access.stet for who may do what. The log is written in field_log.stet, and added up in results.stet. A transfer is made in counter.stet, and standings.stet keeps it from changing the past.
- site/ is the page, with a file for each screen.

The page uses Stet's look, data tables, dialogs, toasts, tooltips and icons, and its combobox for choosing a colleague. It leaves out extra/zoomable, since the whole diagram fits on a phone, and extra/diff_view, since a trial differs in seconds and not in text. The schedule isn't a data table, because its bars span days. There are too few screens and actions for tabs or menus.

## Putting it online
Stet's pages are experimental, and `stet doc KNOWN.pages` lists their known bugs.

For a hosting service, run `stet release --verify --target x86_64-linux-gnu` and then `stet deploy docker`, which adds a Dockerfile and out/backup. Ship everything in out/, and give it these settings. `stet doc DEPLOY BACKUPS` has the rest.
- HOST=0.0.0.0 serves other machines, and PORT is 8080 by default. HOSTS lists the names that people call it by, separated by commas, such as notes.example.com or a router's nas.lan or nas.fritz.box. The server refuses any other, apart from an address or a local name such as localhost.
- STET_BEHIND_PROXY=https says that a proxy in front of it handles TLS. With no proxy, as on a local network, set it to `none`. Passwords and cookies then travel unencrypted.
- DATA is the folder that it saves in, which has to be on a disk that lasts. After the first start, set DATA_THERE=1, so that it won't start empty if that disk is missing. Back it up with `out/backup --from FOLDER --to NEW_FOLDER`, and never with cp.
- ADMIN_EMAIL and ADMIN_PASSWORD add a supervisor. Use an address that's yours, since its mail can reset the password. If no supervisor can sign in, a new address adds another.
- SMTP is the mail relay's HOST:PORT, and SMTP_LOGIN is user:password@HOST if it needs a login. MAIL_FROM is the sender's address, and SITE_URL is where a mail's links lead.
