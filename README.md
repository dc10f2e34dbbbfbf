# Signal Timing Loan Desk

A signal engineer can lose a week of travel time runs if a colleague retimes the next light along. This web app prevents that. Engineers sign in, read each intersection's timing sheet, and borrow a signal for the days of a trial, while its neighbors are held steady. They log their runs on the loan's permit, which compares each timing plan with the sheet. They then return the loan and say which plan they kept, if any. A loan can also be extended, canceled or transferred to a colleague.

## A first loan

Start the server in this folder. It saves its data in data/.

    ADMIN_EMAIL=you@example.com ADMIN_PASSWORD=choose-a-long-one stet run

1. **Sign in.** Open http://127.0.0.1:8080, and sign in with that address and password. You're the first supervisor. Press **Load the sample city**. The page shows today's date in the city, which keeps US Central time (src/city_clock.stet).
2. **Book a signal.** Press 202 on the diagram, and then **Borrow this signal**. Enter 50 for both Market St and Birch Ave. Set the first day to today, give a purpose, and press **Issue the permit**. Permit 1 is now running. It borrows 202, and holds 102, 201, 203 and 302.
3. **Invite a colleague.** Under **People**, invite Ann at ann@example.com. With no mail settings, her link is printed in the terminal. Open it in a private window, choose a password, and sign in as her.
4. **Meet a clash.** As Ann, press 201 and then **Borrow this signal**. The form says "Supervisor has 201, 202", and gives the first clear dates. Press **Use them**, enter 50 for both streets, give a purpose, and press **Issue the permit**. Permit 2 is booked to follow yours.
5. **Log a run.** Back in your own window, open your loan from **Today**. Under New run, enter a travel time of 120 and press **Log the run**. The results show a mean of 120.0 s for the sheet. Once the sheet and a plan have three runs each, they also say which is faster.
6. **Return the loan.** Press **Return the loan**, choose Plan A, and press **Record the return**. The permit is stamped Kept, and the sheet of 202 now has shares of 50 and 50.

NOTES.md has the desk's rules.

## What's proved
Two loans *conflict* if both borrow a signal, or if one person borrows a signal that another holds. A loan *has its signals* while it's running or overdue. `stet prove` shows the following, for every input.

- **Loans don't collide.** No two open loans that conflict are booked for the same day, or have their signals at once. A new loan takes every signal that its trial reaches.
- **A request is treated fairly.** Its dates are only refused if they're outside the limits or an open loan is in the way. The first clear dates are the earliest that fit, though a trial may still have to wait for an overdue loan.
- **A trial isn't disturbed.** While a loan has its signals, nobody else changes a sheet that it borrows or holds, unless a supervisor returns that very loan as kept. A sheet only changes when a loan that borrowed it is returned as kept, and then takes the plan that was chosen.
- **The record stands.** Only its borrower or a supervisor changes a loan or its log. Each plan, run, strike, transfer and ending records the account that made it. No permit, plan, run or transfer is removed or rewritten, and an ended permit never changes.
- **A run has a possible date.** It's only logged while its loan has its signals, and isn't dated after today, before its plan or before its loan began. "Data from earlier releases" gives the limit for older loans.
- **A transfer doesn't change the past.** Every loan that had its signals keeps them, and the day that it began. A lapsed loan stays lapsed.
- **The arithmetic is right.** Means and changes are correctly rounded, and a plan is only called faster if its exact mean is. Picking out and adding up the runs is only tested.

The proofs are about the records on file, and not about what's on the street. They trust Stet's sign-in and its store. Some need the saved data to be valid to begin with (src/valid_state.stet). That's proved of a new server and of every change, but data from an earlier release is only checked as the server starts. The files in src/rules/ have these rules and some smaller ones, and say which are proved.

## What's only tested
The server checks three rules before each save, but they aren't proved. A new name can be seen and is nobody else's, an invitation names its real sender, and no trial starts after its last day.

Everything else is tested by `stet test --scripts`, which needs Node 22.15 or later, Python 3 and Chromium.

- A paper ledger (src/ledger.tests) takes generated steps alongside the server. It tests that each call is accepted when it should be and saved as it was asked, and that a loan takes runs for just the days on which it had its signals.
- Other tests cover today's date in the city, who can sign in or join, who sees email addresses, upgrades, crashes, and calls that arrive together. Each such race tries only about a dozen orders.
- The tests in src/screens/ read back what the screens show, including the register's search, unsent drafts and the example above.

## Where things are
- share/ has what the server and the page both use, such as timings, dates and a trial's reach.
- src/ is the server. state.stet has the tables, rules/ has what every change must keep to, and access.stet says who may do what. bookings.stet decides what clashes, and loans_out.stet says which loans have their signals and since when. Loans are made in requests.stet, logged in field_log.stet, and extended, transferred or ended in counter.stet.
- site/ is the page, with a file for each screen.

The page uses Stet's look, data tables, dialogs, toasts, tooltips, icons and combobox. It leaves out extra/zoomable, since the whole diagram fits on a phone, and extra/diff_view, since a trial differs in seconds and not in text. The schedule isn't a data table, because its bars span days. There are too few screens and actions for tabs or menus.

## Data from earlier releases
Back the data up before upgrading, since an earlier release may not be able to read what this one saves. Permits from before transfers have none, and show their borrower as whoever booked them. Those from before the field log have plan A alone, and no runs.

**Nobody can join by a pending invitation whose sender isn't on file,** whether or not anyone has been disabled. That's every one from release e2e2ccc or earlier. Its link is refused, and so is one from "Forgot your password?". **People** still lists the person as invited, and inviting their address again sends a link that works. Accounts that have already joined stay, even two that share a name, so look through **People** for any that shouldn't be there.

**For a loan that was already running when the field log came in, the day that it began goes by the returns on record.** That's its first day, or else the latest return of a loan that it conflicts with. Earlier releases didn't save the day of an extension. So if such a loan had lapsed and been extended, it accepts runs from that return on, even for days when it was still lapsed.

## Putting it online
Stet's support for web pages is experimental.

For a hosting service, run `stet release --verify --target x86_64-linux-gnu` and then `stet deploy docker`, which adds a Dockerfile and out/backup. Ship everything in out/, and give it these settings.
- HOST=0.0.0.0 serves other machines, and PORT is 8080 by default. HOSTS lists the names that people call it by, separated by commas, such as desk.example.com. The server refuses any other, apart from an address or a local name such as localhost.
- STET_BEHIND_PROXY=https says that a proxy in front of it handles TLS. With no proxy, as on a local network, set it to `none`. Passwords and cookies then travel unencrypted.
- DATA is the folder that it saves in, which has to be on a disk that lasts. After the first start, set DATA_THERE=1, so that it won't start empty if that disk is missing. Back it up with `out/backup --from FOLDER --to NEW_FOLDER`, and never with cp.
- ADMIN_EMAIL and ADMIN_PASSWORD add a supervisor. Use an address that's yours, since its mail can reset the password. Any supervisor can demote or disable another. If none can sign in, a new address adds one.
- SMTP is the mail relay's HOST:PORT, and SMTP_LOGIN is user:password@HOST if it needs a login. MAIL_FROM is the sender's address, and SITE_URL is where a mail's links lead. If an invitation can't be mailed, only the server's log says so.
