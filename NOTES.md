# Notes

## Open questions
None.

## Rules that always hold
"I" am a loan's current borrower, whoever booked it.

1. A signal that I've borrowed is never borrowed or held by anyone else on the same day, even if our requests arrive together. Holds may overlap.
2. A booking takes all of its signals or none. A trial of green shares borrows its signal and holds the neighbors. A trial of the cycle length borrows the whole coordinated group.
3. Nobody books in my name, or for a day that has passed.
4. Only I or a supervisor can extend, transfer, cancel or return my loan, or write in its log.
5. A permit shows who really booked it. Each plan, run, strike, transfer and ending names whoever really made it, on that day. An ending also has the sheet as it stood.
6. No permit, plan, run or transfer is ever removed or rewritten, and a struck run stays struck. An open permit can only be extended, transferred, ended or have its log added to. Once it's canceled or returned, neither it nor its log and results change.
7. While my trial is running, nobody else changes the sheet of a signal that I've borrowed or hold.
8. A sheet changes only when a loan that borrowed its signal is returned as kept. Every sheet that the loan borrowed then has exactly the plan that was chosen. A group's signals always share one cycle length.
9. A running trial isn't canceled after its first day, or while it has a run that isn't struck. No trial is returned before it has begun.
10. My trial only waits for an overdue loan that really has its signals, and never starts after its last day.
11. A run is saved under the day that I chose, and its loan really had its signals on that day. README.md gives the limit for loans from before the field log.
12. A transfer changes who has a loan, and no dates, signals, sheets, plans or runs. A loan that has its signals keeps them, and the day that it began. One that has lapsed stays lapsed.
13. A sheet lists its ten most recently returned trials, latest first.
14. A visitor sees only the sign-in form. Only a supervisor loads the catalog, invites and disables people, and sees their email addresses.
15. A disabled account can't sign in, or read or change anything, even its own loans. Disabling or demoting a supervisor withdraws their pending invitations. Nobody joins without an invitation, by one that was withdrawn, or by one whose sender isn't on file.
16. Nobody takes a name that someone else has, even a disabled person, or one with invisible characters. Case and spacing don't make a name different.

## Other rules
### Booking
- A loan includes its first and last days. It lasts at most 28 days, and starts at most 365 days from today. One person may book or cancel any number.
- A signal's neighbors are the signals one block away along either of its streets.
- A cycle lasts 60 to 150 seconds. Green shares are whole percentages of the green time, at least 15 each, and add up to 100.
- Green seconds are rounded down, and the main street gets what's left. An offset is a share of the cycle, so it grows with it.
- When it's booked, a trial has to differ from the current sheet, and can't add or remove a phase. If someone else keeps a trial before mine starts, mine stands, and is compared with the new sheet, even if that's now the same timing. I'm not told.
- The first clear dates are the earliest of the same length, from the requested first day on. An overdue loan is in the way of requests for today, but not of those for later days.
- A cycle trial holds nothing outside its group. A colleague can't try green shares next to it, but can change the next group's cycle meanwhile.
- My own loans may overlap. I may borrow a signal that I hold, but not one that I've already borrowed for those days.

### Running and ending
- A trial is running once its day has come and its signals are free. Its borrower doesn't say that it has begun, so after the first day they have to return even one that they never ran.
- An overdue loan keeps its signals. A later loan that needs them waits, and its own dates don't move. If they all pass meanwhile, it has lapsed: it has no signals and keeps nobody waiting, and can only be extended, transferred or canceled.
- An open loan can be extended to today or later, as long as no other loan is booked in the way. A lapsed loan's days still count for that, until it's canceled.
- A loan can be canceled until its first day is over, and for as long as it's waiting or lapsed. Plans don't stop that. Canceling or returning it frees its signals at once.
- Any plan may be kept, with or without runs. A list shows the kept plan, or else the newest.
- A supervisor can't keep one of my trials while another of mine is running and holds its signal (rule 7). They can return it as not kept.
- If someone else extends or transfers a loan while I'm extending, transferring, canceling or returning it, and I still may, I'm stopped once, so that I see the change. A change to its log only stops a return.

### The field log
- The timing that was booked is plan A, and names whoever booked it. Plans B to E are added in order, and only while the loan is running, so an overdue one has to be extended first. Each is the same kind of change as A, passes a booking's timing checks, and differs from each earlier plan.
- A running or overdue loan takes up to 500 runs, counting struck ones, of 1 to 3,600 whole seconds each. Two that are alike both count.
- A run is dated from the day that its loan began running through today, and not before its plan was added. A loan that waited began on the day that its signals came back. One that lapsed began when it was extended, or when they came back if that was later. The day of a handover counts for both loans.
- The run form's Day follows today until I set it. Then it stays until I change it or leave the permit. After a run has been saved, a reload counts as leaving, and starts the whole form afresh.
- The log lists the newest run first, 25 to a page. Striking a run asks first, and a struck run counts in no result.
- A result always lists the sheet, with no mean if it has no runs there. A change takes three runs each of the sheet and the plan.
- Means and changes are rounded to one decimal, with halves away from zero. Faster or slower goes by the exact means, so a change can be "0.0 s and 0.0% faster". Equal means are "No change".

### Transfers
- Any open loan can be transferred, any number of times, to anyone but its borrower who has joined and isn't disabled. They don't have to accept. A supervisor may transfer one to themselves.
- A transfer is refused if the loan conflicts with another open loan of the same borrower, and either they're booked for the same day or both have their signals now (rule 1). A lapsed loan's days count for that, as they do for an extension. The refusal names the other permit. Such loans aren't transferred together, so one has to end first.
- After a transfer, conflicts go by the new borrower. So a loan that was only waiting over a hold starts that day if both loans are now one person's, and a later loan of the earlier borrower's may have to wait.

### Finding a permit
- Of a sheet's trials that were returned on one day, the later first day comes first, and then the higher permit number.
- A search of the register for just a signal's number lists every permit to borrow that signal, whatever its status, and the permit that has that number. Cycle trials count, and holds don't. With other words, as in "402 ann", the number has to be in the row's text.
- A permit's printed number, such as 0002 or No. 0002, finds it too, but only when it's typed in full. So 0202 is permit 202, and not the signal.

### Drafts
- Unsent findings are kept on the device, and offered again on that permit. So is an application, for that person and signal, with its kind of change, timing, dates and purpose. Either stays until it's sent or discarded, or nobody has opened it for six months.
- If the sheet or the suggested dates have changed since an application was begun, or it's open in another tab, **Continue here** brings it back. Once its permit is issued, the next one starts afresh.

### People
- A permit, its log and its transfers show each person's current name. So a rename shows on old permits too, and frees the old name for someone else. Letters that only look alike, such as a Latin and a Cyrillic a, make different names.
- Disabling someone leaves their loans open, for a supervisor to transfer or end.
