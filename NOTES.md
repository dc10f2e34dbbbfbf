# Notes

## Open questions
- **May a supervisor keep one of my trials, while another of mine is running and holds its signal?** Rule 4 lets them return it, but that would change a sheet under my other trial, against rule 7. We put rule 7 first, so they're refused until the other has ended. They can still return it as not kept, though that's the answer that changes the street under my other trial. If I've left with two such trials, they can only keep one, and have to borrow the other's signal to file its timing. The alternative is to let them keep it, with a warning.
- **Should a cycle trial also hold the signals next to its group?** The brief only says that it borrows the group, so it holds nothing. A colleague can't try green shares next to it, but can change the next group's cycle in mid-trial. Holding would stop that, and allow only two cycle trials at once.
- **What happens when a loan isn't returned on time?** Its trial timing may still be on the street, so it keeps its signals. A later loan that needs them waits, and its own dates don't move. If they all pass meanwhile, it has lapsed: it has no signals and holds nobody up, and can only be extended or canceled.
- **Should a borrower have to say that their trial has begun?** It counts as running once its day has come and its signals are free. So someone who was away, or got their signals late, can't cancel after the first day, and has to return a trial that they never ran.
- **What if someone else keeps a trial before mine starts?** Mine stands, and is compared with the new sheet, even if that's now the same timing. I'm not told.
- **Should a permit keep the name that it was signed with?** It shows each person's current name. So a rename shows on old permits too, and frees the old name for someone else. Letters that only look alike, such as a Latin and a Cyrillic a, make different names.
- **Should there be a limit on one person's loans?** There's none, so an engineer can book the whole city for a year. A script can also book and cancel about 50,000 permits before the server refuses it. Those stay for good, and the Permits screen loads them all, which is then 16 MB.
- **May someone's own loans overlap?** The brief only keeps out "anyone else". So you may borrow a signal that you hold, but not one that you've already borrowed for those days.
- **Does "everyone can read the sheets" include the public?** We took it to mean all staff. Accounts are by invitation, since anyone who has one can tie up signals.

## Rules that always hold
An **engineer** reads every sheet and every permit, borrows signals, and cancels or returns their own loans. A **supervisor** can also do that to anyone's loan, loads the catalog, and invites and disables people. A **visitor** sees only the sign-in form.

1. A signal that I've borrowed is never borrowed or held by anyone else on the same day, even if our requests arrive together. Holds may overlap.
2. A booking takes all of its signals or none. A trial of green shares borrows its signal and holds the neighbors. A trial of the cycle length borrows the whole coordinated group.
3. Nobody books in my name, or for a day that has passed.
4. Only I or a supervisor can cancel or return my loan.
5. A permit is never removed or rewritten, though its last day can be put off. One that's canceled or returned stays that way.
6. A sheet changes only when a loan that borrowed its signal is returned as kept, and then just as the permit says.
7. While my trial is running, nobody else changes the sheet of a signal that I've borrowed or hold.
8. Only a supervisor sees people's email addresses.
9. A loan's ending names whoever really ended it, on that day, with the sheet as it stood. A running trial isn't canceled after its first day, and no trial is returned before it has begun.
10. A kept trial revises every sheet that it borrowed, and a group's signals always share one cycle length.
11. A disabled account can't sign in, or read or change anything, even its own loans. Disabling or demoting a supervisor withdraws their pending invitations.
12. My trial only waits for an overdue loan that really has its signals, and never starts after its last day.
13. Nobody takes a name that someone else has, even a disabled person, or one with invisible characters. Case and spacing don't make a name different.

## Other rules
- A day is a day in the city, which keeps US Central time. A loan includes its first and last days.
- A loan lasts at most 28 days, and starts at most 365 days from today.
- A signal's neighbors are the signals one block away along either of its streets.
- A cycle lasts 60 to 150 seconds. Green shares are whole percentages of the green time, at least 15 each, and add up to 100.
- When it's booked, a trial has to differ from the current sheet, and can't add or remove a phase.
- The first clear dates are the earliest of the same length, from the requested first day on.
- An overdue loan is in the way of requests for today, but not of those for later days.
- A loan can be canceled until its first day is over, and for as long as it's waiting or lapsed. It can be returned once it's running. Either frees its signals at once.
- Its borrower or a supervisor can extend an open loan to today or later, as long as no other loan is booked in the way. A lapsed loan's days still count for that, until it's canceled.
- Green seconds are rounded down, and the main street gets what's left. An offset is a share of the cycle, so it grows with it.
- A sheet lists its ten newest returned trials, and the register has the rest.
- Findings that haven't been sent are kept on the device, and offered again on that permit.
- Disabling someone leaves their loans open, for a supervisor to end. Accounts whose invitations from them were already accepted stay too.
