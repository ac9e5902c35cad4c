# Notes

## Open questions
None.

## Who may see and do what
| Person | Sees | Does |
|-|-|-|
| A visitor | How the merging works, on a made-up day | Signs in. Nobody joins without an invitation |
| A member | Each closed day's areas, the agreed number, and the boats with their skippers | Changes their password |
| A skipper, who is a member with a boat | Also their own reports, late catches and notices, and whether each report was published | Reports a catch, and corrects or withdraws it until its day is closed, or a late one until its day is final. Gives, changes or takes back a notice until its day's week is over |
| The secretary | Also each day's boats and reports, the roll call, each closed day's weight landed and how much of it was withheld, each final day's late weight, each month's weight by species, and members' email addresses | Closes days, records the agreed number, keeps the list of boats, and invites and disables members |
| An admin | What the secretary sees | What the secretary does, and gives out roles |

## Rules that must always hold
A day's *week* is over once it's too old to report, so Monday's ends with Sunday, in UTC. A closed day whose week is over is *final*. A *late catch* is one that's sent for a closed day, and isn't among that day's reports.

- Nobody but me sees the square that I reported, not even the secretary or an admin.
- Until a day is closed, nobody but me can tell what my report weighs, not even the secretary or an admin.
- Nobody can tell what an open day's areas would be.
- Nobody else can tell my late catch's square or species, or anything about it before its day is final.
- Nobody else can tell which kind of notice I gave.
- Nobody but me can send, correct or withdraw a report, a late catch or a notice in my name, and it counts for the boat that I had on its day.
- A catch is only saved for an earlier day if its skipper chose that day for it, or the form showed that day as today.
- A change to the fleet never changes which boat a skipper had on a day that's over.
- Published areas never overlap.
- Each published area draws on at least the agreed number of different boats. Several reports from one boat count as one boat.
- A skipper counts for only one boat in a day.
- No report, late catch or correction takes a skipper into a fourth part in a day, and whether mine is taken never depends on where anyone else fished.
- Lowering the agreed number never weakens what I was promised when I reported.
- A closed day's weight landed is the true sum of its reports, and its published and withheld kilograms add up to it.
- A day's news comes from all of its reports and no others. An area widens no further than it must, and only what falls short is withheld.
- A skipper's boat is always in the fleet.
- A boat that's removed and added again under its name is the same boat.
- No invitation changes the name, role or boat of someone who's already invited.
- Only the secretary or an admin closes a day, records the agreed number or changes the boats.
- A closed day never changes, and nor do the reports that it was closed with.
- Every kilogram that I report for a closed day counts exactly once, as published, withheld or late, and a final day's figures never change.
- No notice or late catch changes any day's news, or counts toward the agreed number.
- The lines of "By species" add up to the month's "In all", with no kilogram counted twice.
- Only the secretary and admins see "By species".

## Other rules that people will notice
- The grid has columns A to H and rows 1 to 8. An area is 2 by 2 squares, 2 by 4 either way, or 4 by 4. Its corner is in column A, C, E or G and an odd row. One square is never published on its own, however many boats fished it, since that could be every boat's spot.
- Boats that fall short, or strays, are merged with each other, and are withheld if that isn't enough. A neighboring area is never widened just to make up their number, since that would blur the day's best news. But if the strays are enough by themselves, their wider area takes in any part inside it, even one that had enough boats.
- An area is published even if one boat landed nearly all of it. As a known limit, someone who watched every boat being weighed could often work out which area a boat was in, though never which square. Seeing one very big catch unloaded may be enough. An area's shape also hints at which of its parts were fished, but not by whom.
- Smaller areas are tried first. Of those of one size, tall ones come before wide ones, and then the northernmost and the westernmost. None may cut through an area that's already made.
- An area names a species only if the agreed number of boats caught it there, and never gives its weight. Otherwise the one boat that landed thiof would give itself away.
- There's no preview of a day's areas, since two previews would show where the latest report was.
- The agreed number is from 2 to 10, and starts at 3. A day is closed with the highest of the current number and those that its reports were promised. As a known limit, a number that was raised by mistake holds for any day that got a report meanwhile, and the office can't tell whose that was.
- A report is for today or one of the six days before, in Senegal's time, which is UTC.
- After a report or a late catch is sent for an earlier day, the form has no day, and sends nothing until one is chosen. It asks for the day, and meanwhile still lists the reports of the one just sent. After a catch for today it stays on today, and it starts on today when it's opened again. Every confirmation names the catch's day.
- The form's day goes back to today when the date changes. If a catch has been filled in by then, its skipper has to choose its day, and a form that still shows the old date is refused.
- A report is of 1 to 30,000 whole kilograms, and a skipper sends at most 12 for a day. However light it is, its boat counts toward the agreed number.
- In either language, a weight may be typed with one space before its last three digits, as in 1 250. The space may be plain, no-break or narrow no-break, and the field drops it once the weight has been entered.
- A part, which the code calls a patch, is one of the grid's sixteen 2 by 2 blocks. A report or a correction is refused if it brings in a part that its skipper didn't have that day, and would leave them with more than three. The refusal gives the limit, and the form keeps what was filled in. Withdrawing or moving a part's last report frees its place. The form's grid marks the parts' borders.
- Each skipper's parts are counted alone, even on a boat that has several. Reports that are already saved in more than three parts all stay and count.
- Members aren't told how much was withheld, since that may be one boat's catch. Each skipper is told whether their own was.
- The form promises that members only see a catch as part of an area that the agreed number of boats fished. It also says that the office, from its totals, may be able to tell the catch and its area, but never its square.
- A report is refused if the agreed number is lower than the one that its form showed.
- A day with no reports can't be closed.
- For an open day, the office shows its reports, its boats and the number that it would close with. If one of those changes while the secretary is closing it, they're shown the new figures and asked again. A corrected weight, species or square doesn't stop them, and the day closes with its reports as they then stand.
- On closing, the secretary is told the weight landed, whichever month the ledger is showing.
- No two boats have the same name. Case, extra spaces and invisible characters don't make a name different, but accents do. As a known limit, so does the kind of apostrophe, so "N'Dar" and "N’Dar" are two boats.
- A boat is known only by its name. Adding a name brings back the last boat that was removed under it and hasn't come back since. Of those that were removed before their order was recorded, it may be any. As a known limit, one that's entered under another name counts as a second boat. So rename a boat and don't replace it.
- On the day that a skipper changes boats, a report counts for the one that they have when they send it, or the day's last if they report later. An earlier day goes by the fleet's list for that day, even if the list was behind. As a known limit, one boat counts as two if they fished that morning on the old one, and its other skipper reports too. So change a skipper's boat after they've reported for the old one, and before they go out on the new.
- As a known limit, a skipper who was listed on the wrong boat can't be put right for a day that's over, so their real boat may count as two that day.
- As a known limit, a skipper who is moved after reporting can't report for the new boat that day without withdrawing those reports, and the roll call may name it as missing.
- As a known limit, a skipper who reported for one boat can't add a late catch for another that day. A closed day's reports can't be withdrawn to make way for it, so that catch is lost.
- A boat may have several skippers, and can be removed only when it has none.
- A report for a day on which its skipper had no boat counts for the one that they have now. Someone who has no boat now can't report any day.
- A skipper keeps their logbook when they change boats, and the boat's next skipper doesn't get it.

### People
- While an address's invitation is unaccepted, even if it has expired, inviting it with the same name and role only sends a new link, and the old one stops working. Names are compared as boats' are, and the first spelling stays.
- Any other name or role is refused, saying that the address is already invited and that its invitation must be withdrawn first. A refusal changes nothing, sends no mail, and keeps what was typed. Only an admin can withdraw a secretary's or an admin's invitation.
- An invitee who has been disabled gets no new link until they're enabled.
- The search finds a role by the word that the page shows, and not by the other language's.
- As a known limit, two members with one name look the same in "Add a skipper", and nobody can change a name once its owner has joined.

### Nothing to report
- A skipper can give notice that they "stayed ashore" or "caught nothing". They have one a day at most, and can give, change or take it back from that day until its week is over, even if it's closed.
- A notice counts for the boat that a report would, and keeps that boat when it's changed. Someone who has no boat now can change or take back a notice, but can't give one.
- A notice is refused if its skipper has a report or a late catch that day, or if the page still shows an earlier date. Sending a report or a late catch removes it, and withdrawing that doesn't bring it back.
- A notice is never counted among a day's reports or boats, so a day with only notices can't be closed.
- The logbook shows notices, and "caught nothing" is a day at sea. A month that has only notices is offered just in their own skippers' logbooks.

### The roll call
- The office names the boats that haven't been heard from, in the fleet's order, or says that all have. It does so for today, unless that's closed, and for each day to close whose week isn't over.
- A boat is expected if it's in the fleet, and is the one that some skipper would now report that day for. It's been heard from while any report or notice counts for it.
- As a known limit, a skipper who is disabled, or hasn't yet joined, makes their boat expected until they're taken off it.
- The question before closing says how many boats were missing when it was asked, unless the day's week is over. Missing boats never stop a closing, and a change in the roll call alone doesn't ask again.

### Late catches
- A report for a closed day that isn't final is taken as a late catch. The form says beforehand that it won't be in the news. Its skipper is told that it was late, also if the day was closed while they filled in the form.
- The rules on its boat and weight are a report's. The 12 a day and the three parts count reports and late catches together. The agreed number doesn't apply, so lowering that never gets one refused.
- It's in the logbook's totals and grid, marked as late and never with an area. It's nowhere in the news, not even under "Show my squares".
- The last column of the ledger and its download is "Late (kg)". Until a day is final it says "Not yet", and is empty in the download, whether or not any has come. Then it's the sum, or 0. The other columns never change.
- The month's "Late" comes from its final days, and "In all" is that plus "Landed".
- A day's late weight appears once the server has saved that its week is over, a moment after midnight. From then on the day stays final, even if the clock is set back. As a known limit, a clock that's ahead makes days final early, for good.
- A day that's closed after its week is over is final at once, with 0 late.

### By species
- The office has this table under the month's figures, for the month that the ledger is showing. A month with no closed day has none.
- A species' line is its weight in the reports of that month's closed days, published or withheld, however few boats landed it. So the secretary may be able to tell one boat's catch and its area. A catch belongs to the month of its own day, whenever that was closed.
- "Other" has the rest of "In all", which is what was reported as "other" and all of the final days' late weight, since nobody else may tell a late catch's species. So a species' own line leaves out what came late. When the month has any late weight, a note under the table says that it's there.
- The heaviest comes first, ties go in the form's order, and "Other" is always last. There's no line for 0 kg.
