# Notes

## Open questions
None.

## Rules that must always hold
A day's *week* is over once it's too old to report, so Monday's ends with Sunday, in UTC. A closed day whose week is over is *final*. A *late catch* is one that's sent for a closed day, and isn't among that day's reports. A *part* is one of the grid's sixteen 2 by 2 blocks. Where a rule has a list under it, the list says how it's kept today.

### Secrets
- Nobody but me sees the square that I reported, not even the secretary or an admin.
- Until a day is closed, nobody but me can tell what my report weighs, not even the secretary or an admin.
- Nobody can tell what an open day's areas would be, since two previews would show where the latest report was.
- Nobody else can tell my late catch's square or species, or anything about it before its day is final.
- Nobody else can tell which kind of notice I gave.
- Only the secretary and admins see "By species".

### The news and the ledger
- Published areas never overlap.
- Each published area draws on at least the agreed number of different boats. Several reports from one boat count as one boat.
- Lowering the agreed number never weakens what I was promised when I reported.
- A day's news comes from all of its reports and no others. An area widens no further than it must, and only what falls short is withheld.
- No notice or late catch changes any day's news, or counts toward the agreed number.
- A closed day's weight landed is the true sum of its reports, and its published and withheld kilograms add up to it.
- A closed day never changes, and nor do the reports that it was closed with.
- Every kilogram that I report for a closed day counts exactly once, as published, withheld or late, and a final day's figures never change.
- The lines of "By species" add up to the month's "In all", with no kilogram counted twice.

### Reporting
- Nobody but me can send, correct or withdraw a report, a late catch or a notice in my name, and it counts for the boat that I had on its day.
- A skipper counts for only one boat in a day.
- No report, late catch or correction takes a skipper into a fourth part in a day, and whether mine is taken never depends on where anyone else fished.
- A catch is only saved for an earlier day if its skipper chose that day for it, or the form showed that day as today.
  - The form opens on today, and stays there after a catch for today. After a catch for an earlier day it asks for the day, sends nothing until one is chosen, and meanwhile lists that earlier day's reports. When the date changes it goes back to today, or asks for the day if a catch has been filled in. A form that still shows the old date is refused, and every confirmation names the catch's day.

### The fleet and its people
- Only the secretary or an admin closes a day, records the agreed number or changes the boats.
- A skipper's boat is always in the fleet.
- A change to the fleet never changes which boat a skipper had on a day that's over.
- A boat that's removed and added again under its name is the same boat.
  - Adding a name brings back the last boat that was removed under it and hasn't come back since.
- No invitation changes the name, role or boat of someone who's already invited.
  - Until they accept, even if their link has expired, inviting their address with the same name and role only replaces the link, and not while they're disabled. Names are compared as boats' are. Any other name or role is refused until the invitation is withdrawn, which takes an admin if it's a secretary's or an admin's. A refusal sends no mail, and keeps what was typed.

## Other rules that people will notice

### Who may see and do what
| Person | Sees | Does |
|-|-|-|
| A visitor | How the merging works, on a made-up day | Signs in. Nobody joins without an invitation |
| A member | Each closed day's areas, the agreed number, and the boats with their skippers | Changes their password |
| A skipper, who is a member with a boat | Also their own reports, late catches and notices, and whether each report was published | Reports a catch, and corrects or withdraws it until its day is closed, or a late one until its day is final. Gives notice |
| The secretary | Also each day's boats and reports, the roll call, each closed day's weight landed and how much of it was withheld, each final day's late weight, each month's weight by species, and members' email addresses | Closes days, records the agreed number, keeps the list of boats, and invites and disables members |
| An admin | What the secretary sees | What the secretary does, and gives out roles |

### Areas
- The grid has columns A to H and rows 1 to 8. Areas are made of whole parts, so their corners are in column A, C, E or G and an odd row. One square is never published on its own, however many boats fished it, since that could be every boat's spot.
- Smaller areas are tried first. Of those of one size, tall ones come before wide ones, and then the northernmost and the westernmost. None may cut through an area that's already made.
- Boats that fall short, or strays, are merged with each other. A neighboring area is never widened just to make up their number, since that would blur the day's best news.
- An area never gives a species' weight. Otherwise the one boat that landed thiof would give itself away.
- The agreed number is from 2 to 10, and starts at 3.

### Reports
- A report is for today or one of the six days before, in Senegal's time, which is UTC. It's of 1 to 30,000 whole kilograms, and a skipper sends at most 12 for a day.
- Someone who has no boat now can't report any day.
- A report counts for the last boat that its skipper has been listed on during its day, even if the list was behind, or else for the one that they have now. It's refused if they've already reported that day for another.
- A report or a correction is refused if it brings in a part that its skipper didn't have that day, and would leave them with more than three. Each skipper's parts are counted alone, even on a boat that has several. Withdrawing or moving a part's last report frees its place. The form's grid marks the parts' borders, the refusal gives the limit, and the form keeps what was filled in.
- The form promises that members only see a catch as part of an area that the agreed number of boats fished, and the report is refused if that number has since been lowered. It also says that the office may be able to tell the catch and its area, but never its square.
- In either language, a weight may be typed with one space before its last three digits, as in 1 250. The space may be plain, no-break or narrow no-break, and the field drops it once the weight has been entered.
- A skipper keeps their logbook when they change boats, and the boat's next skipper doesn't get it.

### Late catches
- A report for a closed day that isn't final is taken as a late catch. The form says beforehand that it won't be in the news. Its skipper is told that it was late, also if the day was closed while they filled in the form.
- The rules on its boat and weight are a report's. The 12 a day and the three parts count reports and late catches together. The agreed number doesn't apply, so lowering that never gets one refused.
- It's in the logbook's totals and grid, marked as late and never with an area. It isn't under "Show my squares".

### Nothing to report
- A skipper can give notice that they "stayed ashore" or "caught nothing". They have one a day at most, and can give, change or take it back from that day until its week is over, even if it's closed.
- Someone who has no boat now can change or take back a notice, but can't give one. A notice keeps its boat when it's changed.
- A notice is refused if its skipper has a report or a late catch that day, or if the page still shows an earlier date. Withdrawing the catch that removed a notice doesn't bring it back.
- The logbook shows notices, and "caught nothing" is a day at sea. A month that has only notices is offered just in their own skippers' logbooks.

### Closing a day
- For an open day, the office shows its reports, its boats and the number that it would close with. If one of those changes while the secretary is closing it, they're shown the new figures and asked again. A corrected weight, species or square doesn't stop them, and the day closes with its reports as they then stand.
- The roll call names the boats that haven't been heard from, in the fleet's order, or says that all have. There's one for today, unless that's closed, and for each day to close whose week isn't over.
- The question before closing says how many boats were missing when it was asked, unless the day's week is over. Missing boats never stop a closing, and a change in the roll call alone doesn't ask again.
- On closing, the secretary is told the weight landed, whichever month the ledger is showing.

### The ledger
- The last column of the ledger and its download is "Late (kg)". Until a day is final it says "Not yet", and is empty in the download, whether or not any has come. Then it's the sum, or 0. A day that's closed after its week is over is final at once.
- The month's "Late" comes from its final days, and "In all" is that plus "Landed".
- "By species" is under the figures of the month that's showing, unless that has no closed day. A catch belongs to the month of its own day, whenever that was closed, and counts whether it was published or withheld. Species that tie go in the form's order.
- When the month has any late weight, a note under "By species" says that it's in "Other".

### Boats and people
- No two boats have the same name. Case, extra spaces and invisible characters don't make a name different, but accents do.
- A boat may have several skippers, and can be removed only when it has none.
- The search for people finds a role by the word that the page shows, and not by the other language's.

### Known limits
README.md has those that "Not protected against" lists, and the one on the server's clock.

One boat on the water can count as two, so that an area has fewer real boats than it says:
- A boat is known only by its name, so one that's entered under another counts as a second boat. Rename a boat, and don't replace it. Even the kind of apostrophe matters, so "N'Dar" and "N’Dar" are two boats.
- If several boats were removed under one name before their order was recorded, adding that name may bring back any of them.
- A skipper may fish in the morning on one boat, and be moved to another before reporting. If the first boat's other skipper reports too, it counts as two. So change a skipper's boat after they've reported for the old one, and before they go out on the new.
- A skipper who was listed on the wrong boat can't be put right for a day that's over, so their real boat may count as two that day.

The others are these:
- An area is published even if one boat landed nearly all of it, since a report counts for its boat however light it is. Someone who watched every boat being weighed could often work out which area a boat was in, though never which square. Seeing one very big catch unloaded may be enough. An area's shape also hints at which of its parts were fished, but not by whom.
- An agreed number that was raised by mistake holds for any day that got a report meanwhile, and the office can't tell whose that was.
- A skipper who is moved after reporting can't report for the new boat that day without withdrawing those reports, and the roll call may name it as missing. Once the day is closed they can't be withdrawn, so a late catch for the new boat is lost.
- A skipper who is disabled, or hasn't yet joined, keeps their boat in the roll call until they're taken off it.
- Two members with one name look the same in "Add a skipper", and nobody can change a name once its owner has joined.
