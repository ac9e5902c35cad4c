# Notes

## Open questions
None.

## Who may see and do what
| Person | Sees | Does |
|-|-|-|
| A visitor | How the merging works, on a made-up day | Signs in. Nobody joins without an invitation |
| A member | Each closed day's areas, the agreed number, and the boats with their skippers | Changes their password |
| A skipper, who is a member with a boat | Also their own reports, and whether each was published | Reports a catch, and corrects or withdraws it until its day is closed |
| The secretary | Also each day's boats and reports, each closed day's weight landed and how much of it was withheld, and members' email addresses | Closes days, records the agreed number, keeps the list of boats, and invites and disables members |
| An admin | What the secretary sees | What the secretary does, and gives out roles |

## Rules that must always hold
- Nobody but me sees the square that I reported, not even the secretary or an admin.
- Until a day is closed, nobody but me can tell what my report weighs, not even the secretary or an admin.
- Nobody can tell what an open day's areas would be.
- Nobody but me can send, correct or withdraw a report in my name, and it counts for the boat that I had on its day.
- A change to the fleet never changes which boat a skipper had on a day that's over.
- Published areas never overlap.
- Each published area draws on at least the agreed number of different boats. Several reports from one boat count as one boat.
- A skipper counts for only one boat in a day.
- No report or correction takes a skipper into a fourth part in a day, and whether mine is taken never depends on where anyone else fished.
- Lowering the agreed number never weakens what I was promised when I reported.
- A closed day's weight landed is the true sum of its reports, and its published and withheld kilograms add up to it.
- A day's news comes from all of its reports and no others. An area widens no further than it must, and only what falls short is withheld.
- A skipper's boat is always in the fleet.
- Only the secretary or an admin closes a day, records the agreed number or changes the boats.
- A closed day never changes, and nor do its reports.

## Other rules that people will notice
- The grid has columns A to H and rows 1 to 8. An area is 2 by 2 squares, 2 by 4 either way, or 4 by 4. Its corner is in column A, C, E or G and an odd row. One square is never published on its own, however many boats fished it, since that could be every boat's spot.
- A stray boat never widens its neighbors' area, since that would blur the day's best news. Boats that fall short are merged with each other, and are withheld if that isn't enough.
- An area is published even if one boat landed nearly all of it. As a known limit, someone who watched every boat being weighed could often work out which area a boat was in, though never which square. An area's shape also hints at which of its parts were fished, but not by whom.
- Smaller areas are tried first. Of those of one size, tall ones come before wide ones, and then the northernmost and the westernmost. None may cut through an area that's already made.
- An area names a species only if the agreed number of boats caught it there, and never gives its weight. Otherwise the one boat that landed thiof would give itself away.
- There's no preview of a day's areas, since two previews would show where the latest report was.
- The agreed number is from 2 to 10, and starts at 3. A day is closed with the highest of the current number and those that its reports were promised.
- A report is for today or one of the six days before, in Senegal's time, which is UTC.
- A report for a closed day is refused, and its skipper is told why.
- The form's day goes back to today when the date changes. If a catch has been filled in by then, its skipper has to choose its day, and a form that still shows the old date is refused.
- A report is of 1 to 30,000 whole kilograms, and a skipper sends at most 12 for a day. However light it is, its boat counts toward the agreed number.
- In either language, a weight may be typed with one space before its last three digits, as in 1 250. The space may be plain, no-break or narrow no-break, and the field drops it once the weight has been entered.
- A part, which the code calls a patch, is one of the grid's sixteen 2 by 2 blocks. A report or a correction is refused if it brings in a part that its skipper didn't have that day, and would leave them with more than three. The refusal gives the limit, and the form keeps what was filled in. Withdrawing or moving a part's last report frees its place.
- Each skipper's parts are counted alone, even on a boat that has several. Reports that are already saved in more than three parts all stay and count.
- Members aren't told how much was withheld, since that may be one boat's catch. Each skipper is told whether their own was.
- A report is refused if the agreed number is lower than the one that its form showed.
- A day with no reports can't be closed.
- For an open day, the office shows its reports, its boats and the number that it would close with. If one of those changes while the secretary is closing it, they're shown the new figures and asked again. A corrected weight, species or square doesn't stop them, and the day closes with its reports as they then stand.
- On closing, the secretary is told the weight landed, whichever month the ledger is showing.
- No two boats have the same name. Case, extra spaces and invisible characters don't make a name different, but accents do.
- A boat is known only by its name, so one that's removed and added again under that name is the same boat. As a known limit, one that's entered under another name counts as a second boat. So rename a boat and don't replace it.
- On the day that a skipper changes boats, a report counts for the one that they have when they send it, or the day's last if they report later. An earlier day goes by the fleet's list for that day, even if the list was behind. As a known limit, one boat counts as two if they fished that morning on the old one, and its other skipper reports too. So change a skipper's boat after they've reported for the old one, and before they go out on the new.
- A boat may have several skippers, and can be removed only when it has none.
- A report for a day on which its skipper had no boat counts for the one that they have now. Someone who has no boat now can't report any day.
- A skipper keeps their logbook when they change boats, and the boat's next skipper doesn't get it.
