# Reviews

## 9 January 2027, of b57a116
I ran the built server, by its API and in Chromium at a phone's width, and wrote scenes that aren't committed. I tried:
- A stranger, a member asking for the office, and staff asking for someone's report. A late catch didn't wake another's open page.
- Many sends racing a closing, a lost reply across midnight, `kill -9`, 40 days with the server off, and a clock that was ahead and then set back.
- The week's edges, a month's edge, years 0 and 9999, the 12 reports and 3 parts, and a day of 1,800,000 kg. The lines by species added up.
- The form after a reload, Back and a change of language, odd weights in both languages, odd boat names, the logbook's sorting and pages, and Back after signing out.

### One bug
**A boat that's removed and added again counts as two, if another removed boat once had its name. An area is then published with too few boats.** The agreed number is 3.
1. The secretary adds "Ndarr" by mistake, and then "Ndar". To tidy up, they remove "Ndar" and rename "Ndarr" to "Ndar".
2. Ami and Badou skipper Ndar, and Coumba another boat. Ami reports 100 kg of yaboy in C3, and Coumba 40.
3. That day the secretary takes Ami and Badou off Ndar, removes it, adds "Ndar" again, and puts both back on it.
4. Badou reports 20 kg of yaboy in C3, and the day is closed.

*The right answer* is no area and 160 kg withheld, since two boats fished. NOTES.md says that a boat that's "removed and added again under that name is the same boat", and SPEC.md that each area draws on at least the agreed number.

*The program* publishes "C3–D4, 160 kg, Yaboy, 3 boats", for good, so Ndar's crew can work out Coumba's catch. After step 3 the roll call also names Ndar as missing, and Ami's next report is refused with "You've reported that day for another boat."

### For the owner to decide
I saw each of these. The first five are gaps that README.md or NOTES.md already names.
1. **The secretary can learn one boat's catch and area.** Only R landed yaranka, 45 kg in D4. "By species" rose by Yaranka 45, and the areas' weights (255 and 600 kg) put it in C3–D4. On a day with a single boat, the office gave its exact weight and species, and the roll call its name. The form still promises that a catch "is only shared as part of a wider area".
2. **Two skippers can flush out a lone boat.** Each sent 1 kg from C3, E3 and C5, and a lone 777 kg in A1 was published as "A1–D4, 779 kg". A secretary did the same with two made-up boats, and got "A1–B2, 502 kg" for a lone 500.
3. **Late weight is missing from its species' line.** A late 500 kg of thiof is shown as "Other 500", so the fisheries service's figure for thiof is short. As the day's only late catch, its weight is also plain to the secretary.
4. **One boat can count as two on the day that a skipper moves.** Ami and Badou fished on one boat, and Badou was moved before he reported. With one other boat, that made an area of "3 boats".
5. **A clock that's ahead makes days final for good.** After a few seconds at ten days ahead, and then the right time, a late catch for today was refused.
6. **Strays can blur the day's best area, though NOTES.md says that "a stray boat never widens its neighbors' area".** Five boats report 1,000 kg each in C3, and three of them also report 1 kg, in E3, C5 and E5. The news is "C3–F6, 5,003 kg", and not C3–D4. A test expects this, so either it or the note should change.
7. **"N'Dar" and "N’Dar" are taken as two boats.** They differ only in the apostrophe, which phones often choose by themselves, so one boat could be listed twice.

## 9 January 2027, second review, of 965ff05
The code is the same as above, so that bug and those seven points still stand. I looked where that review didn't, on the built server, in Chromium and in scenes that aren't committed. I tried:
- Accounts: inviting twice, an expired invitation, a mail relay that's down across a restart, disabling and demoting someone whose page is open, two admins demoting each other at once, and ADMIN_EMAIL set to a member's address.
- A shared phone. One skipper signed out or was disabled with a form filled in, and another signed in and went Back through every page. No square or weight showed.
- Correcting one report from two phones, a withdrawal whose reply is lost, two people in the office at once, a second catch for yesterday, a refused or restored form at midnight, and a far time zone.
- Data saved by three earlier builds (84ea0bd, 2fb9d6c and 2e0e1d4), a full disk at the midnight that makes a day final, and a second server on the same folder.
- 300 boats with 12 reports on each of 7 days. The weights landed and by species were right, and a closing or the ledger took about 20 ms at most.
- The screens in French at 360 pixels, the download, and random steps from the logbook or the office.

I couldn't try out/backup, since `stet deploy docker` needs a tool that this toolchain lacks.

### One small bug
**In French, the People screen's search doesn't find a role as it's shown.** A secretary opens /people?lang=fr, where Fatou's row says "Secrétaire" and Ami's "Membre", and searches for "Secrétaire".

*The right answer* is Fatou's row, since the search covers that column, and README.md says that the app is in French and English.

*The program* says "Aucun résultat", as it does for "Membre". The English words "secretary" and "member", which are nowhere on that page, do find them.

### For the owner to decide
I saw each of these. The last four follow from rules or gaps that README.md or NOTES.md already names.
1. **Inviting a second person at the same address replaces the first, with no warning.** A family may share one. Ami Diop was invited and put on Ndar, and before she joined, Badou Diop was invited at her address. Ami left the list, her link stopped working, and Badou was Ndar's skipper. In the same way, an admin who invites a secretary again makes them a member, unless they pick the role again.
2. **Two members with one name can't be told apart when choosing a skipper.** "Add a skipper" lists "Mamadou Diop" twice, with nothing else. Nobody can change a name once its owner has joined, and a wrong pick leads to point 4.
3. **The form stays on an earlier day after a report is sent.** Ami sent Sunday's catch on Monday morning. That evening she tapped "Report" in the same tab and sent Monday's 400 kg, which was saved for Sunday. The day's field did show Sunday, but "Your report has been sent" names no day, and a correction can't change it.
4. **A skipper who was put on the wrong boat can't be put right for a day that's over.** Ami and Badou share Ndar, but on Monday Badou was listed on Yoff. That was mended on Tuesday, before either had reported. Their Monday reports and one other boat's still made an area of "3 boats".
5. **One big catch shows its boat's part.** A boat landed 5,000 kg in C3, and two others 5 kg each beside it. The news gives C3–D4 with 5,010 kg, so anyone who saw that one boat unload knows where it was. SPEC.md asks that "no single boat's grounds stand out".
6. **A slip in the agreed number can cost a day's news.** It was set to 10, one report came, and it was set back to 3. That day still needs 10 boats, so four boats in C3 would all be withheld. The office can't tell whose report holds it there.
7. **Moving a skipper as NOTES.md advises blocks their next catch that day.** Ami reported for her old boat and was then moved to Ndar. Her catch on Ndar was refused until she'd withdraw the first, and the roll call named Ndar as missing.
