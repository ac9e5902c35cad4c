# Reviews

## 9 January 2027, of b57a116
I ran the built server, by its API and in Chromium at a phone's width, and wrote scenes that aren't committed. I tried:
- A stranger, a member asking for the office, and staff asking for someone's report. A late catch didn't wake another's open page.
- Many sends racing a closing, a lost reply across midnight, `kill -9`, 40 days with the server off, and a clock that was ahead and then set back.
- The week's edges, a month's edge, years 0 and 9999, the 12 reports and 3 parts, and a day of 1,800,000 kg. The lines by species added up.
- The form after a reload, Back and a change of language, odd weights in both languages, odd boat names, the logbook's sorting and pages, and Back after signing out.

### One bug
**A boat that's removed and added again counts as two, if another removed boat once had its name. An area is then published with too few boats.** The agreed number is 3.
1. The secretary adds "Ndarr" by mistake, and then "Ndar". To tidy up, they remove "Ndar" and rename "Ndarr" to "Ndar".
2. Ami and Badou skipper Ndar, and Coumba another boat. Ami reports 100 kg of yaboy in C3, and Coumba 40.
3. That day the secretary takes Ami and Badou off Ndar, removes it, adds "Ndar" again, and puts both back on it.
4. Badou reports 20 kg of yaboy in C3, and the day is closed.

*The right answer* is no area and 160 kg withheld, since two boats fished. NOTES.md says that a boat that's "removed and added again under that name is the same boat", and SPEC.md that each area draws on at least the agreed number.

*The program* publishes "C3–D4, 160 kg, Yaboy, 3 boats", for good, so Ndar's crew can work out Coumba's catch. After step 3 the roll call also names Ndar as missing, and Ami's next report is refused with "You've reported that day for another boat."

### For the owner to decide
I saw each of these. The first five are gaps that README.md or NOTES.md already names.
1. **The secretary can learn one boat's catch and area.** Only R landed yaranka, 45 kg in D4. "By species" rose by Yaranka 45, and the areas' weights (255 and 600 kg) put it in C3–D4. On a day with a single boat, the office gave its exact weight and species, and the roll call its name. The form still promises that a catch "is only shared as part of a wider area".
2. **Two skippers can flush out a lone boat.** Each sent 1 kg from C3, E3 and C5, and a lone 777 kg in A1 was published as "A1–D4, 779 kg". A secretary did the same with two made-up boats, and got "A1–B2, 502 kg" for a lone 500.
3. **Late weight is missing from its species' line.** A late 500 kg of thiof is shown as "Other 500", so the fisheries service's figure for thiof is short. As the day's only late catch, its weight is also plain to the secretary.
4. **One boat can count as two on the day that a skipper moves.** Ami and Badou fished on one boat, and Badou was moved before he reported. With one other boat, that made an area of "3 boats".
5. **A clock that's ahead makes days final for good.** After a few seconds at ten days ahead, and then the right time, a late catch for today was refused.
6. **Strays can blur the day's best area, though NOTES.md says that "a stray boat never widens its neighbors' area".** Five boats report 1,000 kg each in C3, and three of them also report 1 kg, in E3, C5 and E5. The news is "C3–F6, 5,003 kg", and not C3–D4. A test expects this, so either it or the note should change.
7. **"N'Dar" and "N’Dar" are taken as two boats.** They differ only in the apostrophe, which phones often choose by themselves, so one boat could be listed twice.
