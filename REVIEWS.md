# Reviews

## 2027-01-08, at 52b8d48

Puffs are written as size/strength, and towers as distance, height and width.

I played the built page in Chromium, by mouse, keys and emulated touch, at seven sizes from 320 by 568 to 1280 by 800. I tried firing in the editor, double presses, two tabs, full and damaged storage, odd and broken links, and 20 courses of seven pieces. Through `stet eval`, I flew 40,000 random volleys at towers that were put under their rings, every lone puff on level 7, and 320,000 random volleys on the levels. I didn't try another browser or a real phone, or listen to the sounds.

### Bugs, worst first

1. **A ring can come down around a spire, touch nothing, and not score.**
   - Input: start a new course, set the wind to 2 m/s away, and fire 0°, 7.9/70, in the editor or after Done.
   - Right answer: a snug ring, and three stars, as 7.9/71 gets. It's flat, surrounds the spire and never touches stone, which is the rule in SPEC.md, Help and README.md.
   - What it did: the ring sank over the spire, and on down the shaft to the ground, with the tower inside it all the way. The report said "0 of 1 spire ringed" and "Came down 0.4 m long", with no stars.
   - It's rare. Another is -7°, 8.1/31 at a tower (27, 10, 5.5), in a wind of 2 toward the dragon. Each one that I found was in a light wind, and none was on the ten levels.
2. **Done, with nothing changed, wipes out another tab's edit and the course's stars.**
   - Input: make the course "Twin Teeth" from TICKET.md, and press Edit on it in two tabs. In the second, add an isle 90 m out with its top at 60 m, fire 12°, 6.7/65, 10.0/99, and press Done. It's saved with the isle and three stars. In the first, touch nothing and press Done.
   - Right answer: the course keeps its isle and stars, or the page asks first. Done "keeps the changes", and that tab made none.
   - What it did: the isle was gone, and so were the stars, tries and best volley, with no warning and no undo.

### For the owner to decide

1. **Should a win in the editor be dropped without a word?** On a new course, fire 5°, 8.6/92 for three stars, raise the tower by 0.5 m, and press Done. It has no stars or tries and can't be shared, though that volley still wins it. README.md gives this rule, but the ticket has Done count every volley that landed.
2. **Which of two spires of different heights scores?** Help says the nearer, but it's the one with the higher foot. With towers (46.5, 14, 1.5) and (49, 14.5, 3), 0°, 8.0/82 surrounds both, and is snug on the farther. With both at 14 m, it's 1.5 m loose on the nearer. Either Help or the rule needs to change.
3. **May a label offer a width that breaks?** With a tower (37, 11, 4), and a crag 46.5 m out with its top at 18.5 m, the label is "fits 5.1–8.7 m". Yet 1°, 8.6/59 comes down within 2 mm of dead center, and "Broke on a rock". README.md names this gap, but your rule is that a label gives only widths that score. A label also ignores an isle above the spire's tip.
4. **Should a link ask before it ends an edit?** Win on a new course in the editor, and paste a friend's link into that tab. The course and its win are gone, as README.md says.
5. **Should a level's saved stars be checked, as a course's are?** Change `"stars":0` to `"stars":3` in level 1's record, and it shows three stars.
