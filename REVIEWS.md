# Reviews

## 2027-01-08, at 52b8d48

Puffs are written as size/strength, and towers as distance, height and width.

I played the built page in Chromium, by mouse, keys and emulated touch, at seven sizes from 320 by 568 to 1280 by 800. I tried firing in the editor, double presses, two tabs, full and damaged storage, odd and broken links, and 20 courses of seven pieces. Through `stet eval`, I flew 40,000 random volleys at towers that were put under their rings, every lone puff on level 7, and 320,000 random volleys on the levels. I didn't try another browser or a real phone, or listen to the sounds.

### Bugs, worst first

1. **A ring can come down around a spire, touch nothing, and not score.**
   - Input: start a new course, set the wind to 2 m/s away, and fire 0°, 7.9/70, in the editor or after Done.
   - Right answer: a snug ring, and three stars, as 7.9/71 gets. It's flat, surrounds the spire and never touches stone, which is the rule in SPEC.md, Help and README.md.
   - What it did: the ring sank over the spire, and on down the shaft to the ground, with the tower inside it all the way. The report said "0 of 1 spire ringed" and "Came down 0.4 m long", with no stars.
   - It's rare. Another is -7°, 8.1/31 at a tower (27, 10, 5.5), in a wind of 2 toward the dragon. Each one that I found was in a light wind, and none was on the ten levels.
2. **Done, with nothing changed, wipes out another tab's edit and the course's stars.**
   - Input: make the course "Twin Teeth" from TICKET.md, and press Edit on it in two tabs. In the second, add an isle 90 m out with its top at 60 m, fire 12°, 6.7/65, 10.0/99, and press Done. It's saved with the isle and three stars. In the first, touch nothing and press Done.
   - Right answer: the course keeps its isle and stars, or the page asks first. Done "keeps the changes", and that tab made none.
   - What it did: the isle was gone, and so were the stars, tries and best volley, with no warning and no undo.

### For the owner to decide

1. **Should a win in the editor be dropped without a word?** On a new course, fire 5°, 8.6/92 for three stars, raise the tower by 0.5 m, and press Done. It has no stars or tries and can't be shared, though that volley still wins it. README.md gives this rule, but the ticket has Done count every volley that landed.
2. **Which of two spires of different heights scores?** Help says the nearer, but it's the one with the higher foot. With towers (46.5, 14, 1.5) and (49, 14.5, 3), 0°, 8.0/82 surrounds both, and is snug on the farther. With both at 14 m, it's 1.5 m loose on the nearer. Either Help or the rule needs to change.
3. **May a label offer a width that breaks?** With a tower (37, 11, 4), and a crag 46.5 m out with its top at 18.5 m, the label is "fits 5.1–8.7 m". Yet 1°, 8.6/59 comes down within 2 mm of dead center, and "Broke on a rock". README.md names this gap, but your rule is that a label gives only widths that score. A label also ignores an isle above the spire's tip.
4. **Should a link ask before it ends an edit?** Win on a new course in the editor, and paste a friend's link into that tab. The course and its win are gone, as README.md says.
5. **Should a level's saved stars be checked, as a course's are?** Change `"stars":0` to `"stars":3` in level 1's record, and it shows three stars.

## 2027-01-08, a second look, at a11b9bf

The code is as it was above, so those bugs and questions are still open. This review looked elsewhere.

In Chromium, I tried scrolling by emulated touch, towers that stand close together, and ten more sizes from 280 by 653 to 2560 by 1300. I also tried Back and Forward, a page restored after another tab's edit, blocked storage, links with a query or percent signs, a name typed through an input method, a drag that ends outside the picture, the dialogs by keyboard, resizing in mid-flight, and 500 volleys in one edit. Each level's Hint led to three stars.

With a copy of the physics in C, I flew all 37 million pairs of puffs. None gets past 90.5 m or can ring level 9's spire, so its advice is true. A search for extreme volleys of three found none outside the limits that the proofs assume. I didn't try another browser, a real phone or a screen reader, or listen to the sounds.

### Bugs, worst first

1. **On a phone, scrolling can move a dial, and Done then wipes the course's stars.**
   - Input: at 360 by 740, start a new course, fire 5°, 8.6/92 for three stars, and press Done. Press Edit on it. From the top of the page, swipe straight up to reach the puffs, starting on the Wind slider's track at (260, 539). Press Done.
   - Right answer: the page scrolls, and the course loses nothing, since the player changed nothing. README.md says that the dials scroll on a small screen.
   - What it did: the page scrolled, and the wind also jumped from none to 5 m/s away, as its dial slid out of view. Done saved that, and the stars, tries and best volley were gone, with no warning and no undo.
   - It happens in play too, where a swipe after Hint turned the aim from 5° to 17°. This was emulated touch, in which a bare slider does the same, so check it on a real phone.
2. **A tower can stand over another tower's label.**
   - Input: at 1280 by 800, start a new course, and give it the towers (48, 14, 4), (56, 14, 1.5) and (64, 14, 8), which don't touch.
   - Right answer: the 8 m tower reads "fits 9.1–13 m", over "at 64 m". Help says to fit "the widths under its tower".
   - What it did: centered under that tower was "fits 2.6–6.5 m", right over "at 64 m". Those are the thin tower's widths, and all are too narrow for this one. Its own label was some 14 m to the right, under empty ground, with nothing to tie it to a tower.
   - At 360 by 740, after Done, it's also "2.6–6.5 m" that's under the 8 m tower. A screen reader's description is right.

### For the owner to decide

1. **Should Done ask before it clears a course's stars?** Only Help says that it will. Asking would also save the stars in bug 1 here, and in bug 2 of the first review.
2. **How narrow a phone has to fit?** At 280 px wide, the editor's Cancel runs 6 px off the screen. It can still be pressed.
