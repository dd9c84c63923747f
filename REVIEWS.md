# Reviews

## 9 January 2027, of a1b6332

One small bug, on the page. I found no lost data, no leak of private hours, and no plan that passes a home in them.

The cases use the tickets' tower: 10 floors at 6 minutes, with 501 on floor 5 and 802 on floor 8. N2 is booked for Wednesday 3 March at 09:00.

### Bug: a supervisor is wrongly told that a descent "can only be called off"
- **Input.** At 08:59 on Wednesday, press "Move" on N2's screen. At 09:01, choose 11:00 and press "Move to 11:00". It's the same with landings and without.
- **Right answer.** Once the descent has started, no time is offered for moving it whole, since a plan that's offered can be booked (NOTES.md, rule 10). A refusal doesn't say that calling off is the only choice, since it can start late, and with landings the rest can be moved.
- **What it did.** It went on showing the later times as free, with the button enabled, and then refused: "That descent has started, so it can only be called off." Starting 10 minutes late on that same screen was then accepted. A supervisor who believes the message calls off a descent for nothing.

### For the owner to decide
Each of these follows NOTES.md, and could still hurt someone.
1. **Private hours can rule out every late start.** With no landings, 501 has 09:36–12:00 private. At 09:02, every delay from 1 to 60 minutes is refused, and "Move" has gone. Unless the supervisor calls it off, 501 is still told 09:30–09:36, and a late crew arrives in their private hours. The refusal doesn't say what to do. This is NOTES.md's first open question.
2. **A late start can shift a visit by far more than the minutes entered.** With no landings, the pace is changed to 12 at 09:02. Starting 5 minutes late then gives 09:05–11:05, and moves 501 from 09:30 to 10:05. The dialog shows no new times before it saves. This is the second open question.
3. **A short first stage can be missed for good.** With landings at 8 and 4, a crew that hasn't set off by 09:18 can't start floors 10–8 late, or have them moved. Only calling off the whole descent plans them again.
4. **A visit that has taken place is said to be called off.** With those landings, the descent is called off at 09:50. 802 is told that its 09:12–09:18 visit was called off, though that stage had ended.
5. **Correcting a home's floor changes its visit with no notice.** With those landings, 501 is edited to floor 7. Its resident's visit goes from 09:30 to 09:18, and nothing says that it changed.
6. **Numbers that read alike are different apartments.** Beside 501, both ٥٠١ and 501 followed by an invisible right-to-left mark were added.

### What I tried
- **The page, in scenes.** Late starts, a move and a calling off in turn on one screen, and a late start while the rest was being moved. Lost and slow replies, and pressing again. Going back between two strips with a time chosen. A resident's screen and half-filled form over midnight. A supervisor demoted with a screen open. The phone layout, and the crew's sheet for 200 floors in print styles.
- **The built server.** A stranger and a resident on supervisors' calls, a forged plan, 16 identical late starts at once, and 600 in turn. The years 0 and 9999, and landings at floor 2 and the top. A kill and restart, a second server on the same data, a journal cut in half, and a resident's address as ADMIN_EMAIL.
- **Size.** test/largest_tower.py with 1,100 residents. The slowest call was the list of strips, at 0.9 seconds.

## 9 January 2027, of 004f7cd

Two bugs, both in the Tower screen's Landings field. I found no leak of private hours, and no plan that passes a home in them. The review above tried the page in scenes and on new data, so this one used the built server in Chromium, with key presses and clicks, and data from earlier releases.

### Bug 1: a landing that's typed isn't saved, though the page says that it is
- **Input.** On the Tower screen, with 10 floors and no landings, type 8 in Landings and press "Save tower". It's the same after Tab, and with "8, 4".
- **Right answer.** The landing is saved, or the form says that it has to be chosen from the list. Every other field there saves what it shows.
- **What it did.** It said "The tower has been saved.", and the field went on showing 8, but the saved tower had no landings. Descents are then planned as one ride. Once one is booked, the landings can't be put right until it's called off or signed off.

### Bug 2: typing a landing's floor and Enter can add another floor
- **Input.** With 45 floors, type 4 in Landings, press Enter, and save.
- **Right answer.** A landing at floor 4, which is just what was typed, and is in the list.
- **What it did.** It added and saved floor 45. With 30 floors, 2 gave 29, and with 120 floors, 10 gave 109. The wrong floor does show in the field, but if it's missed, the crew can be planned to step off where there's no landing.

### For the owner to decide
Each of these follows NOTES.md, and could still mislead a resident.
1. **Old times push the real one off a phone's screen.** Each late start adds a "was moved" notice above "Expect the cradle", and none can be dismissed or gives the new time. On a screen of 390 by 664, after six late starts of 5 minutes, the resident has to scroll past six old times to read the right one.
2. **A resident isn't told when a window stops being private.** 501 has every hour private, and is edited from N2 and E1 to just N2. E1 can then be booked past floor 5. The resident's hours are listed as before, with "No visit is planned", and only "Your windows" has changed. You've settled that edits aren't limited, but not whether the resident is told, as they are of a move out.

### What I tried
- **Forms.** The tower, with two people editing it, and apartments, hours and a last cleaning, with half-typed dates, short and long years, and a browser in another time zone. "1.5", "+5" and "٥" as minutes late. Odd addresses for a strip's screen, and double clicks on "Confirm".
- **Accounts.** Joining by a code, and resetting a password. Inviting again, or withdrawing, an admin, a resident and someone already moved in. Moving in by the keyboard. Signing out with a second tab open and going back, and a session that ends under an open dialog.
- **Time.** A restart while a booking was being sent. In scenes, a stage that ends while its "Starting late" is open, and signing off after a late start. A fast clock still deletes hours, as README.md says and the owner has accepted.
- **Upgrades.** Data saved by a1def04, f35c37e and c4f1596 kept its hours, visits, notices and history, and its descents could start late. `stet release` passed. I couldn't try backups, or the verifying in `--verify`, since Stet's tools for those weren't installed.
- **Size.** The largest tower with 96 descents and 576 late starts. Strips, Schedule, Apartments and People each opened in under half a second. With six lists of strips open and no free time, reserving and releasing took 12 ms at most.
