# Notes

README.md explains the words that are used here, and gives the program's limits.

## Rules that must always hold
1. The cradle is never planned outside a home during its private hours, in any stage: nothing is accepted that newly puts it there. That goes for every strip that the home has windows on, so for both sides of a corner apartment.
2. If a descent and private hours clash, whichever reached the server first stands, and the other is refused.
3. Nobody is shown private hours but the person who reserved them, and nobody who lives in the tower can ask which times they rule out.
4. Nobody else can reserve or release your private hours. Once accepted, they last until they're over, you release them, or you're moved out, which you're always told.
5. There's one cradle, so it's never booked for two strips at once.
6. Each stage is booked for the future, at the tower's pace.
7. Only supervisors change the tower, its apartments, who lives in them, and the descents.
8. Every apartment's windows are on the tower, and every resident's apartment exists.
9. A resident is shown exactly when each booked descent will be outside their home, and no other visit or stage.
10. A quarter hour is offered exactly when nothing is in its first stage's way, the rest can follow within a week, and any booked descent may be moved to that plan. A plan that's offered can be booked, and exactly that plan is.
11. No change to the tower gives a stage that's still to start a plan that the crew can't keep.
12. A home is saved with exactly the floor and strips that the supervisor gave.
13. What became of a descent stays in the history, unchanged.
14. A descent's stages pass every floor exactly once, from the top down, stop only at landings, and never overlap.
15. A late start is saved whole or changes nothing. It makes no visit earlier, and changes no other strip's descent.
16. When the form says that the tower was saved, it has just the landings that the form showed.
17. No home's floor or strips change without everyone who lives there being told, and no other resident is.
18. Each person sees and does only what this table gives them.

| Who | Sees | Does |
|-|-|-|
| A visitor | The sign-in form | Creates an account |
| A newcomer | Nothing about the tower | Says which apartment is theirs, and waits for a supervisor |
| A resident | The tower's description, their own home, when the cradle will pass it, and their own private hours | Reserves and releases private hours |
| A supervisor | The tower, apartments, residents, strips, starting times and descents | Records the tower and its apartments, moves people in and out, and books, moves, calls off and signs off descents, and says when one is starting late |
| An admin | What a supervisor sees | What a supervisor does, and gives out roles |

## Other rules

### Time
- Every date and time is Dubai's, wherever the reader is. The page goes by the server's clock, which it asks when it opens and then each minute. Until the first answer, it uses the device's.
- Times include their start and not their end, so hours that end at 09:00 don't clash with a cradle that arrives at 09:00.

### The tower and its apartments
- Floors count from 1, and a side's strips are numbered clockwise as seen from above.
- A tower has up to nine landings, on different floors from 2 to the top, given in any order. Each stage has to fit in a working day.
- Landings can be typed, with commas or spaces between. Enter adds just those to the ones that are chosen, and so does saving the tower. A floor that's given twice counts once. If the tower couldn't have them, the form says so, and nothing is added or saved. A floor in the field's list is only chosen by a click, or by the arrows and Enter.
- The number of floors and the landings can't change while any descent is booked.
- A change to the tower is refused whole if a booked stage that hasn't started, even of a descent that has, would then be off the tower's pace, outside working time or without time to move the cradle. The refusal names every such strip, in the order of those stages. A stage that has started keeps its times. A change may leave or ease a misfit that's already saved, but not worsen it.
- No two apartments have the same number, whatever its capitals or spaces. One can be repeated up the tower if its number starts with its floor, so that 504 gives 604 and 704. If any of those is taken, none is added.
- Two apartments may share a strip on one floor, since a cradle can span a wall.
- An apartment can't be given other windows if a booked descent would newly pass those in its private hours, and can't be removed while anyone lives in it.

### Residents and their private hours
- A person lives in one apartment, and has to be moved out of it before they're moved into another or made a supervisor.
- A newcomer whose request is declined is shown the question again. Confirming or declining is refused if the request has changed or been answered since the supervisor saw it.
- People who share a home each have their own private hours, and don't see each other's. A disabled account's hours last until it's moved out.
- Hours that end at or before the time that they start run into the next day. Reserving the same hours twice changes nothing, and hours that are wholly past are refused.
- Hours that clash with a booked descent are refused whole, even if they repeat and only one day clashes. The refusal says when the cradle comes. A cradle that has already gone by stops nothing.
- Hours that are reserved while the server's clock is fast can leave an old clash, with a descent that only seemed to be past. It stops nothing else, and the schedule and the strip's screen mark that descent "Clashes with private hours", with no name, floor or time, for as long as it does. A clash is only old if it's between the same stage and the same person's same hours, on the same floor. So more hours over it are refused, and so is giving that home another floor that still clashes.

### Offers and booking
- Strips that have never been cleaned come first, and then the rest by the day of their last cleaning. Ties go north, east, south, west, and then by number.
- A stage is free if it starts within the next year, is in working time, passes none of its own floors in their private hours, and leaves time to move the cradle before and after every stage of any other descent.
- Working time is the working hours of a working day. From 15 June to 15 September it leaves out 12:30 to 15:00, which is the UAE's midday break, unless a supervisor turns that off. A stage that's too long for either side of the break gets no time all summer.
- Only the way down is planned, since the cradle goes back up empty. During a stop it's outside nobody's home, and other strips may use it.
- A stage that's called off or replaced after its start counts as having had the cradle until then. A descent needs no time to move after its own replaced stages, however it's moved or started late, but a new descent of that strip does.
- The supervisor chooses only the first stage's time. It's offered on the quarter hour, though the server also accepts any other free minute. Each later stage starts the minute that the one before ends if it's free then, and otherwise at the first later quarter hour when it is. If any wouldn't start within 168 hours of the chosen time, inclusive, that time isn't offered: "That descent couldn't be finished within a week."
- An offered time is marked if the stages that it plans have a stop between them. When the rest is moved, a stop before the chosen time doesn't count.
- The plan that the supervisor was shown is booked if all its stages are still free, even if one could now start sooner, and is otherwise refused whole. If the plan for the chosen time changes while it's on the screen, the old one stays there until they ask for the new one.

### A booked descent
- A strip has one booked descent at a time. It can be called off at any time, and signed off as cleaned once its last stage has ended. That stage's day becomes the strip's last cleaning, unless a later one is recorded.
- A descent can be moved whole just while its first stage is in the future, which a late start can make it again. Otherwise no time is offered, even one that's already chosen, and the move is refused: "That descent has started, so it can't be moved whole."
- The rest can be moved from any stage after the first, even one that has started or ended. The earlier stages keep their times and their pace. The rest is planned as a new descent is, from a future time that's no earlier than their end.
- The plan that's booked is never offered as a move, of the whole descent or the rest.
- A stage starts late by 1 to 60 whole minutes, as often as needed. Earlier stages stay as they are. Each later one keeps its time, unless the one before would now end after that, and then starts the minute that one ends. Only the stages that shift have to be free, and neither quarter hours nor the 168 hours apply. It's refused if the descent has changed since the supervisor saw it.
- After a move or a late start, the history keeps the old plan as moved. The schedule shows its latest 500 plans, going by their last stages.
- The schedule, its history, the strip's screen and the crew's sheet show every stage and stop, but never why it stops.

### The three kinds of notice
Each is on its reader's first screen, and none is mailed.
- **A move out.** Whoever is moved out, with private hours or without, is told from which apartment and on what day, and that any hours ended then. Nobody else sees that. It stays until they dismiss it, even if they're moved in again or made a supervisor. A later move out replaces it, and dismissing the earlier one doesn't hide that.
- **A home edit.** When a home's floor or strips change, each person who lives there then has one notice, with private hours or without. It gives the day of the latest change, and the floor and strips from before the first that they haven't dismissed, and says that their hours cover only the windows that they have now. It stays until they dismiss it or are moved out, even if the home is put back, and dismissing never hides a change that they haven't seen. A new number alone tells nobody.
- **A visit that was moved or called off.** The resident is told until that visit's own day is over, unless it kept its time or is booked again for the same time. Then they only see what last became of it. Each strip shows only the notice for its latest change.
- On a screen of 390 by 664, a resident's next visit's time shows without scrolling, however many notices they have. Those about their visits and their home's windows come below it.
