# Notes

## Open questions
- **Should the plan that's booked be offered when it's being moved?** It was, and choosing it was always refused. The ticket says both that a time that's offered can be booked, and that moving the rest is unchanged. Here it isn't offered, for the whole descent or the rest of it (rule 10). Every move that was accepted still is.

## Rules that must always hold
1. The cradle is never planned outside a home during its private hours, in any stage: nothing is accepted that newly puts it there. That goes for every strip that the home has windows on, so for both sides of a corner apartment.
2. If a descent and private hours clash, whichever reached the server first stands, and the other is refused.
3. Nobody is shown private hours but the person who reserved them.
4. Nobody else can reserve or release your private hours. Once accepted, they last until they're over, you release them, or you're moved out, which you're always told.
5. There's one cradle, so it's never booked for two strips at once.
6. Each stage is booked for the future, at the tower's pace.
7. Only supervisors change the tower, its apartments, who lives in them, and the descents.
8. Every apartment's windows are on the tower, and every resident's apartment exists.
9. A resident is shown exactly when each booked descent will be outside their home, and no other visit or stage.
10. A quarter hour is offered exactly when nothing is in its first stage's way, the rest can follow within a week, and any booked descent may be moved to that plan. A plan that's offered can be booked, and exactly that plan is.
11. Nobody who lives in the tower can ask which times private hours rule out.
12. No change to the tower gives a stage that's still to start a plan that the crew can't keep.
13. A home is saved with exactly the floor and strips that the supervisor gave.
14. What became of a descent stays in the history, unchanged.
15. A descent's stages pass every floor exactly once, from the top down, stop only at landings, and never overlap.
16. A late start makes no visit earlier, and changes no other strip's descent.
17. A late start is saved whole, or changes nothing.
18. When the form says that the tower was saved, it has just the landings that the form showed.
19. No home's floor or strips change without everyone who lives there being told, and no other resident is.

| Who | Sees | Does |
|-|-|-|
| A visitor | The sign-in form | Creates an account |
| A newcomer | Nothing about the tower | Says which apartment is theirs, and waits for a supervisor |
| A resident | The tower's description, their own home, when the cradle will pass it, and their own private hours | Reserves and releases private hours |
| A supervisor | The tower, apartments, residents, strips, starting times and descents | Records the tower and its apartments, moves people in and out, and books, moves, calls off and signs off descents, and says when one is starting late |
| An admin | What a supervisor sees | What a supervisor does, and gives out roles |

## Other rules
- Every date and time is Dubai's, wherever the reader is. The page goes by the server's clock, which it asks when it opens and then each minute.
- Floors count from 1. A strip is named by its side and its place on that side, counting clockwise as seen from above, such as N1.
- A tower has up to nine landings, on different floors from 2 to the top, given in any order. The crew can step off after cleaning such a floor, so landings at 8 and 4 divide ten floors into the stages 10–8, 7–4 and 3–1. With none, a descent is one stage. Each stage has to fit in a working day.
- Landings can be typed, with commas or spaces between. Enter adds just those to the ones that are chosen, and so does saving the tower. A floor that's given twice counts once. If any isn't from 2 to the top, or there would be more than nine, the form says so, and nothing is added or saved. A floor in the field's list is only chosen by a click, or by the arrows and Enter.
- Only the way down is planned, since the cradle goes back up empty. During a stop it's outside nobody's home, and other strips may use it.
- Times include their start and not their end, so hours that end at 09:00 don't clash with a cradle that arrives at 09:00.
- Private hours are for one day, or repeat on chosen weekdays. If they end at or before the time that they start, they run into the next day.
- Private hours have no limit on their length, so one resident can keep the cradle off a strip. A disabled account's hours last until it's moved out.
- Supervisors aren't shown private hours, but are trusted. They see which starting times aren't free and their edits to a home aren't limited, so they could work its hours out. The resident's screen says so.
- Reserving the same hours twice changes nothing, and hours that are wholly past are refused.
- Private hours that clash with a booked descent are refused whole, even if they repeat and only one day clashes. The refusal says when the cradle comes.
- Only what's still to come can clash. A cradle that has already gone by stops nothing.
- Hours that are reserved while the server's clock is fast can clash with a descent that only seemed to be past. Such a clash stops nothing else. The schedule and the strip's screen mark that descent "Clashes with private hours", with no name, floor or time, for as long as it does.
- A clash is only old if it's between the same stage and the same person's same hours, on the same floor. So more hours over it are refused, and so is giving that home another floor that still clashes.
- A person lives in one apartment, and has to be moved out of it before they're moved into another or made a supervisor.
- Whoever is moved out, with private hours or without, is told on their first screen from which apartment and on what day, and that any hours ended then. Nobody else sees that. It stays until they dismiss it, even if they're moved in again or made a supervisor. A later move out replaces it, and dismissing the earlier one doesn't hide that.
- When a home's floor or strips change, everyone who lives there then is told on their first screen, with private hours or without. Each has one notice at most. It gives the day of the latest change, and the floor and strips from before the first that they haven't dismissed, and says that their hours cover only the windows that they have now. It stays until they dismiss it or are moved out, even if the home is put back, and dismissing never hides a change that they haven't seen. A new number alone tells nobody.
- A newcomer whose request is declined is shown the question again. Confirming or declining is refused if the request has changed or been answered since the supervisor saw it.
- The schedule's history shows the latest 500 descents, going by their last stages.
- People who share a home each have their own private hours, up to 50, and don't see each other's.
- Strips that have never been cleaned come first, and then the rest by the day of their last cleaning. Ties go north, east, south, west, and then by number.
- Starting times are offered on the quarter hour, up to a year ahead. A stage is free if it starts within that year, is in working time, passes none of its own floors in their private hours, and leaves time to move the cradle before and after every stage of any other descent. A stage that's called off or replaced after its start counts as having had the cradle until then. A descent needs no time to move after its own replaced stages, however it's moved or started late, but a new descent of that strip does. The server also accepts a free minute between quarter hours as the chosen time, if a call asks for one.
- The supervisor chooses only the first stage's time. Each later stage starts the minute that the one before ends if it's free then, and otherwise at the first later quarter hour when it is. If any wouldn't start within 168 hours of the chosen time, inclusive, that time isn't offered: "That descent couldn't be finished within a week."
- An offered time is marked if the stages that it plans have a stop between them. When the rest is moved, a stop before the chosen time doesn't count.
- The plan that the supervisor was shown is booked if all its stages are still free, even if one could now start sooner, and is otherwise refused whole. If the plan for the chosen time changes while it's on the screen, the old one stays there until they ask for the new one.
- The schedule, its history, the strip's screen and the crew's sheet show every stage and stop, but never why it stops.
- From 15 June to 15 September, no stage runs between 12:30 and 15:00, which is the UAE's midday break. A supervisor can turn that off. A descent only pauses at landings, so a stage that's too long for either side of the break gets no time all summer.
- A strip has one booked descent at a time. It can be moved whole until it starts, called off at any time, and signed off as cleaned once its last stage has ended. That stage's day becomes the strip's last cleaning.
- Once a descent has started, no time is offered for moving it whole, even one that's already chosen, and such a move is refused: "That descent has started, so it can't be moved whole." The plan that's booked is never offered as a move.
- While it's booked, a descent can be moved from any stage after the first, even one that has started or ended. The earlier stages keep their times and their pace. The rest is planned as above, at the tower's current pace, from a future time that's no earlier than their end, and its 168 hours count from that time. The history keeps the old plan as moved.
- Any booked stage that hasn't ended can start late, by 1 to 60 whole minutes, as often as needed. Earlier stages stay as they are. Each later one keeps its time, unless the one before would now end after that, and then starts the minute that one ends. Neither quarter hours nor the 168 hours apply. The history keeps the old plan as moved.
- A late start is refused if the descent has changed since the supervisor saw it, or if a stage that it shifts isn't free, for the reason that a booking would be. A stage that shifts takes the tower's current pace. A stage that keeps its time isn't judged again. Once a late first stage is in the future again, the descent can be moved whole.
- A change to the tower is refused whole if a booked stage that hasn't started, even of a descent that has, would then have another pace than the tower's, fall on a day off, outside working hours or in the midday break, or have too little time to move the cradle before or after it, judged as for a new booking. The refusal names every such strip, in the order of those stages. A stage that has started keeps its times. A change may leave or ease a misfit that's already saved, but not worsen it.
- The number of floors and the landings can't change while any descent is booked.
- An apartment can't be given other windows if a booked descent would newly pass those in its private hours, and can't be removed while anyone lives in it.
- No two apartments have the same number, whatever its capitals or spaces. One can be repeated up the tower if its number starts with its floor, so that 504 gives 604 and 704. If any of those is taken, none is added.
- Two apartments may share a strip on one floor, since a cradle can span a wall.
- Residents are told on their page, and not by mail. They see that their visit was moved or called off until that visit's own day is over, unless it kept its time or is booked again for the same time. Then they only see what last became of it. Of those notices, each strip shows only the one for its latest change.
- On a screen of 390 by 664, a resident's next visit's time shows without scrolling, however many notices they have. Those about their visits and their home's windows come below it.
