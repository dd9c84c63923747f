# Notes

## Open questions
- **May a change to the tower make a saved misfit worse?** The ticket says that a misfit that's already saved stops no other change. Here that lets through any change that leaves it as it is, or eases it. One that adds to it is still refused, as it would be if the descent had fitted: a third pace, a day off, shorter hours, the break or a longer move. The alternative is to ignore such a descent altogether.

## Rules that must always hold
1. The cradle is never planned outside a home during its private hours: nothing is accepted that newly puts it there. That goes for every strip that the home has windows on, so for both sides of a corner apartment.
2. If a descent and private hours clash, whichever reached the server first stands, and the other is refused.
3. Nobody is shown private hours but the person who reserved them.
4. Nobody else can reserve or release your private hours. Once accepted, they last until they're over, you release them, or you're moved out, which you're always told.
5. There's one cradle, so it's never booked for two strips at once.
6. A descent is booked for the future, from the top floor, at the tower's pace.
7. Only supervisors change the tower, its apartments, who lives in them, and the descents.
8. Every apartment's windows are on the tower, and every resident's apartment exists.
9. A resident is shown exactly when each booked descent will be outside their home, and no other visit.
10. A quarter hour is offered exactly when nothing is in its way, and a time that's offered can be booked.
11. Nobody who lives in the tower can ask which times private hours rule out.
12. No change to the tower gives a descent that's still to start a plan that the crew can't keep.
13. A home is saved with exactly the floor and strips that the supervisor gave.
14. What became of a descent stays in the history, unchanged.

| Who | Sees | Does |
|-|-|-|
| A visitor | The sign-in form | Creates an account |
| A newcomer | Nothing about the tower | Says which apartment is theirs, and waits for a supervisor |
| A resident | The tower's description, their own home, when the cradle will pass it, and their own private hours | Reserves and releases private hours |
| A supervisor | The tower, apartments, residents, strips, starting times and descents | Records the tower and its apartments, moves people in and out, and books, moves, calls off and signs off descents |
| An admin | What a supervisor sees | What a supervisor does, and gives out roles |

## Other rules
- Every date and time is Dubai's, wherever the reader is. The page goes by the server's clock, which it asks when it opens and then each minute.
- Floors count from 1. A strip is named by its side and its place on that side, counting clockwise as seen from above, such as N1.
- Only the way down is planned, since the cradle goes back up empty.
- Times include their start and not their end, so hours that end at 09:00 don't clash with a cradle that arrives at 09:00.
- Private hours are for one day, or repeat on chosen weekdays. If they end at or before the time that they start, they run into the next day.
- Private hours have no limit on their length, so one resident can keep the cradle off a strip. A disabled account's hours last until it's moved out.
- Supervisors aren't shown private hours, but are trusted. They see which starting times aren't free and their edits to a home aren't limited, so they could work its hours out. The resident's screen says so.
- Reserving the same hours twice changes nothing, and hours that are wholly past are refused.
- Private hours that clash with a booked descent are refused whole, even if they repeat and only one day clashes. The refusal says when the cradle comes.
- Only what's still to come can clash. A cradle that has already gone by stops nothing.
- Hours that are reserved while the server's clock is fast can clash with a descent that only seemed to be past. Such a clash stops nothing else. The schedule and the strip's screen mark that descent "Clashes with private hours", with no name, floor or time, for as long as it does.
- A clash is only old if it's between the same descent and the same person's same hours, on the same floor. So more hours over it are refused, and so is giving that home another floor that still clashes.
- A person lives in one apartment, and has to be moved out of it before they're moved into another or made a supervisor.
- Whoever is moved out, with private hours or without, is told on their first screen from which apartment and on what day, and that any hours ended then. Nobody else sees that. It stays until they dismiss it, even if they're moved in again or made a supervisor. A later move out replaces it, and dismissing the earlier one doesn't hide that.
- A newcomer whose request is declined is shown the question again. Confirming or declining is refused if the request has changed or been answered since the supervisor saw it.
- The schedule's history shows the latest 500 descents.
- People who share a home each have their own private hours, up to 50, and don't see each other's.
- Strips that have never been cleaned come first, and then the rest by the day of their last cleaning. Ties go north, east, south, west, and then by number.
- Starting times are offered on the quarter hour, up to a year ahead. A descent has to fit in a working day, and leave time to move the cradle before and after any other. One that's called off after its start counts as having had the cradle until then. The server also accepts a free minute between quarter hours, if a call asks for one.
- From 15 June to 15 September, no descent runs between 12:30 and 15:00, which is the UAE's midday break. A supervisor can turn that off. A descent doesn't pause for the break, so one that's too long for either side of it gets no time all summer.
- A strip has one booked descent at a time. It can be moved until it starts, called off at any time, and signed off as cleaned once it has ended.
- A change to the tower is refused whole if a booked descent that hasn't started would then have another pace than the tower's, fall on a day off, outside working hours or in the midday break, or have too little time to move the cradle before or after it, judged as for a new booking. The refusal names every such strip, soonest first. A descent that has started keeps its times, and a misfit that's already saved stops no other change.
- The number of floors can't change while any descent is booked.
- An apartment can't be given other windows if a booked descent would newly pass those in its private hours, and can't be removed while anyone lives in it.
- No two apartments have the same number, whatever its capitals or spaces. One can be repeated up the tower if its number starts with its floor, so that 504 gives 604 and 704. If any of those is taken, none is added.
- Two apartments may share a strip on one floor, since a cradle can span a wall.
- Residents are told on their page, and not by mail. They see that a descent was moved or called off until the day that it was planned for is over, unless it's booked again for the same time. Then they only see what last became of it.
