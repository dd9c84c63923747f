# Cradle Descents

A window cleaning planner for a tower in Dubai. It works out when the cradle passes each floor, and fits descents round residents' private hours.

- **Supervisors** record the tower and its apartments, see which strips have waited longest, and book one of the starting times that disturb nobody. If the tower has landings, a descent goes down in stages, and stops at a landing until the next is free, and the times that give such a stop are marked. They can print a descent's times for the crew, say that a stage is starting late, move the descent or the rest of it, call it off or sign it off.
- **Residents** see when the cradle will be at their own windows, and reserve private hours for one day or every week. They're told if their home's floor or strips change.

NOTES.md has the rules, and any question that's still open.

## Its limits

- A late start is refused if it would pass a home in its private hours, or leave too little time to move the cradle to or from another strip. **A crew whose late start is refused must wait while the descent is moved or called off.** Once it has started, only the stages after the first can be moved.
- A stage that starts late takes the tower's current pace. If that has changed, a visit can shift by more or less than the minutes that were entered.
- A stage that has ended can't start late.
- Calling off a descent tells even a home whose time has passed that day, since nobody knows how far the crew got.
- Apartment numbers that only look alike, such as 501 and ٥٠١, are different apartments.

## Starting it

    ADMIN_EMAIL=you@example.com ADMIN_PASSWORD=… stet run --watch

Open http://127.0.0.1:8081, sign in, and set up the tower and its apartments. Residents create their own accounts and say where they live, and you confirm that under People. `stet run` prints the mail that it would send, and needs Node 22.15 or later. Admins make supervisors, and can demote or disable each other.

To check a change, run `stet prove --thorough` and `stet test --thorough --scripts`.

## What's proved

These hold for every change to the data, including any kind that's added later (src/state.stet):
- **The main rule:** from the present on, the cradle is never planned outside a home, on any of its strips, during its private hours, unless the server's clock has gone back. For an edit to an apartment, this is checked on every call.
- If a clock that was put back has left such a clash, no change adds another, and the old one never makes the main rule refuse a change.
- A stage is only booked, or shifted by a late start, when it's free (src/free_times.stet). A free stage starts within the next year, goes at the tower's pace, fits a working day, keeps any midday break and passes no home in its private hours. It also leaves time to move the cradle to and from any other descent, even one that was called off or replaced under way.
- Unless it's late, a stage starts within 168 hours of the chosen time.
- The cradle is never booked for two strips at once.
- A booked descent passes every floor exactly once, from the top down. Its stages never overlap, and end at just the tower's landings and floor 1, so the landings can't change under it. The stages' order and times are checked whenever a descent is made or read (share/descent.stet).
- No change leaves a stage that's still to start off the tower's pace, outside working time or without time to move the cradle, unless it already had that fault.
- A strip has at most one booked descent. It can't stop being booked without a new row in the history, which says when that was.
- No row of the history is ever changed or removed, and one is only added for a descent that has just stopped being booked.
- Only supervisors and admins change the tower, apartments, who lives in them, descents and cleanings.
- Your private hours only change when you reserve or release some, or are moved out.
- Whoever is moved out has a notice saved, with that apartment's number and the time. Only they can dismiss it, and only a later move out replaces it. The exception is an invitation that's withdrawn, which leaves no account to tell.
- When a home's floor or strips change, everyone who lives there has a notice saved, with that time, and the floor and strips from before the first change that they haven't dismissed. Nobody else gets one, and a new number alone gives none. It only goes when they dismiss it or are moved out, and never stays after a move out.
- An apartment is never altered as a side effect of another change.
- Every apartment's windows are on the tower, and every resident's apartment exists.

These hold for a resident's calls:
- New hours are accepted exactly when they aren't over, clash with no booked descent and are within the limit of 50. The main rule then protects them. Asking again for hours that you have changes nothing.
- Reserving keeps all your other hours that aren't over, and releasing removes just the ones that you name. Hours count as over only when they cover no minute from the present on. Your list has all those that aren't, and no others.
- You're sent one visit for each booked descent that passes your home, and no other, soonest first. Each has that descent's strip, and just the minutes that it's outside.
- You're sent at most one notice for each strip, of a visit that was moved or called off.
- The notices of a move out and of a change to your home that you're sent are your own. Dismissing either is refused exactly when the one that's saved isn't the one that you saw.
- Your home, your list of hours, reserving and releasing each give the same reply or refusal, whatever anyone else's private hours are (src/secrecy.stet).

These hold for a supervisor's calls:
- A home that's added, repeated up the tower or edited is saved with exactly the floor and strips that were given, and no other home changes. The list of apartments has each as it's saved. The tower is saved as it was given, too, and only if its landings are different floors from 2 to the top.
- A strip's week offers a quarter hour exactly when its stage is free and each later one finds a time within the week, unless that gives the plan that's booked, or would move the whole of a descent that has started. The plan that comes with it has each later stage at the end of the one before if it's free then, and otherwise at the first quarter hour when it is.
- Unless the time or something else has changed meanwhile, every plan that's offered can be booked, or the strip's descent moved to it (src/offers.stet). A whole descent can only be moved before its planned start, and the rest of one at any time. Exactly the plan that's sent is saved, or else it's refused.
- Moving the rest leaves the earlier stages as they were, and puts the old plan in the history as moved.
- A late start is accepted exactly when the booked plan is the one that the supervisor saw, the stage hasn't ended, every stage that shifts is free, and no visit would be earlier.
- The late stage starts later by just the minutes that were given, and earlier ones stay. Each later one keeps its time, or starts as the one before ends. A stage that shifts takes the tower's current pace, so if that has changed, a visit can move by more or less than those minutes.
- A late start changes no other strip's descent, and makes no visit earlier. If the tower's pace has become faster, the visits are checked on every call.
- A late start saves the new plan and puts the old one in the history as moved, or else changes nothing.
- A descent can be called off whenever it's booked, and signed off exactly when its last stage has ended. Signing off makes that stage's day the strip's last cleaning, unless a later one is recorded.
- The server reports a booked descent as clashing exactly while it still clashes with someone's private hours.
- The list of strips has every strip of the tower with its last cleaning, longest-neglected first.

The compiler also checks that saved hours are only read in three ways: for their owner, by the checks after each change, and to answer whether a descent would pass a home in them (src/main.stet). Any account that lives in the tower is proved to be refused those answers. Supervisors get them, and could work out a home's hours from them.

### Where the proofs stop
- They're about calls that return or are refused, and not ones that panic. They rely on sign-in naming the right caller, and on Stet's store saving each change whole, one at a time.
- They go by the server's clock. If it runs fast, hours may be deleted before they're really over, or accepted though a descent will pass in them, which is then marked on the schedule. The tower can also be changed from under a descent that only seems to have started.
- They start from a new server. Rows that another release saved are tested at a start, by `State.invariants`, which doesn't include the main rule.
- They take who lives where, and who is a supervisor, as saved. Moving someone into the right apartment, and giving out roles, are only tested.
- They end at the server's reply, so nothing on the page is proved.

## What's checked as it runs

- That only a supervisor changes someone else's name or request. This isn't proved.
- The main rule and most of the others in src/state.stet, which are tested again after each change. A change that breaks one saves nothing.

## What's only tested

- Turning the server's clock, and the times that people enter, into minutes in Dubai.
- The reason that's given for a time that isn't offered, or a late start that's refused. A slow model checks what's in the way, and each plan, with landings, kept stages, weekly and overnight hours, other descents, days off and the midday break.
- That a change to the tower is accepted unless it upsets a descent, which strips a refusal names, and that a stage that already doesn't fit can't be made worse. A slow model checks which stages are upset.
- That a tower is refused if a stage wouldn't fit in its working day.
- That a descent that was saved before there were landings is read as one stage.
- That a descent's own replaced stages are told from an earlier descent's, through any run of late starts and moves. The proofs go by when each began (share/descent.stet).
- Which offered times are marked as having a stop.
- The first free time that's shown beside each strip, and the order of strips that tie. The planner is proved to find the earliest time, but not that the list shows it.
- That the schedule, its history, the strip's screen and the crew's sheet are sent the descents as they're saved.
- Recording a strip's last cleaning by hand.
- Telling residents of a visit that was moved or called off, that those notices give away no other stage, and the order of their hours. A slow model checks that each strip's notice is the one for its latest change.
- That each change to a home makes its notice differ from the last, even at the same instant, so that a late dismissal can't hide it.
- That when calls arrive together, they're answered as if one came first. The simulated races try a dozen or so orders each.
- That no other route tells a neighbor about private hours, a move out or a change to a home, and that a supervisor can't also be a resident.
- That an old clash doesn't stop an apartment from being added or edited.
- That a newcomer's request is only answered as the supervisor saw it.
- That the screens go by the server's clock. Until it first answers, they use the device's.
- Speed. With nine landings, 10,000 reservations behind every strip and no free time, the list of strips takes under a second.
- That Enter adds just the landings that were typed, and that the tower is saved with just those that its form shows. Both are tried with generated entries.
- That a phone shows the next visit's time without scrolling, with up to 96 strips' notices.
- Accounts, lost replies, crashes, and everything on the page.

A search also sends generated calls to each route, looking for a panic or a broken rule. It can't follow a mailed code, so only scenes test choosing a password by a link.

Nothing knows where the cradle really is, so the supervisor has to say when a crew is starting late. A late stage is planned again from its top floor. The data folder isn't encrypted, so whoever runs the server can read private hours.

## The code

- share/ has the times and types that both sides use. Start with descent.stet and private_hours.stet.
- src/ is the server. state.stet has the data and its rules, access.stet says who may see what, privacy.stet holds the main rule, free_times.stet says when a stage may start, and planner.stet finds those times.
- site/ is the page. It uses Stet's look, data tables, dialogs, tabs, menus, toasts, tooltips and combobox. It leaves the combobox's MultiSelect, since that keeps its text to itself and has Enter pick its first option, so the Landings field puts chips beside a plain Combobox. It also leaves the range slider, since private hours can run past midnight, and extra/zoomable, since the drawing of the tower wraps to fit and has no finer detail.

## Putting it online
For a hosting service, run `stet release --verify --target x86_64-linux-gnu` and then `stet deploy docker`, which adds a Dockerfile and out/backup. Ship everything in out/, and give it these settings. `stet doc DEPLOY BACKUPS` has the rest.
- HOST=0.0.0.0 serves other machines, and PORT is 8080 by default. HOSTS lists the names that people call it by, separated by commas, such as notes.example.com or a router's nas.lan or nas.fritz.box. The server refuses any other, apart from an address or a local name such as localhost.
- STET_BEHIND_PROXY=https says that a proxy in front of it handles TLS. With no proxy, as on a local network, set it to `none`. Passwords and cookies then travel unencrypted.
- DATA is the folder that it saves in, which has to be on a disk that lasts. After the first start, set DATA_THERE=1, so that it won't start empty if that disk is missing. Back it up with `out/backup --from FOLDER --to NEW_FOLDER`, and never with cp.
- ADMIN_EMAIL and ADMIN_PASSWORD add an admin. Use an address that's yours, since its mail can reset the password. If no admin can sign in, a new address adds another.
- SMTP is the mail relay's HOST:PORT, and SMTP_LOGIN is user:password@HOST if it needs a login. MAIL_FROM is the sender's address, and SITE_URL is where a mail's links lead.
