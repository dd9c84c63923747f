# Cradle Descents

This web app plans the window cleaning of a tower in Dubai. The cleaners ride down the outside of the tower in a hanging cradle, so they pass close by people's homes. Residents reserve *private hours*, for one day or every week, when they don't want the cradle outside. The app offers the supervisor only the starting times that disturb nobody, and then shows each resident when to expect the cradle.

It uses a few words of its own:
- A **strip** is one column of windows, from the roof to the ground. It's named by its side of the tower and its place there, so N2 is the second on the north side. A corner apartment has windows on two sides.
- A **descent** is the cradle's trip down one strip. It spends the same number of minutes at each floor, which is the tower's **pace**.
- A **landing** is a floor where the crew can step off once they've cleaned it, and go on later.
- A **stage** is the part of a descent that's ridden without a break. Landings at 8 and 4 divide ten floors into the stages 10–8, 7–4 and 3–1. With no landings, a descent is one stage.
- A **stop** is a wait at a landing until the next stage can start.
- A **visit** is the few minutes when a descent is outside one home.

The supervisor records the tower and its apartments, sees which strips have waited longest, and books descents. They can then print a descent's times for the crew, say that a stage is starting late, move the descent or the rest of it, call it off, or sign it off as cleaned. Residents are told on their page if a visit is moved or called off, if their home's floor or strips change, or if they're moved out.

## Try it

You need Stet, and Node 22.15 or later. In a new checkout, this starts an empty server with one admin, who can do all that a supervisor does:

    ADMIN_EMAIL=admin@example.com ADMIN_PASSWORD=a-password stet run --watch

1. **Describe the tower.** Open http://127.0.0.1:8081, sign in with that address and password, and press "Set up the tower". Enter `10` for Floors, `8, 4` for Landings and `6` for Minutes per floor, and press "Save tower".
2. **Add an apartment.** Under Apartments, press "Add apartments". Enter `501` for Number and `5` for Floor, choose the windows N2 and E1, and press "Add".
3. **Join as its resident.** Open the same address in a private window, and press "Create an account". Enter `ann@example.com`, a name and a password, and press "Join". The server prints its mail in the terminal, so copy the code from there and press "Join" again. Then enter `501`, and press "Ask the supervisor".
4. **Let her in.** As the admin, open People and press "Confirm".
5. **Reserve private hours.** As Ann, press "Every week", choose Wed, enter `09:00` for From and `11:00` for To, and press "Reserve".
6. **Book a descent round them.** As the admin, open Strips and choose N2. Press the arrow for a later week, and choose Wednesday and then 09:00. The plan waits at a landing until Ann's hours are over, though your date will differ:

       Floors 10–8: Wed 10 Mar, 09:00–09:18
       Stop at floor 8 until Wed 10 Mar, 11:00
       Floors 7–4: Wed 10 Mar, 11:00–11:24
       Floors 3–1: Wed 10 Mar, 11:24–11:42

   Press "Book 09:00".
7. **See the visit.** Ann's page now says:

       Expect the cradle
       Wed 10 Mar, 11:12–11:18
       at your north window (N2)

The server saves all this in the folder data/, so delete that to start again. Under People, admins can make supervisors, and can demote or disable each other.

## Its limits

- Nothing knows where the cradle really is, so the supervisor has to say when a crew is starting late. A late stage is planned again from its top floor, and a stage that has ended can't start late.
- A late start is refused if a stage that it shifts couldn't be booked then, as when it would pass a home in its private hours, or leave too little time to move the cradle to or from another strip. **A crew whose late start is refused must wait while the descent is moved or called off.** Once it has started, only the stages after the first can be moved.
- A stage that a late start shifts takes the tower's current pace. If that has changed, a visit can shift by more or less than the minutes that were entered.
- Calling off a descent tells even a home whose time has passed that day, since nobody knows how far the crew got.
- Each resident can have 50 reservations, of any length, so one resident can keep the cradle off a strip.
- Supervisors aren't shown private hours, but they're trusted. They see which starting times aren't free and can edit a home as often as they like, so they could work its hours out. The resident's screen says so.
- The data folder isn't encrypted, so whoever runs the server can read private hours.
- Apartment numbers that only look alike, such as 501 and ٥٠١, are different apartments.

NOTES.md has the rest of the rules.

## What's proved

Stet proves these for every input. The first three hold for every change to the data, including any kind that's added later.

- **The main rule.** From the present on, the cradle is never planned outside a home, on any of its strips, during its private hours. If a clock that was put back has left such a clash, no change adds another. For an edit to an apartment, the rule is checked on every call.
- **The crew can keep to a plan.** A descent passes every floor once, from the top down, and stops only at landings. Each stage is booked in the future, at the tower's pace, in working time, and with time to move the cradle, which is never booked for two strips at once. No later change takes that from a stage that's still to start. The order of a descent's stages is checked whenever one is made or read.
- **Nothing changes unseen.** Only supervisors and admins change the tower, its homes and its descents, and the history is never rewritten. Your private hours only change when you change them or are moved out. If you're moved out, or your home's floor or strips change, a notice is saved for your account, and nobody else can dismiss it.
- **Offers can be trusted.** A quarter hour is offered exactly when it gives a plan that has nothing in its way, and that any booked descent may be moved to. Each later stage is at the first time that it may take. Unless the time or something else has changed meanwhile, any plan that's offered can be booked or moved to, and exactly that plan is saved.
- **A late start does no harm.** It's accepted exactly when the descent is as the supervisor saw it, the stage hasn't ended, nothing is in the way of the stages that shift, and no visit would be earlier. It's saved whole or not at all, and changes no other strip's descent. If the tower's pace has become faster, the visits are checked on every call.
- **A supervisor's records are right.** The tower, and each home's floor and strips, are saved as they were given. The strips are listed longest-neglected first. A booked descent can always be called off, and can be signed off exactly when it has ended.
- **A resident gets the right answers.** New hours are accepted exactly when they aren't over, clash with no booked descent and are within the limit. A resident is sent one visit for each booked descent that passes their home, with exactly its minutes, and no other.
- **Private hours stay private.** Looking at your home or your hours, reserving and releasing each give the same answer, whatever anyone else has reserved. Nobody who lives in the tower can ask which times those hours rule out.

### Where the proofs stop
- They end at the server's reply, so nothing on the page is proved.
- They're about calls that return or are refused, and not ones that panic. They rely on sign-in naming the right caller, and on Stet's store saving each change whole, one at a time.
- They go by the server's clock. If it runs fast, hours may be deleted before they're really over, or accepted though a descent will pass in them, which is then marked on the schedule. The tower can also be changed from under a descent that only seems to have started.
- They start from a new server. Rows that another release saved are tested at a start, by `State.invariants`, which doesn't include the main rule.
- They take who lives where, and who is a supervisor, as saved. Moving someone into the right apartment, and giving out roles, are only tested.

## What's only tested

- Tests drive the page, the example above and accounts, and try lost replies, crashes and calls that arrive together. Each race is tried in only a dozen or so orders.
- Slow, plain models check the reason that's given when a time or a late start is refused, which stages a change to the tower upsets, and which notice a resident gets of a visit that was moved or called off.
- Examples check that the schedule, the strip's screen and the crew's sheet get the descents as they're saved, and that each strip shows its first free time. They also cover Dubai's time, data from earlier releases, and telling a descent's own replaced plans from an earlier descent's.
- Generated calls go to each route, looking for a panic, a broken rule, or a leak to a neighbor. They can't follow a mailed code, so only examples test choosing a password by a link.
- A script times the largest tower. With 200 floors, 96 strips, 10,000 reservations behind each and no free time, the list of strips takes under a second.

That only a supervisor changes someone else's name or request isn't proved, but is checked after every change. So are the main rule and most of the others in src/state.stet, and a change that breaks one saves nothing.

To check your own changes, run `stet prove --thorough` and then `stet test --thorough --scripts`.

## The code

share/ has the times and types that both sides use, so start there with descent.stet and private_hours.stet. The server is in src/, where routes.stet lists the files that have its calls. These do the work behind them:

| To find | Read |
|-|-|
| What's saved, and the rules for every change | state.stet, then rules.stet for those that run, and proved_rules.stet for those that are only proved |
| Who may see what | access.stet |
| The main rule, and the only code that reads everyone's hours | privacy.stet |
| When a stage may start, as a definition to prove the code against | free_times.stet |
| What's in a stage's way | planner.stet, with cradle.stet and working_day.stet |
| Offers, the checks on a booking or a move, and late starts | planner/ |
| Whether a change to the tower upsets a descent | tower_change.stet |
| The longer proofs | booking_proofs.stet, offer_proof.stet and secrecy.stet |

Each .tests file covers one subject, and samples.tests has the tower and the helpers that they share.

The page is in site/. It uses Stet's look, data tables, dialogs, tabs, menus, toasts, tooltips and combobox. It leaves the combobox's MultiSelect, since that keeps its text to itself and has Enter pick its first option, so the Landings field puts chips beside a plain Combobox. It also leaves the range slider, since private hours can run past midnight, and extra/zoomable, since the drawing of the tower wraps to fit and has no finer detail.

## Putting it online

For a hosting service, run `stet release --verify --target x86_64-linux-gnu` and then `stet deploy docker`, which adds a Dockerfile and out/backup. Ship everything in out/, and give it these settings. `stet doc DEPLOY BACKUPS` has the rest.
- HOST=0.0.0.0 serves other machines, and PORT is 8080 by default. HOSTS lists the names that people call it by, separated by commas, such as windows.pearl-tower.example or, on the tower's own network, cradle.lan. The server refuses any other, apart from an address or a local name such as localhost.
- STET_BEHIND_PROXY=https says that a proxy in front of it handles TLS. With no proxy, as on a local network, set it to `none`. Passwords and cookies then travel unencrypted.
- DATA is the folder that it saves in, which has to be on a disk that lasts. After the first start, set DATA_THERE=1, so that it won't start empty if that disk is missing. Back it up with `out/backup --from FOLDER --to NEW_FOLDER`, and never with cp.
- ADMIN_EMAIL and ADMIN_PASSWORD add an admin. Use an address that's yours, since its mail can reset the password. If no admin can sign in, a new address adds another.
- SMTP is the mail relay's HOST:PORT, and SMTP_LOGIN is user:password@HOST if it needs a login. MAIL_FROM is the sender's address, and SITE_URL is where a mail's links lead.
