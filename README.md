# Cradle Descents

A window cleaning planner for a tower in Dubai. It works out when the cradle passes each floor, and fits descents round residents' private hours.

- **Supervisors** record the tower and its apartments, see which strips have waited longest, and book one of the starting times that disturb nobody. They can print a descent's times for the crew, and move it, call it off or sign it off.
- **Residents** see when the cradle will be at their own windows, and reserve private hours for one day or every week.

NOTES.md has the rules, and the questions that are still open.

## Starting it

    ADMIN_EMAIL=you@example.com ADMIN_PASSWORD=… stet run --watch

Open http://127.0.0.1:8081, sign in, and set up the tower and its apartments. Residents create their own accounts and say where they live, and you confirm that under People. `stet run` prints the mail that it would send, and needs Node 22.15 or later. Admins make supervisors, and can demote or disable each other.

To check a change, run `stet prove --thorough` and `stet test --thorough --scripts`.

## What's proved

These hold for every mutation, including any that's added later (src/state.stet):
- No booked descent has the cradle outside a home, on any of its strips, at a minute that its private hours cover, from the present on. An edit to an apartment keeps this by testing its own result, so there the rule is checked on every call. The proof takes it that the server's clock doesn't go back.
- The cradle is never booked for two strips at once. A descent is booked for the future, at the tower's pace, and passes every floor.
- Only supervisors and admins change the tower, apartments, who lives in them, descents and cleanings.
- Only you can change your private hours, unless you're being moved out.
- Every apartment's windows are on the tower, and every resident's apartment exists.

These hold for one function each:
- The check of new private hours against the booked descents refuses exactly those that clash.
- The two queries behind a resident's screen give the same replies whatever anyone else's private hours are (src/secrecy.stet). Only two functions can look inside saved hours at all.
- Nobody who lives in the tower can get the planner, which knows the times that private hours rule out.
- Each minute that a descent is outside a home is in one of the visits that are worked out for it. Fetching the descents and drawing the visits are only tested.
- The list of strips is sorted with the longest-neglected first, and the sort loses none. Keeping each strip's date is only tested.

## What's only tested

- The calendar that those proofs rest on: Dubai's time, and which days repeating hours fall on. So is knowing when hours are over, after which they're deleted.
- That every free quarter hour is offered, which is compared with a slow model. Working hours, the midday break and the time to move the cradle are tested by example.
- That of a descent and clashing hours that arrive together, one is accepted. The proofs only show that both can't be, and rely on Stet's store making one change at a time.
- That no other route or refusal tells a neighbor about private hours.
- Accounts, lost replies, crashes, and everything on the page.

Nothing knows where the cradle really is, so a crew that runs late should call the descent off. The data folder isn't encrypted, so whoever runs the server can read private hours.

## The code

- share/ has the times and types that both sides use. Start with descent.stet and private_hours.stet.
- src/ is the server. state.stet has the data and its rules, access.stet says who may see what, privacy.stet holds the main rule, and planner.stet finds starting times.
- site/ is the page. It uses Stet's look, data tables, dialogs, tabs, menus, toasts, tooltips and combobox. It leaves the range slider, since private hours can run past midnight, and extra/zoomable, since the drawing of the tower wraps to fit and has no finer detail.

## Putting it online
For a hosting service, run `stet release --verify --target x86_64-linux-gnu` and then `stet deploy docker`, which adds a Dockerfile and out/backup. Ship everything in out/, and give it these settings. `stet doc DEPLOY BACKUPS` has the rest.
- HOST=0.0.0.0 serves other machines, and PORT is 8080 by default. HOSTS lists the names that people call it by, separated by commas, such as notes.example.com or a router's nas.lan or nas.fritz.box. The server refuses any other, apart from an address or a local name such as localhost.
- STET_BEHIND_PROXY=https says that a proxy in front of it handles TLS. With no proxy, as on a local network, set it to `none`. Passwords and cookies then travel unencrypted.
- DATA is the folder that it saves in, which has to be on a disk that lasts. After the first start, set DATA_THERE=1, so that it won't start empty if that disk is missing. Back it up with `out/backup --from FOLDER --to NEW_FOLDER`, and never with cp.
- ADMIN_EMAIL and ADMIN_PASSWORD add an admin. Use an address that's yours, since its mail can reset the password. If no admin can sign in, a new address adds another.
- SMTP is the mail relay's HOST:PORT, and SMTP_LOGIN is user:password@HOST if it needs a login. MAIL_FROM is the sender's address, and SITE_URL is where a mail's links lead.
