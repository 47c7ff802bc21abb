# What Fit the Old Taxi

Havana's mechanics report which donor parts bolted on to which old cars, which needed machining, and which wouldn't fit. The app draws a grid of the results with every disagreement showing, a map of the proven swaps, and the leads worth trying, each with its reason. There's also a screen for each car, and a logbook of everyone's notes. It's in English and Spanish, and suits a phone. NOTES.md has the rules.

## Starting it

    ADMIN_EMAIL=you@example.com ADMIN_PASSWORD=a-long-password stet run

Sign in at http://127.0.0.1:8080. List some cars, a kind of part and its parts, and then invite the mechanics from People, in the menu under your name. `stet run` prints each invitation's link in place of mailing it. Without those two settings the server still starts, but has nobody to invite the rest. To let anyone join, edit share/joining.stet.

    stet prove --thorough
    stet test --thorough --scripts    # needs Node 22.15 or later, Chromium and Python 3
    stet accept                       # records the saved types, after they change

## What's proved
Of every change that the server can make (src/state.stet):
- Nobody adds, changes or removes a result in another mechanic's name.
- A result is saved only for a listed car and a listed part, and neither is renamed or removed while it has results.
- Only a senior mechanic or an admin changes the lists, and every part is of a listed kind.

Of the leads that the server works out from its saved rows (src/evidence.stet, against src/lead_rules.stet):
- Each lead's part is an undisputed bolt-on fit on a partner, and the two cars have undisputed bolt-on fits of the same two parts of that kind. Only results count, so no lead rests on another.
- No part is suggested for a car that it's reported not to fit, or has any other result on.
- No lead that the rule gives is left out.

Of the counts in a square (share/tally.stet): adding a result leaves the other counts alone, and two different outcomes always make a dispute.

These proofs take the word of Stet's store for how rows are kept.

## What's only tested
- All that the screens show, including how the leads and the counts get to them, and the shared parts that a lead's drawing names. Scenes read back the grid, the map's lines, the lists and the figures, and compare them with the chart in src/workshop.tests.
- That a result is saved as it was typed, and just once, through races, stale screens, lost replies and crashes.
- Signing in, invitations and roles, that a visitor sees no data, and that a mechanic can't learn another's email address.
- That nothing is listed twice.
- The built server with 60 cars, 400 parts and 5,000 results, against a plain model of the leads (test/large_workshop.py).

## Finding your way
src/ is the server. Start with rows.stet, state.stet and lead_rules.stet. Most screens are drawn from the one query in book.stet. Every mechanic may read every row, so no table is private.

site/src/ is the page, which starts in app.stet. The Spanish is in site/catalogs/es.json, and `stet build` lists any sentence that it lacks. No native speaker has checked it.

The page uses Stet's look, data_table, dialog, toasts, tabs, menus, tooltips, combobox and icons. It leaves out:
- zoomable, since the map's names wrap and its lines stretch to any width;
- data_table's cell cursor, since a square holds several people's results and isn't edited in place;
- uploads, since the app has no photos, which keeps it light on mobile data;
- shortcuts, since it's meant for a phone beside a car.

## Putting it online
Stet's pages are experimental.

For a hosting service, run `stet release --verify --target x86_64-linux-gnu` and then `stet deploy docker`, which adds a Dockerfile and out/backup. Ship everything in out/, and give it these settings. `stet doc DEPLOY BACKUPS` has the rest.
- HOST=0.0.0.0 serves other machines, and PORT is 8080 by default. HOSTS lists the names that people call it by, separated by commas, such as notes.example.com or a router's nas.lan or nas.fritz.box. The server refuses any other, apart from an address or a local name such as localhost.
- STET_BEHIND_PROXY=https says that a proxy in front of it handles TLS. With no proxy, as on a local network, set it to `none`. Passwords and cookies then travel unencrypted.
- DATA is the folder that it saves in, which has to be on a disk that lasts. After the first start, set DATA_THERE=1, so that it won't start empty if that disk is missing. Back it up with `out/backup --from FOLDER --to NEW_FOLDER`, and never with cp.
- ADMIN_EMAIL and ADMIN_PASSWORD add an admin. Use an address that's yours, since its mail can reset the password. If no admin can sign in, a new address adds another. Admins can demote or disable each other.
- SMTP is the mail relay's HOST:PORT, and SMTP_LOGIN is user:password@HOST if it needs a login. MAIL_FROM is the sender's address, and SITE_URL is where a mail's links lead.
