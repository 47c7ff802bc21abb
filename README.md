# What Fit the Old Taxi

Havana's mechanics keep old taxis running with parts from other vehicles. In this web app they report whether a donor part bolted on to a car, needed machining or wouldn't fit. It draws those results in a grid, with every disagreement showing, and maps the proven swaps. When two cars have taken the same two parts of a kind, it suggests each one's other proven parts of that kind as *leads* for the other.

Mechanics can also record their spares, find who has a part for a car, and hold one for 48 hours. The app is in English and Spanish, and suits a phone. NOTES.md has its rules.

## From an empty server to a first lead
Start the server in this folder:

    ADMIN_EMAIL=you@example.com ADMIN_PASSWORD=a-long-password stet run

1. Open http://127.0.0.1:8080, and sign in with that address and password.
2. Go to **Cars**, press **List a car**, and save a 1956 Ford Fairlane. Do the same for a 1957 Chevrolet Bel Air.
3. Go to **Parts**, type Alternators in **New kind**, and press **Add**.
4. Press **List a part**, and save a part of that kind whose donor is Lada 2107 and whose name is Alternator. Do the same for the donors Volga GAZ-24 and Toyota Hilux.
5. Go to **Grid**, and press the square for the Lada on the Ford. Choose **Bolted on**, press **Save my result**, and close the sheet. Do the same for the Volga on the Ford, and for all three parts on the Chevrolet.
6. Go to **Leads**, which now says "1 lead worth trying". Both cars have taken the Lada and the Volga, so it suggests the Toyota for the Ford.

To bring in the other mechanics, invite them from **People**, in the menu under your name. `stet run` prints each invitation's link in place of mailing it. To let anyone join, edit share/joining.stet.

## Limits
- A disabled person's results stay and count, even false ones. The app doesn't detect second accounts, so a senior mechanic can invite another address of their own.
- A name that someone has reserved can't be freed by anyone else. Looser likenesses between people's names are allowed, such as "Rarnon" beside "Ramon".
- "GAZ-24" and "gaz24" count as one name, but "ГАЗ-24" and "GAZ-24." are others. A part that's listed under two names counts as two, so it can be suggested under one after it didn't fit under the other. Two listings can't be merged.
- Nobody is told when their hold is ended by someone else, or when an invitation can't be mailed. There's no limit on sending an invitation again.
- Most screens load every count and lead, which is slow in a very large workshop. With 200 cars, 1,000 parts and 40,000 results, each took 5 to 7 seconds.
- On a phone, the details of what's chosen on a large map are out of sight, below the whole map.
- A request can be up to 64 KiB, and there's no limit on how often someone who is signed in can read.
- Stet's pages are experimental, and no native speaker has checked the Spanish.

## What's proved
A *square* is one part on one car, and a *line* is one person's spares of one part. Two cars are *partners* in a kind when the same two parts of that kind are proven on both.

**Results.** Nobody adds, changes or removes another mechanic's result. An added result is saved as it was sent, and a withdrawn one is gone. A result is saved only for a listed car and part, and neither is renamed or removed while it has results.

**Disagreements.** The counts that the grid is sent are exactly each square's results, and any two different outcomes make a dispute. An opened square is sent every result in it, once, as it was saved and under its own mechanic's name.

**Leads.** A part is a lead for a car just when it's untried on that car and proven on one of its partners in that part's kind. It's proven there if it has results, and they all say that it bolted on. So no lead rests on another, and none is reported not to fit its car.

**Names and lists.** Nobody else can change the name on a mechanic's results, and nobody can remove it. A name that's given up with results, spares or holds is reserved. Nobody is given a name that looks like one that another person has or has reserved. Only a senior mechanic or an admin changes the lists, and no car, kind or part is given the same name as another. Nobody is recorded as the sender of more than 100 open invitations.

**Spares and holds.** A line never has more holds than spares, and only its owner adds or changes it. A hold is made only by its holder, is set to end in 48 hours, and is never made for a car that the part is reported not to fit. Nobody gets more than ten. Only the spare's owner can hand it over, which takes exactly one spare and ends just that hold. Recording, holding or handing over a spare changes no result or lead.

**Reminders.** Nobody has a reminder for a square in which they have a result. Renaming or removing a car or a part leaves no reminder for it.

**Find a part.** No option or other spare that it's sent is reported not to fit the car. Each option is in the right group, and no other spare is a lead or has a result on that car.

**Asking first.** No screen disables someone, or withdraws a result, until some question has been answered with a yes.

Apart from that last one, the proofs are about what the server saves and sends, and not what the page shows. They trust Stet's libraries for how rows are kept and who is signed in, and don't cover rows that an earlier release saved. Those about names and holds rest on a few checks that end the request if they fail, such as that whoever reports has a name.

These rules aren't proved, but are checked on every change:
- An invitation is saved or accepted only while its recorded sender has the right to send it.
- Another's line is removed only when they're disabled, and a disabled person gets no new line or hold.
- A running hold is ended only by its holder, the spare's owner or the disabling of either.

## What's only tested
- Scenes read back what the screens show, including the searches, the logbook, the order of the lists and the wording of the questions. Several measure a screen at a phone's width, and src/first_lead.tests follows the example above.
- Tests check which names count as the same or look alike, and which characters a name may have. The proofs take those judgments as given.
- Scenes show that valid changes are accepted, and are saved as they were typed and just once, through races, stale screens, lost replies and crashes.
- Scenes cover signing in and roles, and check that a visitor sees no data, that a mechanic can't learn another's email address, and that a hold is shown only to its two people.
- Generated steps are compared with plain models of invitations, reserved names, spares, holds and reminders. These cover who an invitation's sender is, when a hold or a reminder ends, and that Find a part leaves nothing out and counts the free spares rightly.
- Scenes start the server on an earlier release's rows. The scripts in test/ fill the built server with 60 cars, 400 parts and about 6,800 results, and compare its answers with a model.

These commands run the proofs and the tests. The second needs Node 22.15 or later, Chromium and Python 3.

    stet prove --thorough
    stet test --thorough --scripts

## Finding your way
The server is in src/, where rows.stet, state.stet and lead_rules.stet are the files to read first. The page is in site/src/, and starts in app.stet. AGENTS.md says what to keep in mind when you change either.

The page uses Stet's look, data_table, dialog, toasts, tabs, menus, tooltips, combobox and icons. It leaves out:
- zoomable, since the map's names wrap and its lines stretch to any width;
- data_table's cell cursor, since a square holds several people's results and isn't edited in place;
- data_table for Find a part and My spares, since their order is fixed, and each entry has its own list of people and buttons;
- uploads, since the app has no photos, which keeps it light on mobile data;
- shortcuts, since it's meant for a phone beside a car.

## Putting it online
Back up before upgrading. Once an invitation's sender, a reserved name or a spare is saved, a release from before those won't start on the data. An invitation from before senders were recorded outlasts whoever sent it, so look over People once after that upgrade.

For a hosting service, run `stet release --verify --target x86_64-linux-gnu` and then `stet deploy docker`, which adds a Dockerfile and out/backup. Ship everything in out/, and give it these settings. `stet doc DEPLOY BACKUPS` has the rest.
- HOST=0.0.0.0 serves other machines, and PORT is 8080 by default. HOSTS lists the names that people call it by, separated by commas, such as notes.example.com or a router's nas.lan or nas.fritz.box. The server refuses any other, apart from an address or a local name such as localhost.
- STET_BEHIND_PROXY=https says that a proxy in front of it handles TLS. With no proxy, as on a local network, set it to `none`. Passwords and cookies then travel unencrypted.
- DATA is the folder that it saves in, which has to be on a disk that lasts. After the first start, set DATA_THERE=1, so that it won't start empty if that disk is missing. Back it up with `out/backup --from FOLDER --to NEW_FOLDER`, and never with cp.
- ADMIN_EMAIL and ADMIN_PASSWORD add an admin. Use an address that's yours, since its mail can reset the password. If no admin can sign in, a new address adds another. Admins can demote or disable each other.
- SMTP is the mail relay's HOST:PORT, and SMTP_LOGIN is user:password@HOST if it needs a login. MAIL_FROM is the sender's address, and SITE_URL is where a mail's links lead.
