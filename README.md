# What Fit the Old Taxi

Havana's mechanics report which donor parts bolted on to which old cars, which needed machining, and which wouldn't fit. The app draws a grid of the results with every disagreement showing, a map of the proven swaps, and the leads worth trying, each with its reason. There's also a screen for each car, and a logbook of everyone's notes. Find a part ranks one car's options of one kind, says who has a spare, and then lists the other spares of that kind on people's shelves. A mechanic can hold either for 48 hours, until its owner hands it over. It's in English and Spanish, and suits a phone. NOTES.md has the rules.

It knows that "GAZ-24", "GAZ 24" and "gaz24" are one name, but it doesn't guess at other likenesses, such as "ГАЗ-24". A car or a part that's listed under two such spellings counts as two, so a part that didn't fit under one can be suggested under the other. Two listings can't be merged.

## Starting it

    ADMIN_EMAIL=you@example.com ADMIN_PASSWORD=a-long-password stet run

Sign in at http://127.0.0.1:8080. List some cars, a kind of part and its parts, and then invite the mechanics from People, in the menu under your name. `stet run` prints each invitation's link in place of mailing it. Without those two settings the server still starts, but has nobody to invite the rest. To let anyone join, edit share/joining.stet.

    stet prove --thorough
    stet test --thorough --scripts    # needs Node 22.15 or later, Chromium and Python 3
    stet accept                       # records the saved types, after they change

## What's proved
Of every change that the server can make (src/state.stet and src/spare_rules.stet):
- Nobody adds, changes or removes another mechanic's result.
- A result's mechanic has a name. While the result stands, nobody else can change that name, and nobody can remove it.
- A name that someone gives up while they have results, spares or holds is reserved for them, and stays so until they take it back.
- Nobody is given a name that looks like one that another person has or has reserved, or that isn't in plain Latin letters. Judging what's alike and what's plain (src/person_names.stet) is only tested.
- A result is saved only for a listed car and a listed part, and neither is renamed or removed while it has results.
- No car, kind or part is added or renamed so that it comes to have the same name as another. Judging what's the same (`name_key` in src/rows.stet) is only tested.
- Only a senior mechanic or an admin changes the lists or names someone else, and every part is of a listed kind.
- Nobody is made the sender of more than 100 open invitations.
- Nobody adds or changes another's line of spares, and nobody below a senior mechanic removes one. A line is saved only for a listed part.
- A part with spares, or a car with a hold, isn't renamed or removed.
- No line comes to have more holds than spares.
- A hold is made only by its holder, to end in 48 hours, and is never edited. Nobody gets more than ten, or two for one car and part.
- No part is newly held for a car that it's reported not to fit.
- A change that touches a line or a running hold changes no result, car, kind or part, and so no lead.
- Nobody has a reminder for a square in which they have a result.

Of a handover (src/holds.stet): it succeeds only for the spare's owner, and before the hold's time is up. It then lowers that line by exactly one, ends that hold, and touches no other line or hold. So a second request for the same hold takes nothing.

Of what Find a part is sent (src/finder.stet):
- No option or other spare is reported not to fit that car.
- Each option is in the group that its results or the rule for leads give it, whatever spares there are.
- No other spare has a result on that car or is a lead for it, so no part is in both lists.
- That nothing is left out of either list is only tested. So is each other spare's count of the cars that it's proven on, though finding those cars (src/evidence.stet) is proved.

Of adding, changing and withdrawing a result (src/reports.stet): each touches just the caller's result in that square. If it succeeds, an added result is saved as it was sent, a changed one as the reply gives it, and a withdrawn one is gone.

Of the book that the grid, the map, the leads and the cars' screens are sent (src/book.stet, against src/book_rules.stet and src/lead_rules.stet):
- It has every car and every part. Each square counts exactly its own results, outcome by outcome.
- Those counts make a swap proven just when someone reported that it bolted on, and nobody reported anything else.
- Each lead's part is an undisputed bolt-on fit on a partner, and the two cars have undisputed bolt-on fits of the same two parts of that kind. Only results count, so no lead rests on another.
- No part is suggested for a car that it's reported not to fit, or has any other result on.
- No lead that the rule gives is left out, and each names every partner behind it, once.

Of what a square's sheet is sent (src/fits.stet): for any listed car and part, it has their names and every result, so opposing ones come together. Each comes once, as it was saved, with its own mechanic's name. The counts agree with them, and the one offered for changing is the reader's own.

Of the verdict on a square's counts (share/tally.stet): it's untried just when there's no result, agreed just when all have the same outcome, and otherwise disputed.

The proofs about what's sent stop at the value that each query returns. They all take the word of Stet's libraries for how rows are kept and who is signed in. Those about changes don't cover what an earlier release saved, so two people, cars, kinds or parts that already share a name keep it.

## What's checked at run time
- The proofs about names rest on two checks that end the request if they fail: that whoever reports has a name, and that someone who hasn't accepted their invitation has no results, spares or holds. Those about holds rest on three more: that a new hold's id is unused, that a held spare's line is there, and that a disabled person's lines have no holds left when they're removed. A search of generated requests trips none of them. It doesn't manage to make a new hold, so that's left to the generated steps in src/spares_model.tests.
- An invitation isn't saved or accepted unless its sender has the right to send it at that moment. Those from before senders were recorded are exempt, so look over People once after upgrading.
- Another's line is removed only when they're disabled, and a disabled person gets no new line or hold. A running hold is ended only by its holder, the spare's owner or the disabling of either.
- Each rule in src/state.stet and src/spare_rules.stet is also checked on every change.

## What's only tested
- All that the screens draw from what they're sent, including the order of the leads and the shared parts that a lead's drawing names. Scenes read back the grid, the map's lines, the lists and the figures, and compare them with the chart in src/workshop.tests.
- That a lead's drawing fits a screen 360 pixels wide, with its names whole and its lines meeting their boxes.
- The logbook, the order of a sheet's results, and that the book has each car and part once, in order and under the right name.
- That a valid change is accepted, and that a result is saved as it was typed, and just once, through races, stale screens, lost replies and crashes.
- Signing in, invitations and roles, that a visitor sees no data, and that a mechanic can't learn another's email address, even from a result or a refusal.
- That disabling or demoting someone withdraws just the invitations that they could no longer send, for good. Generated steps are compared with a model (src/invitations.tests). test/many_invitations.py sends a flood at the built server, which takes 100, and then withdraws those.
- The order of Find a part, its counts, partners and free spares, and the parts that it lists as reported not to fit (src/finder.tests).
- That a part is among the other spares just while someone has a free one or the reader holds one for that car, and their order (src/other_spares.tests, src/spares_model.tests and test/large_spares.py).
- That options and other spares can be held, when holds and reminders come and go, the warning on a hold and the navigation's count. Generated steps are compared with a model (src/spares_model.tests). Scenes race for the last spare, and repeat a handover through lost replies and crashes.
- That a hold ends at 48 hours even if the job that clears it away is late, and that only its two people are shown it.
- That the navigation, Find a part and My spares fit a screen 360 pixels wide, in both languages and with the longest names.
- That a name's owner may take it back, and that one given up with no results, spares or holds is free (src/given_up_names.tests).
- That the server starts on an earlier release's rows, and that a pair of spellings among them can still be edited and reported on (src/earlier_data.tests).
- That a half-written note outlasts its dialog, and that a long note or name can't bury other results.
- That a new name for a car, a kind or a part can't have a hidden character.
- The built server with 60 cars, 400 parts and about 6,800 results, which four mechanics report, dispute, change and withdraw at the same time. Its counts, leads and sheets are compared with a plain model (test/large_workshop.py). The same script times the costliest searches of the logbook. test/large_spares.py adds 600 lines to such a workshop, compares Find a part with a model, and races for 200 of the lines, half of them as other spares.

## Finding your way
src/ is the server. Start with rows.stet, state.stet and lead_rules.stet. Most screens are drawn from the one query in book.stet, and the two for spares from finder.stet and my_spares.stet. Every mechanic may read every row, apart from holds and reminders, which access.stet gives only to the people concerned. No table is private.

site/src/ is the page, which starts in app.stet. The Spanish is in site/catalogs/es.json, and `stet build` lists the sentences that it lacks, apart from a few refusals that src/language.tests checks. No native speaker has checked it.

The page uses Stet's look, data_table, dialog, toasts, tabs, menus, tooltips, combobox and icons. It leaves out:
- zoomable, since the map's names wrap and its lines stretch to any width;
- data_table's cell cursor, since a square holds several people's results and isn't edited in place;
- data_table for Find a part and My spares, since their order is fixed, and each entry has its own list of people and buttons;
- uploads, since the app has no photos, which keeps it light on mobile data;
- shortcuts, since it's meant for a phone beside a car.

## Putting it online
Back up before upgrading. Once an invitation's sender, a reserved name or a spare is saved, a release from before those won't start on the data.

Stet's pages are experimental. A request can be up to 64 KiB, and there's no limit on how often someone who is signed in can read.

For a hosting service, run `stet release --verify --target x86_64-linux-gnu` and then `stet deploy docker`, which adds a Dockerfile and out/backup. Ship everything in out/, and give it these settings. `stet doc DEPLOY BACKUPS` has the rest.
- HOST=0.0.0.0 serves other machines, and PORT is 8080 by default. HOSTS lists the names that people call it by, separated by commas, such as notes.example.com or a router's nas.lan or nas.fritz.box. The server refuses any other, apart from an address or a local name such as localhost.
- STET_BEHIND_PROXY=https says that a proxy in front of it handles TLS. With no proxy, as on a local network, set it to `none`. Passwords and cookies then travel unencrypted.
- DATA is the folder that it saves in, which has to be on a disk that lasts. After the first start, set DATA_THERE=1, so that it won't start empty if that disk is missing. Back it up with `out/backup --from FOLDER --to NEW_FOLDER`, and never with cp.
- ADMIN_EMAIL and ADMIN_PASSWORD add an admin. Use an address that's yours, since its mail can reset the password. If no admin can sign in, a new address adds another. Admins can demote or disable each other.
- SMTP is the mail relay's HOST:PORT, and SMTP_LOGIN is user:password@HOST if it needs a login. MAIL_FROM is the sender's address, and SITE_URL is where a mail's links lead.
