# What Fit the Old Taxi

Havana's mechanics report which donor parts bolted on to which old cars, which needed machining, and which wouldn't fit. The app draws a grid of the results with every disagreement showing, a map of the proven swaps, and the leads worth trying, each with its reason. There's also a screen for each car, and a logbook of everyone's notes. Find a part ranks one car's options of one kind, says who has a spare, and then lists the other spares of that kind on people's shelves. A mechanic can hold either for 48 hours, until its owner hands it over. It's in English and Spanish, and suits a phone. NOTES.md has the rules.

It knows that "GAZ-24", "GAZ 24" and "gaz24" are one name, in its lists and its searches, but it doesn't guess at other likenesses, such as "ГАЗ-24". A car or a part that's listed under two such spellings counts as two, so a part that didn't fit under one can be suggested under the other. Two listings can't be merged.

## Starting it

    ADMIN_EMAIL=you@example.com ADMIN_PASSWORD=a-long-password stet run

Sign in at http://127.0.0.1:8080. List some cars, a kind of part and its parts, and then invite the mechanics from People, in the menu under your name. `stet run` prints each invitation's link in place of mailing it. Without those two settings the server still starts, but has nobody to invite the rest. To let anyone join, edit share/joining.stet.

    stet prove --thorough
    stet test --thorough --scripts    # needs Node 22.15 or later, Chromium and Python 3
    stet accept                       # records the saved types, after they change

## What's proved
A *square* is one part on one car. A *line* is one person's spares of one part. Two cars are *partners* in a kind of part when the same two parts of that kind are proven on both.

**Results** (src/state.stet and src/reports.stet):
- Nobody adds, changes or removes another mechanic's result.
- Adding, changing or withdrawing a result touches only the caller's own, in that square.
- An added result is saved as it was sent, and a withdrawn one is gone. A changed one is saved as the server's reply shows it. That this is what was sent is only tested.
- A result is saved only for a listed car and a listed part, and neither is renamed or removed while it has results.

**People and lists** (src/state.stet):
- Every result's mechanic has a name. While the result stands, nobody else can change that name, and nobody can remove it.
- A name that someone gives up while they have results, spares or holds is reserved for them, until they take it back.
- Nobody is given a name that looks like one that another person has or has reserved, or that isn't in plain Latin letters.
- No car, kind or part is added or renamed so that it has the same name as another.
- Only a senior mechanic or an admin changes the lists of cars, kinds and parts, or names someone else. Every part is of a listed kind.
- Nobody is recorded as the sender of more than 100 open invitations. That every open invitation is recorded under its sender is only tested.

**Spares and holds** (src/spare_rules.stet and src/holds.stet):
- No spare is promised to two people: a line never has more holds than spares.
- Nobody adds or changes another's line, and nobody below a senior mechanic removes another's. A line is saved only for a listed part.
- A part with spares, or a car with a hold, isn't renamed or removed.
- A hold is made only by its holder, is set to end in 48 hours, and is never edited. Nobody gets more than ten, or two for one car and part.
- No part is newly held for a car that it's reported not to fit.
- Only the spare's owner can hand it over, and only before the hold's time is up. That takes exactly one from their line, and ends just that hold, so a second request takes nothing.
- Recording, holding or handing over a spare changes no result, car, kind or part, and so no lead.
- Nobody has a reminder for a square in which they have a result.
- Renaming or removing a car or a part leaves no reminder for it. That other reminders stay, and that other edits end none, is only tested.

**What the grid, the map, the leads and the cars' screens are sent,** which the code calls the *book* (src/book.stet and share/tally.stet):
- It has every car and every part, and each square counts exactly its own results, outcome by outcome.
- A square is untried if it has no result, agreed if all have the same outcome, and otherwise disputed. A swap is proven just when they all say that it bolted on.
- Each lead's part is proven on one of the car's partners in that kind. Only results count, so no lead rests on another.
- No part is a lead for a car that it's reported not to fit, or has any other result on.
- No lead that this rule gives is left out, and each names every partner behind it, once.

**What's sent when a square is opened,** for its *sheet* (src/fits.stet):
- It has the car's and the part's names, and every result, so opposing ones come together.
- Each result comes once, as it was saved, with its own mechanic's name. The counts agree with them, and the one offered for changing is the reader's own.

**What Find a part is sent** (src/finder.stet):
- No option or other spare is reported not to fit the car that was asked about.
- Each option is in the right group (proven, lead, machined or disputed), whatever spares there are.
- No other spare has a result on that car or is a lead for it, so no part is in both lists.
- The rest is only tested: that nothing is left out, the order, the names, who has how many free, and the count of cars that a spare is proven on.

**The page** (site/src/app.stet):
- No screen disables someone, or withdraws a result, until a question has been answered with a yes. What the question says, and that it's about the same person or result, is only tested.

**Where the proofs stop:**
- They cover what the server saves and sends, and not what the page shows.
- They treat each listing as its own car or part. Judging whether two names are the same (`name_key` in share/spelling.stet), or whether a person's name is plain or looks like another (src/person_names.stet), is only tested.
- They say what a change can't do. That a valid one is accepted is only tested.
- They don't cover what an earlier release saved, so two people, cars, kinds or parts that already share a name keep it.
- They trust Stet's libraries for how rows are kept and who is signed in.

## What's checked at run time
- The proofs about names rest on two checks that end the request if they fail: that whoever reports has a name, and that someone who hasn't accepted their invitation has no results, spares or holds. Those about holds rest on three more: that a new hold's id is unused, that a held spare's line is there, and that a disabled person's lines have no holds left when they're removed. A search of generated requests trips none of them. It doesn't manage to make a new hold, so that's left to the generated steps in src/spares_model.tests.
- An invitation isn't saved or accepted unless its sender has the right to send it at that moment. Those from before senders were recorded are exempt, so look over People once after upgrading.
- Another's line is removed only when they're disabled, and a disabled person gets no new line or hold. A running hold is ended only by its holder, the spare's owner or the disabling of either.
- Each rule in src/state.stet and src/spare_rules.stet is also checked on every change.

## What's only tested
- All that the screens draw from what they're sent, including the order of the leads and the shared parts that a lead's drawing names. Scenes read back the grid, the map's lines, the lists and the figures, and compare them with the chart in src/workshop.tests.
- That a lead's drawing fits a screen 360 pixels wide, with its names whole and its lines meeting their boxes.
- That each search finds a name by any spelling that the lists count as the same (src/searches.tests and src/spellings.tests).
- The logbook, the order of a sheet's results, and that the book has each car and part once, in order and under the right name.
- That a valid change is accepted, and that a result is saved as it was typed, and just once, through races, stale screens, lost replies and crashes.
- Signing in, invitations and roles, that a visitor sees no data, and that a mechanic can't learn another's email address, even from a result or a refusal.
- That disabling or demoting someone withdraws just the invitations that they could no longer send, for good. Generated steps are compared with a model (src/invitations.tests). test/many_invitations.py sends a flood at the built server, which takes 100, and then withdraws those.
- That a press in a person's menu does what its item said, or nothing, whatever changes under the finger (src/disabling.tests).
- The order of Find a part, its counts, partners and free spares, and the parts that it lists as reported not to fit (src/finder.tests).
- That Find a part shows and holds only for the car and the kind that it names, through generated choices on a slow or lost connection (src/changed_choice.tests), and before its script has come (test/first_draw.py).
- That a part is among the other spares just while someone has a free one or the reader holds one for that car, and their order (src/other_spares.tests, src/spares_model.tests and test/large_spares.py).
- That options and other spares can be held, when holds and reminders come and go, the warning on a hold and the navigation's count. Generated steps are compared with a model (src/spares_model.tests). Scenes race for the last spare, and repeat a handover through lost replies and crashes.
- That a hold ends at 48 hours even if the job that clears it away is late, and that only its two people are shown it.
- That the navigation, Find a part and My spares fit a screen 360 pixels wide, in both languages and with the longest names.
- That a name's owner may take it back, and that one given up with no results, spares or holds is free (src/given_up_names.tests).
- That the server starts on an earlier release's rows, and that a pair of spellings among them can still be edited and reported on (src/earlier_data.tests).
- That a half-written note outlasts its dialog, and that a long note or name can't bury other results.
- That a new name for a car, a kind or a part can't have a hidden character.
- The built server with 60 cars, 400 parts and about 6,800 results, which four mechanics report, dispute, change and withdraw at the same time. Its counts, leads and sheets are compared with a plain model (test/large_workshop.py). The same script times the costliest searches of the logbook. test/large_spares.py adds 600 lines to such a workshop, compares Find a part with a model, and races for 200 of the lines, half of them as other spares.

## Finding your way
src/ is the server. Start with rows.stet, state.stet and lead_rules.stet. Most screens are drawn from the one query in book.stet, and the two for spares from finder.stet and my_spares.stet. Every mechanic may read every row, apart from holds and reminders, which access.stet gives only to the people concerned. No table is private.

site/src/ is the page, which starts in app.stet. The Spanish is in site/catalogs/es.json, and `stet build` lists the sentences that it lacks, apart from a few refusals that src/language.tests checks. No native speaker has checked it.

The page uses Stet's look, data_table, dialog, toasts, tabs, menus, tooltips, combobox and icons. It leaves out:
- zoomable, since the map's names wrap and its lines stretch to any width;
- data_table's cell cursor, since a square holds several people's results and isn't edited in place;
- data_table for Find a part and My spares, since their order is fixed, and each entry has its own list of people and buttons;
- uploads, since the app has no photos, which keeps it light on mobile data;
- shortcuts, since it's meant for a phone beside a car.

## Putting it online
Back up before upgrading. Once an invitation's sender, a reserved name or a spare is saved, a release from before those won't start on the data.

Stet's pages are experimental. A request can be up to 64 KiB, and there's no limit on how often someone who is signed in can read.

For a hosting service, run `stet release --verify --target x86_64-linux-gnu` and then `stet deploy docker`, which adds a Dockerfile and out/backup. Ship everything in out/, and give it these settings. `stet doc DEPLOY BACKUPS` has the rest.
- HOST=0.0.0.0 serves other machines, and PORT is 8080 by default. HOSTS lists the names that people call it by, separated by commas, such as notes.example.com or a router's nas.lan or nas.fritz.box. The server refuses any other, apart from an address or a local name such as localhost.
- STET_BEHIND_PROXY=https says that a proxy in front of it handles TLS. With no proxy, as on a local network, set it to `none`. Passwords and cookies then travel unencrypted.
- DATA is the folder that it saves in, which has to be on a disk that lasts. After the first start, set DATA_THERE=1, so that it won't start empty if that disk is missing. Back it up with `out/backup --from FOLDER --to NEW_FOLDER`, and never with cp.
- ADMIN_EMAIL and ADMIN_PASSWORD add an admin. Use an address that's yours, since its mail can reset the password. If no admin can sign in, a new address adds another. Admins can demote or disable each other.
- SMTP is the mail relay's HOST:PORT, and SMTP_LOGIN is user:password@HOST if it needs a login. MAIL_FROM is the sender's address, and SITE_URL is where a mail's links lead.
