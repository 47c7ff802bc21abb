# Reviews
Both bugs below have since been fixed, and so have items 3, 6 and 13. The open question in item 5 is settled in NOTES.md. The other items stay as they are.

## 2027-01-08, at c79d66c
One bug was found, on the page. None was found in the server.

### Bug: Find a part offers one car's parts under another car's name, and holds for the wrong car
**Input.** Start from the workshop in src/yard.tests, where the Peugeot alternator is proven on the Chevrolet and reported not to fit the Ford. Yoel records two Peugeots. Cuca opens Find a part for the Chevrolet's alternators, on a phone with a slow connection. She changes Car to the Ford, and presses "Hold one" beside the Peugeot before the Ford's list has come. Seen in Chromium against the built server, with replies delayed by 1.5 s and by 4 s.

**The right answer.** While the screen names the Ford, it doesn't offer the Peugeot, and a press holds nothing for another car. SPEC.md says that "a part reported not to fit a car is never suggested for it", and NOTES.md that no part is offered for such a car.

**What it did.**
- Car and the address changed to the Ford at once. Below them the Peugeot was still first under "Proven swaps", with "1 bolted on", "Yoel has 2 free" and a working "Hold one". The list wasn't dimmed, and nothing in it says that it's the Chevrolet's. The only sign was a thin loading line at the top of the window.
- The press saved a hold for the **Chevrolet**, while the screen named the Ford and said "It's held for you for 48 hours." Yoel's spare is then tied up for a car that she didn't ask about.
- With the connection lost, the wrong list stayed under the Ford for as long as that lasted. After a few seconds a notice said "This page couldn't be brought up to date", which doesn't say that the list is another car's.

This shows the lost connection. It prints `true`, for the Ford being chosen, and then the Chevrolet's list:

    stet eval src/other_spares.tests <<'END'
    play(() => { (shop, cuca) = open_yard(); shop.yoel.send(recording(shop, "Peugeot", two)); tab = cuca.open_tab(address(shop, "Chevrolet")); tab.set_network(:offline); tab.type("Car", "1956 Ford Fairlane"); wait(1m); trace((tab.value("Car") == shop.id("Ford"), listing(tab))) })
    END

### For the owner to decide
Each of these was seen. None breaks a written rule, and most are named in README.md or NOTES.md, but each could hurt someone.
1. **A second spelling gets a misfit suggested.** "Peugeot." can be listed beside "Peugeot". Once it had bolted on to the Chevrolet, it was a lead for the Ford, on the same screen that has the Peugeot under "Reported not to fit". The two can't be merged, or renamed while they have results.
2. **A disabled person's false result stays for good.** A senior mechanic invited a spare address, which reported that the Lada wouldn't fit the Chevrolet. That ended both of the workshop's leads. Disabling the account brought neither back, and nobody else can remove the result.
3. **Disable erases someone's spares without asking.** One press in People's menu removed Yoel's line, its note and Dani's hold on it. Enable brought nothing back. Removing a single line does ask first.
4. **A holder isn't told when someone else ends their hold.** After that disabling, Dani's hold was just missing from My spares, so he could set out for a spare that's no longer his.
5. **A held part that's then reported not to fit can still be handed over.** Only My spares warns about the hold. Find a part stops showing it, and the holder's navigation has no count. NOTES.md has an open question on this.
6. **A reminder can come to name a different part.** After the last Nissan was handed to Dani, a senior mechanic could rename that part "Moskvich", and Dani was then asked how the Moskvich had fitted.
7. **"Rarnon" is allowed beside "Ramon",** so one mechanic's results could be read as another's.
8. **The grid, the map, the leads, the cars and the parts each load all the counts and leads.** With 80 cars and 450 parts, that was 0.3 MB at 2,000 results and 5 MB at 10,000 (0.25 MB compressed). With 200 cars, 1,000 parts and 40,000 results it was 58 MB, and each of those screens took 5 to 7 s on the server's own machine. The results were random, and favored a few parts of each kind. Reads have no rate limit: at 10,000 results, one mechanic sending 32 at a time slowed another's from 0.3 s to as much as 3.4 s.

### What else was tried, and held up
All of it was on the built server, with the page in Chromium.
- **Access:** a visitor's calls, and cancelling or handing over a hold as an outsider, a senior mechanic or an admin.
- **Repeats:** a handover sent again with the same key and with a new one, a hold across a killed server, and double clicks and double taps on Hold and Cancel.
- **Stale forms:** a line edited during a handover, a result changed from two devices, and a kept draft whose part had since been locked.
- **Invitations:** a disabled invitee's link, disabling their sender, and a senior mechanic sending an admin's invitation again.
- **Odd text:** look-alike names, kinds with commas and colons in the filters, and bad page numbers in the logbook's address.
- **Drawing:** long names and Spanish at 360 pixels, and a three-sided dispute among 14 mechanics.
- **Size:** at the largest size above, with 1,000 lines of spares, Find a part drew in 0.3 s and My spares in 1.3 s.

Races, the end of a hold after 48 hours, and an earlier release's rows were read in the code, and not run.

## 2027-01-08, a second look, at bc3bb07
This one looked where the review above didn't. One more bug was found, on the page, and none in the server. The code hasn't changed, so the bug in Find a part is still there.

### Bug: a press on "Disable" can enable the person again
**Input.** Nena, a senior mechanic, opens Dani's menu in People, and puts her finger or the mouse button down on "Disable". Before she lets go, an admin disables Dani, and her page hears of it, which took about 0.1 s. Seen four times out of four in Chromium against the built server, twice by touch and twice by mouse.

One person can do it alone. With replies delayed by 1.5 s, Nena presses "Disable". Dani's row doesn't change yet, so she opens the menu again, and it still says "Disable". Her second press lands 0.1 s after the reply to her first.

**The right answer.** Dani stays disabled, since everyone chose "Disable" and nobody chose "Enable". Either the second press does nothing, or it's stopped with a message, as a withdrawal is when its result has just changed.

**What it did.** The open menu's item turned into "Enable" under her finger, and the press enabled Dani. There was no question and no message, and his row had no "Disabled" badge. His old session had ended, but his password signed him in again. So someone who was being put out can go on reporting results that nobody else can remove. The timing is narrow: a second press that came before the reply left him disabled.

### For the owner to decide
Each of these was seen, and none plainly breaks a written rule. The numbers go on from the list above.

9. **One mechanic can use up names for good.** With one result, he changed his name to José, Ramón, Luis and Carlos, and then 2,000 more times in 7 s. After he had withdrawn the result and been disabled, an admin still couldn't invite a "Jose". Nobody else can free a reserved name.
10. **An invitation from the first release outlasts its sender.** After the upgrade, Raul was disabled. The admin whom he had invited earlier then joined, and enabled him again. README.md warns of this, and such a link lasts a week.
11. **Its sender isn't told when an invitation can't be mailed.** The relay refused one address for good, and couldn't take "ñico@example.com". Both requests succeeded, and only the server's log said that it had given up on the mail.
12. **Sending an invitation again has no limit.** A senior mechanic had the server send one address 300 mails in about 10 s. The limit of 100 counts them as one invitation.
13. **Searches don't know the spellings that the lists do.** "gaz24" doesn't find "Volga GAZ-24" in the grid, the parts, the logbook or Report a result, though README.md calls them one name. "GAZ 24" does.
14. **A space beside punctuation makes a second part,** with the harm in item 1. "Alternator, 55 A" and "Alternator,55 A" were both listed, as were "3/4" and "3 / 4". NOTES.md says that extra spaces make no difference, which a reader could take to cover these.
15. **Some ordinary emoji are refused as hidden characters.** NOTES.md allows an emoji in a kind's name, and 🔧 works. But ⚙️, 🛠️ and 👨‍🔧 each include an invisible character, so they get "Type it again, without pasting", which can't help.
16. **On a phone, a large map's details are out of sight.** With 80 cars, pressing one picked out its lines, but the list of its parts was 7,500 pixels down, below the whole map.

### What else was tried, and held up
It was on the built server, with the page in Chromium, apart from the passing of time, which was in scenes.
- **Races:** 150 rounds of holding the last spare while its line is removed, handing over while cancelling and reporting, and reporting while the part is renamed or removed. Two admins disabling or demoting each other always left one.
- **Time:** a hold that ran out while the server was down, an invitation at the end of its week, and a hold's end in Havana's time zone.
- **Upgrading:** data saved by a build of 27996b8, with shared and Cyrillic names, two spellings of a car, and a note half typed across the upgrade. The book and the logbook were unchanged, and the old build then refused the new data.
- **Saved data:** a second server on the same folder, and a log that was cut short, altered or missing. Each was refused, but for a log that was cut after a kill, which started with a warning and without its lost end.
- **Mail:** a relay that refuses or defers some addresses, and one that's down across a restart.
- **Accounts:** another person signing in on the same device or in a second tab, a changed password, a demotion with People open, and an ADMIN_EMAIL that's already a member's or a disabled admin's.
- **The sheet:** closing it twice, Back and Forward, saving on a slow or lost connection, an old draft over a newer result, and notes with markup, control characters or 1,000 emoji.
- **What's drawn:** 24 cars' screens and the list of leads against a separate model, scrolling a grid of 80 cars and 450 parts, and its columns as cars are added and renamed.

Backups weren't tried, since `stet deploy` needs a tool that wasn't installed.
