# Notes

## Open questions
None.

## Rules that always hold
Who may see and do what:
- A visitor sees only the forms for signing in.
- A mechanic sees every car, part, result, lead and spare. A hold is shown only to its holder and the spare's owner, and a reminder only to its holder.
- A senior mechanic also lists cars, kinds and parts, invites mechanics and disables them. Nobody below that rank can change the lists, or see another person's email address. An admin also gives out roles.
- Nobody is enabled unless someone chose "Enable". A press in a person's menu does what its item said when the press began, or nothing.
- No invitation with a recorded sender can be accepted once that sender has lost the right to send it. Its sender is whoever last sent it or gave it a different role.

Results and names:
- Nobody can add, overwrite or remove a result in another mechanic's name, not even an admin.
- Any two different results in a square are a disagreement, so "needed machining" disputes "bolted on". They stay visible together, and no majority or rank settles them.
- A result always names a listed car and a listed part. A car or a part can't be renamed or removed while it has results, nor a part while it has spares, nor a car while it has a hold.
- Every result has its mechanic's name on it. Only they can change that name, and nobody can remove it.
- Nobody gets a name that looks like one that another person has or has reserved, by any route. A name that's given up with results, spares or holds stays reserved until its owner takes it back.

Leads and misfits:
- A swap is proven when someone has reported that it bolted on, and nobody has reported anything else.
- Two cars are partners in a kind when the same two parts of that kind, or more, are proven on both. Each part of that kind that's proven on one, and untried on the other, is a lead for the other. Nothing else is a lead, so none rests on another lead or on a machined part.
- A part with any "wouldn't fit" on a car is a misfit, and is never suggested, offered or newly held for that car. Find a part has it only under "Reported not to fit", even for someone who holds it.

Spares and holds:
- Each person has at most one line for a part, of 1 to 99 spares. Only they can change or remove it, unless they're disabled.
- No line ever has more holds than spares, and each handover takes exactly one, through races, repeated requests and restarts.
- Nobody has more than one hold for a car and a part, or more than ten in all.
- A hold ends only when its holder or the spare's owner cancels it or is disabled, when the owner hands it over, or when 48 hours have passed.
- Find a part never offers or holds a part for any car but the one that it names.
- Spares, holds and handovers never change a result or a lead, and never make a part an option or change its group.
- A reminder names the car and the part as they were at the handover.

## Other rules
People:
- Nobody joins without an invitation, since one result is enough to dispute a swap.
- A person's name has at least one letter, and only Latin letters, the digits 0 to 9, ordinary spaces and `. , - ' " ( )`. Two look alike if they differ only in case, accents, spaces or punctuation, or in I, l and 1, or O and 0.
- People can change their own name. One that's given up with no results, spares or holds is free, even if they have a reminder. Someone who is invited or disabled still holds their name and their reserved ones, and withdrawing results frees none.
- The first admin is called "Admin". If that's taken or reserved when the settings add another, they're "Admin 2", and so on.
- Nobody is made the sender of more than 100 open invitations, and one whose link has expired is still open. Withdrawing one ends its link, takes it out of People, and frees its name and address.
- Disabling someone withdraws their open invitations, removes their lines and reminders, and ends the holds by them and on their lines. Demoting someone withdraws the invitations that their new role couldn't send. Enabling or promoting them revives nothing.
- Disable asks first, and the question names the person and says what goes and what stays. Enable doesn't ask. An open menu keeps whichever of the two it opened with.

The lists:
- No two cars get the same year and model, no two kinds the same name, and no two parts the same donor and name. Case and accents make no difference. A hyphen or a dash counts as a space, and several spaces in a row count as one. A space is ignored at either end, and between a letter and a digit. Any other counts, even beside punctuation, so "1 1/16" isn't "11/16", and "Alternator, 55 A" isn't "Alternator,55 A".
- A name may be in any alphabet, and is saved without the spaces at its ends. A new one is refused if it has a character that can't be seen, other than an ordinary or a no-break space. So an emoji such as 🔧 is allowed, but not one that includes an invisible character, as ⚙️ and 👨‍🔧 do.
- Any change to a car's year or model, or to a part's donor or name, is a renaming, even one of case. Results, spares and holds stop no other edit, so a part can still move to another kind, which can make or end leads.
- A kind can be removed only when it has no parts.

Results and their screens:
- Each person has one result in a square, which they may change or withdraw. Only results that stand count, so a former misfit can be suggested again.
- Closing the form for a result, a car, a part or spares keeps what was typed, on that device and for that account, even through a sign-out. Cancel or Discard throws it away.
- A note of more than 15 lines scrolls.
- Leads with more partners are listed first. A lead's drawing shows the partner that shares the most parts, and at most three of those, each with its donor and its name.
- The map leaves out a car or a part that has no proven swap and no lead in that kind.
- The grid, the parts, the logbook, Report a result and Record spares find a car or a part by any spelling that the lists count as its name. The words may come in any order, so "1-1/16" also finds 11/16, but "11/16" doesn't find 1 1/16. Other text is searched as it's written, apart from case and accents. The logbook uses a search's first 20 different words.

Find a part:
- It keeps its car and kind in the address, and shows a list or a message only for those. Until that comes it says that it's loading, or couldn't be loaded. The list comes by itself when the connection returns, and stays while the choice is unchanged.
- If the page opens on a list, the car and the kind can't be changed until its script has loaded.
- The options are proven swaps, then leads, then parts that needed machining, then those disputed between bolting on and machining. Within a group, parts with a free spare come first, then those with more results (for leads, more partners), then by donor and name. Each lists, by name, the people who have a spare that nobody holds.
- "Other spares of this kind" follows, unless it's empty. It has each untried part that isn't a lead, if someone has a free one or the reader holds one for this car. Those proven on the most cars come first, and then they go by donor and name.
- Misfits come last, by donor and name, with their counts and no spares.
- The messages about no option and no free spare speak only of the options, so other spares can follow either.
- A hold that's confirmed after the choice has changed is announced with its own part and car.

Spares, holds and reminders:
- A line's note is optional, and has up to 200 characters. The list of parts shows every line under its owner's name, and a hold gives its holder the note.
- Anyone may hold a free spare, even their own. A hold can't be extended, but once it has ended its holder may hold again.
- An owner can't lower a count below its holds, or remove a line that has any. A handover asks them to confirm it, and the line goes with its last spare.
- A hold stays if its part stops being an option, or changes kind. While the part is a misfit, the hold warns both people, and can still be handed over.
- After a handover, a holder with no result in that square has one reminder for it, however many they were handed. It goes for good when they report or dismiss it, or the car or the part is renamed or removed.
- My spares lists the lines that have holds first, and the holds that end soonest first.
- The navigation calls the two screens "Find" and "Spares". Its count is the holds on a person's lines plus their reminders.

Rows from an earlier release:
- Two cars, kinds or parts whose names now count as the same stay as two, and can be edited. Any new name for either, even a change of case, has to differ from the other's.
- Two people who share a name keep it until they change it. If both reserve it, neither can take it back. A name that was given up before names were reserved is free.
- An invitation with no recorded sender gets one if it's sent again or its role is changed. Someone who has over 100 keeps them, and can send them again.
- A reminder whose car or part was renamed back then stays, with the new name.
