# Notes

## Open questions
None.

## Rules that always hold
Who may see and do what:
- A visitor sees only the forms for signing in.
- A mechanic sees every car, part, result, lead and spare, and reports their own results.
- A hold is shown only to its holder and the spare's owner, and a reminder only to its holder.
- A senior mechanic also lists cars, kinds and parts, invites mechanics and disables them. Nobody below that rank can change the lists, or see another person's email address.
- An admin also gives out roles.
- Nobody is enabled unless someone chose "Enable". A press in a person's menu does what its item said when the press began, or nothing.
- No invitation with a recorded sender can be accepted once that sender has lost the right to send it. Its sender is whoever last sent it or changed its role.

Results:
- Nobody can add, overwrite or remove a result in another mechanic's name, not even an admin.
- Nobody gets a name that looks like one that another person has or has reserved, whether by an invitation, by joining, by changing their own or as an admin whom the settings add.
- A name that someone gives up while they have results, spares or holds stays reserved for them, until they take it back.
- Every result has its mechanic's name on it. Only they can change that name, so not even an admin can correct it, and nobody can remove it.
- Any two different results for the same part on the same car are a disagreement, so "needed machining" disputes "bolted on".
- Opposing results stay visible together. No majority or rank settles them.
- A result always names a listed car and a listed part. While it stands, neither can be removed or renamed.

Leads:
- A swap is proven when someone has reported that it bolted on, and nobody has reported anything else. A machined part doesn't pair two cars, and isn't passed on to a partner.
- Two car models are partners in a kind when the same two parts of that kind, or more, are proven on both.
- Each part of that kind that's proven on one partner, and untried on the other, is a lead for the other. Nothing else is a lead.
- A lead never rests on another lead.
- A part that's reported not to fit a car is never suggested for it.

Spares and holds:
- Each person has at most one line for a part, of 1 to 99 spares. Only they can change or remove it, unless they're disabled.
- No line ever has more holds than spares, and each handover takes exactly one, through races, repeated requests and restarts.
- No part is offered, or newly held, for a car that it's reported not to fit.
- In Find a part, such a part is only under "Reported not to fit", even for someone who holds it.
- Find a part never offers or holds a part for any car but the one that it names.
- Spares, holds and handovers never change a result or a lead, and never make a part an option or change its group.
- Nobody has more than one hold for a car and a part, or more than ten in all.
- A hold ends only when its holder or the spare's owner cancels it or is disabled, when the owner hands it over, or when 48 hours have passed.
- A part with spares, or a car with a hold, can't be renamed or removed.
- A reminder names the car and the part as they were at the handover. One whose car or part was renamed under an earlier release stays, with the new name.

## Other rules
- Nobody joins without an invitation, since one result is enough to dispute a swap, and nobody else can remove it.
- The app doesn't try to detect second accounts, so a senior mechanic can invite another address of their own.
- Reads have no rate limit.
- A mechanic has one result for each part on each car. A senior mechanic may report too, and their result counts the same as anyone's.
- A mechanic may change or withdraw their own result. A "wouldn't fit" then no longer counts, so that part may be suggested again.
- A car or a part with results can still have its notes edited, and a part can move to another kind, which can make or end leads.
- Closing the form for a result, a car, a part or spares keeps what was typed, on that device and for that account, even through a sign-out. Cancel or Discard throws it away.
- A note of more than 15 lines scrolls, so that it can't push other results far down the screen.
- Leads with more partners behind them are listed first. A lead's drawing shows the partner that shares the most parts, and at most three of those parts. Each part in it shows its donor and its name, which wrap on a phone.
- The map leaves out a car or a part that has no proven swap and no lead in that kind.
- The grid, the parts, the logbook, Report a result and Record spares find a car's or a part's name by the lists' rule: a hyphen or a dash counts as a space, and a space between a letter and a digit is ignored. The words may come in any order, so "1-1/16" finds 11/16 too, as "1 1/16" does, but "11/16" doesn't find 1 1/16. Notes and the other columns are searched as they're written, apart from case and accents.
- A search of the logbook uses its first 20 different words.
- A disabled mechanic's results stay, and still count.
- Adding or renaming can't give two cars the same year and model, two kinds the same name, or two parts the same donor and name. Case and accents make no difference. A hyphen or a dash counts as a space, and several spaces in a row count as one. A space is ignored at either end, and between a letter and a digit. Any other counts, even beside punctuation, so "1 1/16" isn't "11/16", and "Alternator, 55 A" isn't "Alternator,55 A".
- A pair that was saved before its names counted as the same stays as two, each with its own results, and can be edited. Any new name for either, even a change of case, has to differ from the other's.
- A kind can be removed only when it has no parts.
- A new name for a car, a kind or a part is refused if it has a character that can't be seen, other than an ordinary or a no-break space. Spaces at either end are dropped.
- People can change their own name. A person's name has at least one letter, and only Latin letters, the digits 0 to 9, ordinary spaces and `. , - ' " ( )`. The name of a car, a kind or a part may be in any alphabet. It may have an emoji such as 🔧, but not one that includes an invisible character, as ⚙️ and 👨‍🔧 do.
- Two people's names look alike if they differ only in case, accents, spaces or punctuation, or in I, l and 1, or O and 0. Looser likenesses, such as "rn" and "m", are allowed.
- Two people who shared a name before that was refused keep it until they change it. If both give it up while they have results, neither can take it back, since the other has reserved it.
- A name that's given up with no results, spares or holds is free, even with a reminder, as are those given up before names were reserved. Withdrawing results later, or being disabled, doesn't free a reserved one.
- Someone who is invited or disabled still holds their name. Withdrawing an invitation frees it.
- Disable asks first. The question names the person, and says that their spares, holds and open invitations go for good, and that their results stay. Declining changes nothing, and Enable doesn't ask.
- An open menu keeps the "Disable" or "Enable" that it opened with, even if someone else does that first.
- Disabling someone withdraws all their open invitations, and demoting them withdraws those that their new role couldn't send. The link ends, the line leaves People, and the name and address are free. Enabling or promoting the sender revives nothing, and people who have accepted are untouched.
- Nobody is made the sender of more than 100 open invitations, whether by sending one, by sending another's again or by changing its role. One whose link has expired is still open. Someone who had more before there was a limit keeps them, and can send them again.
- Choosing the role that an invitation already has doesn't change its sender.
- An invitation from before senders were recorded has none, so it outlasts whoever sent it. It gets one if it's sent again or its role is changed.
- The first admin is called "Admin". If that's taken or reserved when the settings add another, they're "Admin 2", and so on.

Finding a part:
- A spare's note is optional, and has up to 200 characters. The list of parts shows every line, under its owner's name. A spare that nobody holds is free.
- Find a part keeps its car and kind in the address. Its options are proven swaps, then leads, then parts that needed machining, then those disputed between bolting on and machining.
- Find a part shows a list, or a message about one, only for the car and the kind that it names. Until that comes it says that it's loading, or couldn't be loaded, and offers nothing. It comes by itself when the connection returns, and stays while the choice is unchanged.
- If the page opens on a list, the car and the kind can't be changed until its script has loaded.
- A hold that's confirmed after the choice has changed is announced with its own part and car.
- Within a group, parts with a free spare come first, then those with more results (for leads, more partners), then by donor and name. An option lists, by name, just the people who have a free one.
- Parts with any "wouldn't fit" on the car come last, by donor and name, with their counts and no spares.
- "Other spares of this kind" comes between the options and those. It has each untried part that isn't a lead, if someone has a free one or the reader holds one for this car, and is left out when it's empty.
- Other spares that are proven on the most cars come first, and then they go by donor and name. One that the reader holds keeps its place, even with none free.
- The messages about no option and no free spare speak only of the options, so other spares can follow either.
- Anyone may hold a free spare of any part that isn't reported not to fit the car, even their own. A hold can't be extended, but once it has ended its holder may hold again.
- An owner can't lower a count below its holds, or remove a line that has any. A handover lowers the count by one, and at zero the line goes, with its note.
- A hold stays if its part stops being an option, or changes kind. While the part is reported not to fit that car, the hold warns both people, and can still be handed over.
- A hold gives its holder the line's note, since that may say where to collect it.
- After a handover, a holder with no result in that square has one reminder for it, however many they were handed. It goes for good when they report or dismiss it, or the car or the part is renamed or removed.
- Any change to a car's year or model, or to a part's donor or name, is a renaming, even one of case. Other edits keep the reminders, and so does a renaming that's refused.
- My spares lists the lines that have holds first, and the holds that end soonest first. A handover asks the owner to confirm it.
- The navigation calls the two screens "Find" and "Spares", so that it fits a phone.
- The navigation's count is the holds on a person's lines plus their reminders. Their holds on other people's lines aren't in it.
- Disabling someone removes their lines and reminders, and ends the holds by them and on their lines. Enabling them revives nothing.
