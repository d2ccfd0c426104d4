# Notes

There are no open questions. README.md says what an *entry*, a *request* and a *request for more* are.

## Rules that must always hold
Days

1. A day counts only after the host and the helper have both confirmed the same number of hands, even if a secretary has corrected it. Nobody confirms for another household, and no one person confirms for both.
2. A day repays the oldest day owed between those two households, and no day is lost or repaid twice.
3. Work that's on record stays there. A day that has counted is never changed, not even by a secretary. A harvest is never moved or called off while either household in an entry says that someone came, and only an entry in which neither says so is ever removed.
4. Nobody records work for a date that hasn't come, or at a harvest that's called off. A host is never its own helper, and a helper has just one entry at a harvest.
5. After a harvest's day has ended, nothing that its host does stops a helper from reporting a day there.
6. Only a secretary corrects an entry, only while it's disputed, and never one of their own household's or one in which their own number stands.
7. A tap that was meant for one entry never confirms another within 2 seconds of the first answer's showing.

Crews

8. Only its host posts, changes or calls off a harvest, and one that's called off never comes back.
9. No household promises more hands on one date than it has, even by lowering its number of hands afterward. No crew has more hands than its host asked for.
10. Only a household itself promises its hands, so asking, keeping places and taking a request back never change a promise. A promise is for one date, and never follows a harvest to another.
11. No household takes a place that's kept for another, beyond what it was itself asked for.
12. Once a household's day at a harvest has counted, it isn't suggested, asked or signed up for more hands there. It can only take back the hands that didn't work.

What a host is told

13. Suggestions skip busy households, and start with the oldest unreturned days that aren't spoken for, so no owed day is called in twice.
14. A host's requests to a household for one date never cover more places than that household has free hands.
15. A host is never told that the village is short while spare hands could fill its crew.
16. Another host's request never changes a host's suggestions, or what it may ask for. An "Also asked by" line is only ever about such a request, to that household and for that date.

People

17. Nobody joins or leaves a household on the word of one outsider. It takes a secretary, and then someone already in that household or another secretary. A secretary who is in it needs no second, but can't take themselves out. The person being let in is never one of the two.
18. Only an admin disables or enables an account that's in a household.
19. No household is added or renamed with another's name.
20. No reply or refusal gives an entry, a debt or a request for more away to anyone whom this table doesn't allow, whatever is moved, called off, kept or taken back.

| Who | May see | May do |
|-|-|-|
| A visitor | Nothing | Create an account |
| A newcomer | Their own application, and not whether anyone has proposed them | Ask to be let in with their household |
| Someone in a household | Households, harvests and who has signed up. Entries, debts and requests for more only if their household is one of the two. Proposals about their own household, with the person's email address | Act for their household: host, ask, take a request back, sign up, record, confirm, dispute, answer a proposal, and change its details and days away |
| A secretary | Also newcomers, accounts, proposals, and every entry that hasn't counted yet | Add a household, propose letting someone in or taking them out, answer a proposal, correct disputes, invite members, and disable or enable those who have no household |
| An admin | The same as a secretary | Also name secretaries, and disable or enable anyone else |

## Other rules
Households
- Several people may sign in for one household, and each belongs to just one. One secretary can add a new household, even for themselves.
- Two names are the same whatever their case, spacing, invisible characters or kind of apostrophe (', ‘, ’, ʼ, ´, \`, ʻ, ꞌ, ′ or ＇). The roll call's search finds any part of a name, and ignores case, accents, extra spaces and the kind of apostrophe.
- Households that were saved with the same name keep it, and can change their other details. The desk offers a newcomer the one that's spelled as they typed it, or else the oldest.
- There's one proposal about a person at a time. Anyone in the household or any secretary can refuse it, and it can then be made again. Someone who is to be taken out may agree or refuse too.
- A proposal ends if its newcomer changes their application, is turned away or is let in elsewhere. It doesn't expire, and still stands if its secretary is demoted or disabled.
- A household is *busy* on a date if it hosts a harvest, is away or has no hands free. It can't be asked then, but may offer any hands that it hasn't promised. It can't mark itself away on a date for which it has promised hands.

Harvests and moves
- The village's date changes at midnight in Bolivia (UTC−4). A harvest is posted for this year or next, or as having already happened in the last 20 years. It and its crew can change, and it can be moved or called off, until its day ends.
- A move frees every promise, keeps places afresh, and asks the whole crew again, even those that had declined or whose request was taken back. It asks for a promise and its waiting request for more together, though the rest of the village sees only the number that was promised.
- A move or a call-off removes the entries in which both households' numbers are 0 or missing, even if they were confirmed, and whatever a secretary has corrected them to.
- A moved harvest shows everyone the date that it last moved from. A household whose request there was taken back keeps it under "Your coming days" until its day ends, marked "No longer asked".

Entries
- The host may record a household that never signed up, and a helper may report a day that the host left out. Either may give more hands than were promised, and 0 means that nobody came.
- Either side may change its number until the entry counts. A correction needs a reason, and the entry is disputed again if either side then gives another number. A household that never agrees keeps the day from counting, and the entry stays on the desk.
- Days are matched by the dates on which they were worked, so one that's confirmed late takes its place in that order.
- From when an entry is answered or corrected until 2 seconds after the reply shows, even a refusal, every other entry's "Yes" in that tab is disabled. A tap on one is dropped, and never sent later.

Requests
- A waiting request *covers* the places that its household could fill: the hands asked for, or its free hands if fewer, and none while it's busy. A host's requests for one date share those hands. The harvest that was posted first has first call, even if it was moved to that date or its crew is full.
- A waiting request *keeps* places until the day before the harvest begins: the number that the village sees asked, or its household's free hands if fewer, and none while it's busy. So a request for more keeps none.
- A household may promise up to the number that the village sees it asked for, if the crew has room. Any other new or raised promise has to leave the places that are kept for others, even if the host has asked for more.
- A harvest's page shows everyone how many open places are kept, and until when. "Chances to return a day" leaves out a harvest whose open places are all kept for others.
- A household counts as having *signed up unasked* if it did, if it promised at least all that it was last asked for, or if its promise was saved before the app recorded who had been asked. The host may ask it for more, up to its owed days that aren't spoken for. It answers by changing its promise, by backing out, or by saying that it can't send more.
- After any other answer, backing out or a request's being taken back, only a move asks that household again. It may still sign up.
- A host can take back a waiting request until the harvest's day ends, even at a full crew, after a warning that it can't ask again. That works like the household's own no, but the page says that the host took it back.
- Once a household's day at a harvest has counted, its request there covers nothing and can't be taken back, and neither household sees it. The rest of the village still does, since it may not learn of the entry.

Suggestions
- A neighbor's oldest owed days are *spoken for* by its promises and covered places at the host's harvests whose day hasn't ended. Once the host has recorded it at a harvest, the host's number stands in place of those, with no time limit, until the day counts. Each suggestion says how many days are spoken for.
- Places that return no owed day are spread in turn, starting with those whom the host owes least. For that, hands that are spoken for beyond a debt count as days that the host owes.
- A host is suggested, shown as free, and may ask for only the hands that its requests for that date don't cover. A household that has signed up unasked is suggested only for its owed days that aren't spoken for.
- "Busy that day" lists, with the reason, each household that has yet to answer and is busy, and each that's left no hands by the host's requests at its other fields.
- A household's *spare* hands are its free hands that are neither suggested nor covered. It has any only if its request is waiting or it counts as having signed up unasked, and not if it's busy or its day there has counted.
- When places are left over, the host sees who has spare hands, in the order of their names, with how many and a phone number. Only those households can offer them. The host is told that the village is short by any places beyond those hands, and that another date may suit better.
- While its crew can change, a host sees a line such as "Also asked by Condori for 2" under each household that's suggested, is also free or has the host's own request waiting. The number is what the village sees asked, added up over that host's fields. The lines are in the order of the hosts' names, whatever their case.
