# Notes

## Open questions
- **Should a harvest that moved to an earlier date stay on its crew's first screen until the old date?** It doesn't: its card goes when the new day ends. A household that hasn't looked by then could still walk to the field on the old date.
- **Should "Agree" and "Refuse" hold up the entries' "Yes" too?** They don't, since only an entry's answer or correction starts the 2 seconds. But a question about who is in the household is just above the entries on the first screen, and they move up when it goes.

## Rules that must always hold
Days
1. A day counts only after the host and the helper have both confirmed the same number of hands, even if a secretary has corrected it.
2. Nobody confirms for another household, and no one person confirms for both.
3. A day that has counted is never changed or removed, not even by a secretary. An entry in which neither household's number is above 0 holds no day, and is the only kind that's ever removed.
4. A day repays the oldest day owed between those two households, and no day is lost or repaid twice.
5. Nobody records work for a date that hasn't come, or at a harvest that's called off. A host is never its own helper, and a helper has just one entry at a harvest.
6. Only a secretary corrects an entry, only while it's disputed, and never one of their own household's or one in which their own number stands.

Crews

7. No household promises more hands on one date than it has, even by lowering its number of hands afterward.
8. Only a household itself promises its hands, and a promise is for one date. It never follows a harvest to another.
9. No crew has more hands than its host asked for.
10. Only its host posts, changes or calls off a harvest.
11. Suggestions start with the oldest unreturned days that aren't spoken for, and skip households that are busy that date.
12. A host is never told that a place is covered by a household that has no hand free for it. Its requests to a household for one date never cover more than that household's free hands.
13. After a harvest's day has ended, nothing that its host does stops a helper from reporting a day there.
14. Asking never changes what a household has promised.
15. A harvest is never moved or called off once work is recorded at it, and one that's called off never comes back. So no move or call-off removes an entry in which either household says that someone came.
16. No reply or refusal gives an entry, a debt or a request for more away to anyone whom the table below doesn't allow, even after a move or a call-off.
17. Once a household's day at a harvest has counted, it isn't suggested, asked or signed up for more hands there, since they couldn't be recorded. It can only take back the hands that didn't work.

Households

18. Nobody joins or leaves a household on the word of one outsider. It takes a secretary, and then someone already in that household or another secretary. A secretary who is in it needs no second, but can't take themselves out. The person being let in is never one of the two.
19. Only an admin disables or enables an account that's in a household.

Calling days in

20. No owed day is called in twice: a place is never suggested as returning a day that's already spoken for.
21. No household takes a place that's kept for another, beyond what it was itself asked for.
22. Keeping places and taking requests back never change a promise, or give away a debt, an entry or a request for more.

Who else is asking

23. Another host's request never changes whom a host is suggested, in what order or for how many hands, or what it may ask for.
24. An "Also asked by" line is only ever about another host's request to that household, for that date.

Slips

25. A tap that was meant for one entry never confirms another within 2 seconds of the first answer's showing.
26. No household is added or renamed with another's name, whatever its apostrophe.

Spare hands

27. A host is never told that the village is short while spare hands could fill its crew.

Who may see and do what

| Who | May see | May do |
|-|-|-|
| A visitor | Nothing | Create an account |
| A newcomer | Their own request, and not whether anyone has proposed them | Ask to be let in with their household |
| Someone in a household | Households, harvests and who has signed up. Entries, debts and requests for more only if their household is one of the two. Proposals about their own household, with the person's email address | Act for their household: host, ask, take a request back, sign up, record, confirm, dispute, answer a proposal, and change its details and days away |
| A secretary | Also newcomers, accounts, proposals, and every entry that hasn't counted yet | Add a household, propose letting someone in or taking them out, answer a proposal, correct disputes, invite members, and disable or enable those who have no household |
| An admin | The same as a secretary | Also name secretaries, and disable or enable anyone else |

## Other rules
- A day is one person for one day, so a household that sends three hands is owed three days.
- The village's date changes at midnight in Bolivia (UTC−4).
- Several people may sign in for one household, and each belongs to just one.
- Two names are the same whatever their case, spacing, kind of apostrophe or invisible characters. The apostrophes are ', ‘, ’, ʼ, ´, \`, ʻ, ꞌ, ′ and ＇.
- Households that were saved with the same name keep it, and can change their other details. The desk offers a newcomer the one that's spelled as they typed it, or else the oldest.
- One secretary can add a new household, even for themselves. For them to join one that exists, or to leave their own, another secretary has to propose it.
- A proposal changes nothing until a second person agrees. Someone who is to be taken out may be that second, even a secretary, and may also refuse.
- Anyone in the household, or any secretary, can refuse a proposal, including the one who made it. It can then be made again. It also ends if its newcomer changes their request, is turned away or is let in elsewhere.
- There's one proposal about a person at a time. It doesn't expire, and still stands if its secretary is demoted or disabled.
- A harvest is posted for this year or next. To bring in days that are already owed, a host can also post one from the last 20 years, by saying that it has already happened.
- A harvest and its crew can change until the end of its day.
- Moving a harvest frees every promise and asks those households again, even ones that had declined or whose request was taken back.
- If a harvest has moved, a household whose request there was taken back keeps it under "Your coming days" until its day ends, marked "Moved from" the last date and "No longer asked". It needs no answer, and holds no hands or places. The harvest's own page tells everyone the date that it last moved from.
- A harvest can't be moved or called off once its day has ended, even if it was posted as having already happened. On the day itself it can be, until anyone has recorded work at it.
- An entry in which neither household's number is above 0 records no work, whatever a secretary has corrected it to. It goes when its harvest is moved or called off, even if it was confirmed, and that household starts afresh on the new date.
- The host may record a household that never signed up, and a helper may report a day that the host left out. Either may give more hands than were promised, and 0 means that nobody came.
- The roll call's "Another household" finds any part of a name, and ignores case, accents, extra spaces and the kind of apostrophe.
- Either side may change its number until the entry counts, so they can settle a dispute between themselves.
- From when an entry is answered or corrected until 2 seconds after the reply shows, even a refusal, no other entry's "Yes" in that tab can be pressed, and it looks so. A tap on it is dropped, and never sent later. That goes for every screen that has entries.
- A correction needs a reason. If either side then gives another number, the entry is disputed again. A household that never agrees can keep a day from counting, and the entry stays on the secretary's desk.
- Days are matched by the dates on which they were worked, so one that's confirmed late takes its place in that order.
- A household can't mark itself away on a date for which it has promised hands.
- A household is busy on a date if it hosts a harvest, is away, or has promised all its hands. It can't be asked then, but may still offer any hands that it hasn't promised.
- Across all of a host's harvests that aren't called off, a neighbor's hands speak for its oldest owed days. Until a harvest's day ends, those are its promise there and the places that its waiting request covers. Once the host has recorded it there, the host's number stands in place of both, with no time limit. Once its day there has counted, there are none.
- A day that's spoken for is still owed, and the ayni book shows it so. Each suggestion says how many of that household's days are spoken for.
- Each open place goes to the oldest owed day that isn't spoken for. Places that are left over are spread among the rest, starting with those whom the host owes least. For that, hands spoken for beyond a household's debt count as days that the host owes it.
- A waiting request keeps places for its household, whether or not that owes anything: the number that the whole village sees asked, or its free hands if fewer, and none if it's busy. So a request for more keeps none. The host's requests at its other fields take nothing off.
- A host may ask for more while the open places are all kept for others. That household can't raise its promise until a place is freed.
- Keeping ends when the day before the harvest begins. A move keeps places afresh for the new date.
- While its request waits, a household may promise up to the number that the village sees it asked for, if it has the hands and the crew has room. Any other new or raised promise has to fit in places that are neither promised nor kept for others.
- A harvest's page shows everyone how many of its open places are kept, and until when. "Chances to return a day" leaves out a harvest whose open places are all kept for others.
- Asking doesn't stop the neighbor from promising its free hands anywhere.
- Until a harvest's day ends, its host can take back any waiting request, even at a full crew. That works like the household's own no, but the harvest's page says that the host took it back. The household may still sign up. The host is first warned that it can't ask them again unless it moves the harvest.
- Taking back is refused if the household has answered meanwhile, or its day there has counted. Taking back a request for more keeps the promise, and shows only to those two households.
- A waiting request covers only the places that its household could still fill: none if it's busy or its day there has counted, and otherwise the hands asked for or its free hands, whichever is fewer. The other places are suggested as usual.
- A host's waiting requests to one household on one date share its free hands, and the harvest that was posted first has first call, even if it was moved to that date or its crew is full. Other hosts' requests take nothing off.
- A host is suggested, shown as free, and may ask for only the hands that its requests don't yet cover. If that leaves a household none for a harvest, it's listed there under "Busy that day", with that reason.
- Once a household's day at a harvest has counted, neither it nor the host sees its request there any more. The rest of the village still does, since it may not learn of the entry (rule 16).
- A household that's busy while its request waits is listed under "Busy that day", with the reason. The request stays, so it still learns of a move, and covers places again if it becomes free.
- A household that has signed up unasked stays in the suggestions, but only for its owed days that aren't spoken for, as far as it has hands free and isn't busy.
- The host may ask it for more, up to those days. The request waits like any other. The household ends it by changing its promise to another number, by backing out, or by saying that it can't send more, which keeps the promise.
- A household that answers a request by promising at least all that it was asked for counts as having signed up unasked. That goes for a request for more too, and for a move, which counts as asking.
- After any other answer, backing out or a request's being taken back, a household isn't suggested or asked again for that harvest, even if it then signs up or the host needs more. Only a move asks it again.
- A household's spare hands at a harvest are its free hands that are neither suggested there nor covered by that host's requests that date. It has any only if its request there is waiting or it counts as having signed up unasked, and not if it's busy or its day there has counted.
- When the suggestions leave places over, the host sees each household that has spare hands, in the order of their names, with how many and its phone number. The host can't ask for them there, and is told that the household can offer them itself.
- The village is short by the leftover places beyond all the spare hands. If that's none, there's no warning and no advice to move.
- A promise that was saved before the app recorded who had been asked counts as unasked.
- A move asks for a promise and its waiting request for more together, so a household that promised 1 and was asked for 2 more is asked for 3 on the new date. Only those two households see the 3, and the rest of the village sees 1.
- On its own harvest's page, a host sees a line such as "Also asked by Condori for 2" under a household, for each other host whose request to it is waiting on that date. The lines are in the suggestions, under "Also free that day", and in the crew where the host's own request is waiting, even one for more. They aren't under "Busy that day", and they show only until the crew can no longer change.
- A line has the hands that the whole village sees asked, however few the household has free, added up over that host's fields. So it leaves out a request for more, even after a move, and stays once the household's day has counted at the other harvest. Lines are in the order of the hosts' names, whatever their case.
