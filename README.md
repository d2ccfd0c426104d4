# Harvest Days Returned

A work party planner for a quinoa village that practices ayni, where a day in a neighbor's field is returned with a day's work. A household posts a harvest, and is shown whom to ask, starting with the oldest days that it's owed and hasn't already called in. It also sees which other hosts are asking those households for the same date. A request keeps its places until the day before the harvest begins, and the host can take it back. Neighbors sign up, the host records who came, the helpers confirm it, and the village secretary corrects disputes. Each household has an ayni book, which shows which day repaid which.

A host can move a harvest or call it off until its day ends in the village. That includes the day itself, because of rain, but only until a host or a helper says that someone came.

## Starting it
    ADMIN_EMAIL=you@example.com ADMIN_PASSWORD=… stet run --watch

That needs Node 22.15 or later. Open http://127.0.0.1:8081 and sign in as the admin, who is the first secretary and can name others. Villagers create an account with a mailed code, which `stet run` prints, and are let in at the secretary's desk. Joining a household that's already there also needs a yes from that household or from a second secretary. To enter last season's debts, post a harvest that has already happened.

    stet prove --thorough
    stet test --thorough --scripts

NOTES.md has the rules and the open questions. The server is in src/, where state.stet lists what every change has to obey, access.stet says who sees what, and entry.stet, ayni.stet, lineup.stet, hosts_day.stet, spoken_for.stet, kept_places.stet and also_asked.stet hold the idea. The longer proofs' lemmas are in src/proofs/. The page is in site/.

## What's proved
The proofs take Stet's store on trust, and say nothing of a call that panics. They cover this build's changes, and not rows that an earlier one saved.

For every mutation, including any that's added later. None may skip its proof:
- No household's promises for a date rise above its hands, and it can't lower its hands below what it has promised for today or later. No crew grows beyond what its host needs. The saved totals that these go by stay the sums of the promises.
- Only a household's own people promise its hands, or change its details, days away and harvests. A promise never follows a harvest to another date, and a request always does.
- Asking, or taking a request back, never changes how many hands a household has promised. Only that household does, or the harvest's being moved or called off.
- No promise rises into places that are kept for another household, beyond the number that the village sees its own waiting request ask for. A waiting request keeps that number or its household's free hands, whichever is fewer, and none if that household is busy, if it's a request for more, or once the day before the harvest has begun.
- Once a household's day at a harvest has counted, it's asked for no more hands there, promises no more, and can't take back those that worked.
- Once its day has ended, neither a harvest nor its crew changes. While either household in one of its entries says that someone came, it isn't moved or called off.
- An entry is only removed if neither household's number is above 0, and its harvest is being moved or called off. No entry stays at a harvest through either.
- A harvest that's called off stays so, holds nobody's hands, and has no work recorded at it.
- A host is never in its own crew or its own helper, and a helper has just one entry at a harvest.
- Nobody gives another household's number in an entry, and no one account gives both. Work isn't recorded before its date in Bolivia, and an entry that has counted is never changed.
- Nobody joins a household that's already there, or leaves one, on the word of one outsider. It takes a secretary who is in it, or else a secretary's proposal of just that step, and then a yes from another secretary or someone else in the household. Only a secretary puts someone in a new household.
- Nobody lets their own account into a household that's already there, or takes it out unless another secretary has proposed that. A proposal ends when its person's request or household changes.
- Only a secretary corrects an entry, and only while the two households disagree. It can't be their own household's, or have a number that they gave for either side.

What's accepted:
- A promise is accepted just when a neighbor has the hands, the crew is open and has room, and their screen isn't behind. A new or raised one also has to be within what their waiting request asks for, or else leave the places that are kept for others. Once their day there has counted, they can only take back hands that didn't work.
- A host's record of a neighbor, and a neighbor's own report, are accepted just when the harvest's date has come, it isn't called off, that household has yet to give a number, and this account didn't give the other's. So a host can't stop a report by what it records.
- Either household's answer is accepted just when the entry hasn't counted, their screen isn't behind, and this account didn't speak for the other.
- Each of those three saves the number that was sent.
- A move or a call-off is accepted just when it's the host's, the harvest's day hasn't ended, it isn't called off already, their screen isn't behind, and neither household in any of its entries says that someone came. A move also needs another date, from today to the end of next year.
- Taking a request back is accepted just when it's the host's, the harvest's day hasn't ended, it isn't called off, the request is still waiting as they saw it, and that household's day there hasn't counted. It ends that request, leaves the promise as it was, and changes no other place.
- Disabling or enabling an account that's in a household is accepted only from an admin, and no other code does either.
- That any other mutation accepts what it should is only tested.

The ayni book:
- An entry counts exactly when host and helper have given the same number, and a correction alone never makes it count.
- Each day that has counted between two households is in their tally just once, on the side that worked it, and no other day is. The oldest are repaid first, and only one of the two is left owing. That goes from the saved entries to the reply for a neighbor's page, and to the debts that the plan uses. Turning a tally into the counts on the other screens is only tested.

A host's plan:
- A household is busy just when it hosts a harvest that date, is away or has no hands free.
- Each waiting request covers the hands asked for or its own household's free hands, whichever is fewer, and none if that household is busy or its day there has counted. The host's requests at harvests that it posted earlier for that date are taken off those hands first, and no other host's are. So together they never cover more than the household's free hands. The proof orders harvests by their ids, and that this is the order of posting is only tested.
- A household's hands are left over if they're free and none of the host's waiting requests that date asks for them. A new request is accepted only for those.
- The hands that a neighbor has spoken for are its promises and covered requests at the host's harvests whose day hasn't ended, with the host's number in their place where there is one, and none where its day has counted or the harvest is called off. Each suggestion says how many owed days those stand for. That the plan is given the village's date is only tested.
- Every household that can be asked is suggested, once, and no other. None is given more hands than it has left over, or, if it has promised some, than its owed days that aren't spoken for. That a request for more is refused beyond those days, and which answers end the asking, are only tested. Every uncovered place is given out, unless the village runs out of hands.
- Suggestions start with the oldest unreturned day that isn't spoken for, and no place returns a later day, or none, while a suggested household has a hand left over that could return an older one. So a day that's spoken for earns nobody a place. A household whose request is waiting, or whose asking has ended, isn't suggested, whatever it still owes. The function that shares places out is also proved to spread the rest in turn, starting with those whom the host owes least, counting hands that are spoken for beyond a debt.
- That the host is sent a plan at all, and the list of who is busy or is asked at another field, are only tested.

Who else is asking:
- Only a harvest's host is sent the other hosts' requests, and only while its crew can change. It's sent every other host that the village sees waiting for an answer on that date, once each, in the order of their names.
- Each number is the sum of what the village sees that host ask of that household, at its harvests on that date that aren't called off. No line is sent without such a request. Where the page puts the lines, and that it keeps up, are only tested.
- A host's plan, and whether its request is accepted, are the same whatever requests other hosts have made. src/independence.stet proves that for two villages whose saved totals of promises are identical. A request can also save a total of 0 where there was none, and that this changes nothing is only tested.

What stays private. src/privacy.stet and src/request_privacy.stet call each export on two villages that differ only in what its caller may not see, and prove that the reply or the refusal is the same:
- Nothing depends on another pair's entries, and so on their debts. A secretary may see those that haven't counted. Recording, reporting, answering and correcting write to the entries alone.
- Nothing depends on another pair's request for more, or on its having been taken back. That includes the kept places, and who else is asking. No move, call-off or refusal can add one to the hands that the village sees in that place, since those change only when the household promises.
- These cover the exports that they list, which are all that read an entry or a place today. A new one has to be added by hand. Until then only tests keep it from counting entries, though it can only open one through the function that's proved to check who is asking.
- The secretary's desk is proved to list every entry that hasn't counted, and no other. That its order doesn't depend on the rest is only tested.
- They say nothing of how long a reply takes, or of an open page's learning that something has changed. Nor can they stop a guess: the village sees ordinary requests and promises, which tend to follow debts.

## What's checked as it runs
Each change is checked against the store's rules again before it's saved. One rule has only that check: nobody but a secretary sets someone else's name. When a new build starts on saved data, it checks that the totals are the sums of the promises.

## What's only tested
The wording of refusals, races, lost replies and restarts, that newcomers see nothing, who sees a proposal, that a request stops showing once its day has counted, the kept places that a harvest shows, which harvests are chances to return a day, that a household can't mark itself away on a date that it has promised, that no two households' names read the same, which rank each role has, accounts, and everything on the page. The suggestions, who else is asking, and which promises the kept places allow, are also compared with a plain model, in src/asking_model.tests. src/access.tests plays the whole server in two worlds, to see that no debt, request for more or proposal shows.

## Limits
- A confirmed entry is final, so hands that come after the day is confirmed need a second harvest.
- Made-up entries and harvests have no limit. They stay on the desk and on neighbors' screens, even after the accounts that made them are disabled.
- A household can earn more days on one date than it has hands, since relatives come along. Only its promises are limited.
- A household renames itself, even to a name that looks like a neighbor's, as it can with a Cyrillic letter.

## Worth knowing
- **We still trust admins.** An admin can disable anyone, and so shut a helper out before it reports. They also name secretaries, so one could make a second account of their own a secretary, and be both of the two people who let someone in. Admins can demote or disable each other.
- Two secretaries who act together can change any household without its say, and one can change their own. The app counts accounts, and can't tell that two belong to one person. Each household sees who can sign in for it, and each entry shows who spoke.
- A harvest that was moved or called off before requests for more were kept private may still show the village one, added to the promise.
- Requests that were already waiting keep places as soon as this build starts. A household that had already promised all that it was asked for can't be asked for more at that harvest, since earlier builds didn't save the number that was asked.
- A household needs someone with an email address. The app is in English, and requests show in the app and aren't mailed.
- The page uses Stet's look, data table, dialogs, tabs, toasts and combobox. The month calendar and the knotted cords are drawn by hand, since Stet has no part for them. The desk picks a newcomer's household with a plain select, since the right one is usually chosen already.

## Putting it online
Stet's pages are experimental, and `stet doc KNOWN.pages` lists their known bugs.

For a hosting service, run `stet release --verify --target x86_64-linux-gnu` and then `stet deploy docker`, which adds a Dockerfile and out/backup. Ship everything in out/, and give it these settings. `stet doc DEPLOY BACKUPS` has the rest.
- HOST=0.0.0.0 serves other machines, and PORT is 8080 by default. HOSTS lists the names that people call it by, separated by commas, such as notes.example.com or a router's nas.lan or nas.fritz.box. The server refuses any other, apart from an address or a local name such as localhost.
- STET_BEHIND_PROXY=https says that a proxy in front of it handles TLS. With no proxy, as on a local network, set it to `none`. Passwords and cookies then travel unencrypted.
- DATA is the folder that it saves in, which has to be on a disk that lasts. After the first start, set DATA_THERE=1, so that it won't start empty if that disk is missing. Back it up with `out/backup --from FOLDER --to NEW_FOLDER`, and never with cp.
- ADMIN_EMAIL and ADMIN_PASSWORD add an admin. Use an address that's yours, since its mail can reset the password. If no admin can sign in, a new address adds another.
- SMTP is the mail relay's HOST:PORT, and SMTP_LOGIN is user:password@HOST if it needs a login. MAIL_FROM is the sender's address, and SITE_URL is where a mail's links lead.
