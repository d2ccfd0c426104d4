# Harvest Days Returned

A work party planner for a quinoa village that practices ayni, where a day in a neighbor's field is returned with a day's work. A household posts a harvest, and is shown whom to ask, starting with the oldest days that it's owed and hasn't already called in. It also sees which other hosts are asking those households for the same date, and who has hands to spare if places are left over. A request keeps its places until the day before the harvest begins, and the host can take it back. Neighbors sign up, the host records who came, the helpers confirm it, and the village secretary corrects disputes. Each household has an ayni book, which shows which day repaid which.

A host can move a harvest or call it off until its day ends in the village. That includes the day itself, because of rain, but only until a host or a helper says that someone came.

## Starting it
    ADMIN_EMAIL=you@example.com ADMIN_PASSWORD=… stet run --watch

That needs Node 22.15 or later. Open http://127.0.0.1:8081 and sign in as the admin, who is the first secretary and can name others. Villagers create an account with a mailed code, which `stet run` prints, and are let in at the secretary's desk. Joining a household that's already there also needs a yes from that household or from a second secretary. To enter last season's debts, post a harvest that has already happened.

    stet prove --thorough
    stet test --thorough --scripts

NOTES.md has the rules. The server is in src/, where state.stet lists what every change has to obey, access.stet says who sees what, and entry.stet, ayni.stet, lineup.stet, hosts_day.stet, spoken_for.stet, spare_hands.stet, kept_places.stet and also_asked.stet hold the idea. The longer proofs' lemmas are in src/proofs/. The page is in site/.

## What's proved
The proofs are about the server, so what the page shows is only tested. The one exception is that the page never answers or corrects an entry without starting the pause for the other entries' "Yes". That those are then held for 2 seconds is only tested. They take Stet's store on trust, and say nothing of a call that panics. They cover this build's changes, and not rows that an earlier one saved.

An *entry* says how many hands one household sent to one harvest, and has a number from each side. A *request* is a host's asking a household for hands. A *request for more* asks a debtor for hands on top of its promise, and only those two households see it.

These hold for every change to the data, including any kind that's added later:
- No household's promises for a date rise above its hands, and it can't lower its hands below what it has promised for today or later. No crew grows beyond what its host needs. The saved totals of promises always add up.
- Only a household's own people promise its hands, or change its details, days away and harvests. A promise never follows a harvest to another date, and a request always does.
- Asking, or taking a request back, never changes how many hands a household has promised. Only that household does, or the harvest's being moved or called off.
- No household takes a place that's kept for another, beyond what it's itself being asked for. A waiting request keeps the places asked for, or its household's free hands if fewer. It keeps none if that household is busy, or once the day before the harvest has begun. A request for more doesn't count for any of this.
- Once a household's day at a harvest has counted, it's asked for no more hands there, promises no more, and can't take back those that worked.
- Once its day has ended, neither a harvest nor its crew changes. While either household in one of its entries says that someone came, it isn't moved or called off.
- An entry is only removed if neither household's number is above 0, and its harvest is being moved or called off. No entry stays at a harvest through either.
- A harvest that's called off stays so, holds nobody's hands, and has no work recorded at it.
- A host is never in its own crew or its own helper, and a helper has just one entry at a harvest.
- Nobody gives another household's number in an entry, and no one account gives both. Work isn't recorded before its date in Bolivia, and an entry that has counted is never changed.
- Nobody joins a household that's already there, or leaves one, on the word of one outsider. It takes a secretary who is in it, or else one secretary to propose it and then another, or someone in the household, to carry it out. That a refusal doesn't carry it out is only tested. Only a secretary puts someone in a new household.
- Nobody lets their own account into a household that's already there, or takes it out unless another secretary has proposed that. A proposal ends when its person changes what they asked to join as, or joins or leaves a household.
- Only a secretary corrects an entry, and only while the two households disagree. It can't be their own household's, or have a number that they gave for either side.

What's accepted:
- A promise is accepted just when a neighbor has the hands, the crew is open and has room, and their screen is up to date. A new or raised one also has to leave the places that are kept for others, as above. Once their day there has counted, they can only take back hands that didn't work.
- A host's record of a neighbor, or a neighbor's own report, is accepted just when the harvest's date has come, it isn't called off, their side has yet to give a number, and they didn't give the other side's. So a host can't stop a report by what it records.
- Either household's answer to an entry is accepted just when the entry hasn't counted, their screen is up to date, and they didn't give the other side's number.
- Each of those three saves the number that was sent.
- A move or a call-off is accepted just when it's the host's, the harvest's day hasn't ended, it isn't called off already, their screen is up to date, and neither household in any of its entries says that someone came. A move also needs another date, from today to the end of next year.
- Taking a request back is accepted just when it's the host's, the harvest's day hasn't ended, it isn't called off, the request is still waiting as they saw it, and that household's day there hasn't counted. It ends that request, leaves the promise as it was, and changes no other place.
- Only an admin can disable or enable an account that's in a household.
- That anything else is accepted when it should be is only tested. That includes asking a household for the hands that were suggested.

The ayni book:
- An entry counts exactly when host and helper have given the same number, and a correction alone never makes it count.
- Each day that has counted between two households is in their tally just once, on the side that worked it, and no other day is. The oldest are repaid first, and only one of the two is left owing. That's proved for a neighbor's page of the book, and for the debts that the suggestions go by. The counts on the other screens are only tested.

Whom a host should ask. The suggestions include those under "Also free that day":
- A household is *busy* just when it hosts a harvest that date, is away or has no hands free. It's never suggested then. That a request to it is refused while it hosts or is away is only tested.
- A waiting request *covers* the places that it could fill: the hands asked for, or its household's free hands if fewer. It covers none if that household is busy or its day there has counted.
- A host's requests to a household for one date never cover more than its free hands between them, and other hosts' requests take nothing off. The harvest with the lowest id has first call, and that this is the one posted first is only tested.
- A host is suggested, and may ask for, only the free hands that it isn't already asking for that date.
- A neighbor's owed days are *spoken for* by its promises and covered places at the host's harvests whose day hasn't ended. Once the host has recorded it at a harvest, the host's number stands in place of those until the day counts. Each suggestion says how many of its days are spoken for. That this goes by the village's date is only tested.
- Every other household with such a free hand is suggested, once, unless it's busy, its day there has counted, its request is waiting, or it has turned the host down, backed out or had its request taken back. One that has promised hands is suggested only for its owed days that aren't spoken for. Which answers count as turning the host down, and that a request for more is refused beyond those days, are only tested.
- Every open place that no request covers is given out, unless the suggested households have been given all that they may be.
- A household's *spare* hands are its free hands that are neither suggested nor covered by the host's requests that date. It has any only if its request here is waiting or it counts as having signed up unasked, and not if it's busy or its day here has counted.
- The village is short by just the leftover places beyond all the spare hands. When places are left over, each household that has spare hands is listed with how many, and no other is. Their names, phone numbers and order are only tested.
- Among the suggested households, places go to the oldest owed days that aren't spoken for, so a day that's spoken for earns nobody a place. The step that shares them out is also proved to spread the rest in turn, starting with those whom the host owes least. Hands that are spoken for beyond a debt count as days that the host owes.
- That the host is sent the suggestions at all, and the list under "Busy that day", are only tested.

Who else is asking:
- Only a harvest's host is told, and only while its crew can change. It's told of every other host that has a request waiting on that date, once each, and of no request that isn't there.
- Each number is the sum of that host's requests to that household for that date. It leaves out requests for more, and still has a request whose household's day has counted, since both facts are private.
- The hosts are sorted by name, whatever the case. That isn't always alphabetical, since Á and Ñ come after Z.
- That another host's request never changes a host's suggestions, or what it may ask for, is only partly proved. The proof, in src/independence.stet, leaves out the usual case: a harvest's first request, or the first to a household for a date, which also saves a total of 0. That case is only tested.

The first screen:
- Of the coming harvests that it's given, it lists each moved one in which the household has a place that it hasn't declined, even if its request was taken back. Finding those harvests and places, which heading each goes under, and how it's marked, are only tested.

What stays private:
- No reply or refusal depends on two other households' entries, and so on their debts. A secretary may see those that haven't counted. Recording, reporting, answering and correcting change nothing but entries.
- None depends on another pair's request for more, or on its having been taken back. That includes the kept places, and who else is asking. No move, call-off or refusal can add such a request to the number that the village sees.
- The secretary's desk has no entry that has counted. It's given every other entry, but that it then lists them all, in an order that gives nothing away, is only tested.
- These cover the calls that src/privacy.stet and src/request_privacy.stet list, which are all that read an entry or a crew today. A new call has to be added there by hand. Until then it still can't open an entry that its caller may not see, but only tests keep it from counting entries or showing a request for more.
- They say nothing of how long a reply takes, or of an open page's learning that something has changed. Nor can they stop a guess: the village sees ordinary requests and promises, which tend to follow debts.

## What's checked as it runs
Each change is checked against the store's rules again before it's saved. One rule has only that check: nobody but a secretary sets someone else's name. When a new build starts on saved data, it checks that the totals are the sums of the promises.

## What's only tested
The wording of refusals, races, lost replies and restarts, that newcomers see nothing, who sees a proposal, that a request stops showing once its day has counted, the kept places that a harvest shows, which harvests are chances to return a day, that a household can't mark itself away on a date that it has promised, that no household is added or renamed with a name that reads as another's, which rank each role has, accounts, and everything on the page. The suggestions, the spare hands, who else is asking, and which promises the kept places allow, are also compared with a plain model, in src/asking_model.tests. src/access.tests plays the whole server in two worlds, to see that no debt, request for more or proposal shows.

## Limits
- A confirmed entry is final, so hands that come after the day is confirmed need a second harvest.
- Made-up entries and harvests have no limit. They stay on the desk and on neighbors' screens, even after the accounts that made them are disabled.
- A household can earn more days on one date than it has hands, since relatives come along. Only its promises are limited.
- Accents tell names apart, so Peña and Pena are two households, and the desk doesn't offer one to a newcomer who typed the other. Nothing merges two households.
- The ayni book's "Find a neighbor" is the data table's own search, which tells one kind of apostrophe from another.
- A household renames itself, even to a name that looks like a neighbor's, as it can with a Cyrillic letter.
- Á and Ñ sort after Z.
- On a weak signal, "Ask for 2" can become a request for 2 more.
- A household with nobody left in it is still suggested.
- Any neighbor's report stops a move, even once it's corrected to 0.
- A household can host on a date for which it has promised hands, unwarned.
- A day that only the helper has reported isn't spoken for after midnight.
- Kept places can block an offer of spare hands, when a host has two fields on one date.
- A harvest that moved earlier leaves the first screen when its new day ends, so someone who hasn't looked could still come on the old date.
- "Agree" and "Refuse" start no pause, so a second tap can land on an entry's "Yes".

## Worth knowing
- **We still trust admins.** An admin can disable anyone, and so shut a helper out before it reports. They also name secretaries, so one could make a second account of their own a secretary, and be both of the two people who let someone in. Admins can demote or disable each other.
- Two secretaries who act together can change any household without its say, and one can change their own. The app counts accounts, and can't tell that two belong to one person. Each household sees who can sign in for it, and each entry shows who spoke.
- A harvest that was moved or called off before requests for more were kept private may still show the village one, added to the promise.
- Requests that were already waiting keep places as soon as this build starts. A household that had already promised all that it was asked for can't be asked for more at that harvest, since earlier builds didn't save the number that was asked.
- A household needs someone with an email address. The app is in English, and requests show in the app and aren't mailed.
- The page uses Stet's look, data table, dialogs, tabs, toasts and combobox. The month calendar and the knotted cords are drawn by hand, since Stet has no part for them. The desk picks a newcomer's household with a plain select, since the right one is usually chosen already.

## Putting it online
Stet's pages are experimental.

For a hosting service, run `stet release --verify --target x86_64-linux-gnu` and then `stet deploy docker`, which adds a Dockerfile and out/backup. Ship everything in out/, and give it these settings. `stet doc DEPLOY BACKUPS` has the rest.
- HOST=0.0.0.0 serves other machines, and PORT is 8080 by default. HOSTS lists the names that people call it by, separated by commas, such as notes.example.com or a router's nas.lan or nas.fritz.box. The server refuses any other, apart from an address or a local name such as localhost.
- STET_BEHIND_PROXY=https says that a proxy in front of it handles TLS. With no proxy, as on a local network, set it to `none`. Passwords and cookies then travel unencrypted.
- DATA is the folder that it saves in, which has to be on a disk that lasts. After the first start, set DATA_THERE=1, so that it won't start empty if that disk is missing. Back it up with `out/backup --from FOLDER --to NEW_FOLDER`, and never with cp.
- ADMIN_EMAIL and ADMIN_PASSWORD add an admin. Use an address that's yours, since its mail can reset the password. If no admin can sign in, a new address adds another.
- SMTP is the mail relay's HOST:PORT, and SMTP_LOGIN is user:password@HOST if it needs a login. MAIL_FROM is the sender's address, and SITE_URL is where a mail's links lead.
