# Harvest Days Returned

This is a work party planner for a quinoa village that practices ayni, where a day in a neighbor's field is returned with a day's work. A household posts a harvest and is shown whom to ask, starting with the oldest days that it's owed. Neighbors sign up, the host records who came, the helpers confirm it, and the village secretary corrects disputes.

A *hand* is one person for one day. An *entry* says how many hands a household sent to a harvest, and counts once host and helper give the same number. A *request* is a host's asking a household for hands, and a *request for more* asks a debtor for hands on top of its promise. A request *keeps* places in the crew until the day before the harvest, and *calls in* the days that its household owes. NOTES.md has the rules.

## Trying it
You need Node 22.15 or later. Start the server:

    ADMIN_EMAIL=secretary@example.com ADMIN_PASSWORD=quinoa-at-dawn stet run --watch

Open http://127.0.0.1:8081. Three people take turns, so sign out between them, or use a browser for each.

1. Press "Create an account", and join as Rosa, with rosa@example.com and the password llamas-at-dusk. The server prints the code that it would have mailed. Ask to be let in as the household Quispe, with 3 hands.
2. Do the same for Luis, with luis@example.com and the household Mamani.
3. Sign in as secretary@example.com, open "Desk", and press "Let in" beside each of them.
4. As Luis, press "Post a harvest". Give yesterday's date, the field Pampa and 1 hand, tick "It has already happened", and press "Post". Under "Who came?", choose Quispe and press "Add".
5. As Rosa, press "Yes, 1 hand came". The day now counts, so Mamani owes it to Quispe.
6. Still as Rosa, post a harvest for next week, at the field Loma, for 1 hand. "Whom to ask" names Mamani, with "Owes you 1 day". Press "Ask for 1" to call that day in.

Steps 4 and 5 are also how a new village enters last season's debts.

## What's proved, and what's only tested
    stet prove --thorough
    stet test --thorough --scripts

The proofs are about the server. They take Stet's store on trust, say nothing of a call that panics, and don't cover rows that an earlier build saved.

**Every change to the data** is proved to keep the rules in src/state.stet. Nobody promises more hands than they have, overfills a crew or takes a place that's kept for another. Nobody promises or confirms for another household, and a day that has counted is final. Only a secretary with no part in a dispute corrects it, and nobody joins or leaves an existing household on the word of one outsider. That refusing such a proposal doesn't carry it out is only tested. The rule that only a secretary sets someone else's name is just checked on every change, and the saved totals of promises are checked when a new build starts.

**What's accepted** is proved exactly for promising, recording, reporting, answering an entry, moving, calling off and taking a request back. It's also proved that only an admin disables or enables an account that's in a household. That anything else is accepted when it should be is only tested, even asking for the hands that were suggested.

**The ayni book** has each day that has counted just once, and repays the oldest first. That's proved for a neighbor's page of the book, and for the debts that the suggestions go by. The counts on other screens are only tested.

**The suggestions** are proved to name everyone who may be asked and nobody who is busy, to start with the oldest owed days, and to call no day in twice. So are the number of places that waiting requests cover, the hands that neighbors have to spare, and how many hands the village is short. Spreading the remaining places in turn is proved only for the step that shares them out. These parts are only tested:
- The host is sent the suggestions at all, with the right list under "Busy that day", and the right names, phones and order for spare hands.
- The days that are already called in go by the village's date, and of a host's two fields, the one that was posted first has first call on a neighbor.
- The right answers count as turning a host down.
- A request is refused while its household hosts or is away, and a request for more is refused beyond the days that are left to call in.

**Who else is asking** a neighbor for that date is proved to be told only to the host, in full, by the numbers that the village sees. That another host's request never changes a host's suggestions, or what it may ask for, is only partly proved. The proof leaves out the usual case, which is a harvest's first request or the first to a household for a date. That case is only tested.

**The first screen** is proved to list each moved harvest that it's given, if the household is in that crew and hasn't declined. Finding those harvests and crews, and each one's heading and marks, are only tested.

**Privacy** is proved in that no reply or refusal depends on two other households' entries, debts or requests for more. A secretary may see the entries that haven't counted. That the desk lists them all, in an order that gives nothing away, is only tested. The proofs cover the calls that src/privacy.stet and src/request_privacy.stet list, and a new call has to be added by hand. Until then it can't open an entry that its caller may not see, but only tests keep it from counting entries or showing a request for more. They say nothing of how long a reply takes, or of a page's learning that something has changed. Nor can they stop a guess, since requests and promises tend to follow debts.

**Everything else is only tested.** That includes accounts and roles, who sees what of newcomers and proposals, households' names, days away, the kept places and ended requests that a screen shows, chances to return a day, the wording of refusals, races, lost replies and restarts. It includes the whole page too, except that answering or correcting an entry is proved to start a pause for the other entries' "Yes". That the pause holds them for 2 seconds is only tested. Tests also compare the suggestions with a plain model.

## Limits
- A confirmed entry is final, so hands that come later need a second harvest.
- A household can earn more days on one date than it has hands, since relatives come along.
- Made-up entries and harvests have no limit, and stay after their makers are disabled.
- Any neighbor's report stops a move, even once it's corrected to 0.
- A harvest that moved earlier leaves the first screen when its new day ends, so someone who hasn't looked could still come on the old date.
- A household can host on a date for which it has promised hands, unwarned.
- A household with nobody left in it is still suggested.
- A day that only the helper has reported isn't spoken for after midnight, so it can be called in again.
- Kept places can block an offer of spare hands, when a host has two fields on one date.
- On a weak signal, "Ask for 2" can become a request for 2 more.
- "Agree" and "Refuse" start no pause, so a second tap can land on an entry's "Yes".
- Accents tell names apart, so Peña and Pena are two households, and nothing merges them. A household can also rename itself to look like a neighbor, as with a Cyrillic letter.
- Á and Ñ sort after Z, and the book's "Find a neighbor" tells one kind of apostrophe from another.
- Admins are trusted, since they name secretaries and can disable anyone, even each other. Two secretaries together can change any household, one can change their own, and the app can't tell that two accounts are one person's.
- In data from early builds, a moved or called-off harvest may show the village a request for more, and a household that promised all that was asked can't be asked for more.
- A household needs someone with an email address. The app is in English, and requests aren't mailed.

## Putting it online
Stet's pages are experimental. Run `stet release --verify --target x86_64-linux-gnu` and then `stet deploy docker`. Ship everything in out/, with these settings. `stet doc DEPLOY BACKUPS` has the rest.
- HOST=0.0.0.0 serves other machines, PORT is 8080 by default, and HOSTS lists the names that people call it by, separated by commas.
- STET_BEHIND_PROXY is `https` if a proxy handles TLS. With `none`, passwords and cookies travel unencrypted.
- DATA is a folder on a disk that lasts. After the first start, set DATA_THERE=1, so that it won't start empty. Back it up with `out/backup --from FOLDER --to NEW_FOLDER`, and never with cp.
- ADMIN_EMAIL and ADMIN_PASSWORD add an admin, who is the first secretary. Use an address that's yours, since its mail can reset the password. If no admin can sign in, a new address adds another.
- SMTP is the mail relay's HOST:PORT, and SMTP_LOGIN is user:password@HOST if it needs one. MAIL_FROM is the sender's address, and SITE_URL is where a mail's links lead.

## The code
The server is in src/ and the page in site/, and AGENTS.md says where to start. The page uses Stet's look, data table, dialogs, tabs, toasts and combobox. The calendar and the knotted cords are drawn by hand, since Stet has no part for them. The desk picks a newcomer's household with a plain select, since the right one is usually chosen already.
