# Harvest Days Returned

A work party planner for a quinoa village that practices ayni, where a day in a neighbor's field is returned with a day's work. A household posts a harvest, and is shown whom to ask, starting with the oldest days that it's owed. Neighbors sign up, the host records who came, the helpers confirm it, and the village secretary corrects disputes. Each household has an ayni book, which shows which day repaid which.

A host can move a harvest or call it off until its day ends in the village. That includes the day itself, because of rain, but only until work is recorded.

## Starting it
    ADMIN_EMAIL=you@example.com ADMIN_PASSWORD=… stet run --watch

That needs Node 22.15 or later. Open http://127.0.0.1:8081 and sign in as the admin, who is the first secretary and can name others. Villagers create an account with a mailed code, which `stet run` prints, and are let in at the secretary's desk. To enter last season's debts, post a harvest that has already happened.

    stet prove --thorough
    stet test --thorough --scripts

NOTES.md has the rules and the open questions. The server is in src/, where state.stet lists what every change has to obey, access.stet says who sees what, and entry.stet, ayni.stet and lineup.stet hold the idea. The page is in site/.

## What's proved
For every mutation, taking Stet's store on trust:
- No household's promises for a date rise above its hands, and it can't lower its hands below what it has promised for today or later. No crew grows beyond what its host needs.
- Only a household's own people promise its hands, or change its details, days away and harvests. A promise never follows a harvest to another date.
- Asking never changes how many hands a household has promised. Only that household does, or the harvest's being moved or called off.
- Once its day has ended, a harvest is never moved, called off or otherwise changed. That a helper's report is then accepted is only tested, and so is the limit on the day itself.
- Nobody gives another household's number in an entry, and no one account gives both. Work isn't recorded before its date, and a day that has counted is never changed or removed.
- Only a secretary lets people in or corrects an entry, and they correct only while the two households disagree and neither is their own.

About the functions that work things out:
- An entry counts exactly when host and helper have given the same number, and a correction alone never makes it count.
- Given the days that two households have worked for each other, the oldest are repaid first, and none is lost or repaid twice. Gathering those days from the saved entries is only tested.
- The line of hands to ask starts with the oldest days that they'd return, and has nobody who is marked busy. A household that has promised hands is in it only for days that it owes beyond those. Finding who is busy and who has been asked, and sharing the places out along that line, are only tested.
- A host's plan never counts more places as covered than the households that have yet to answer have hands free, leaving out those that are busy. That's about the total. What each request covers, and counting the open places and free hands, are only tested.
- Apart from the rules, one function opens a saved entry, and only for its two households, or for a secretary until it counts. That no reply gives one away by other means is only tested.

## What's only tested
That the server accepts what it should, the wording of its refusals, races, lost replies and restarts, that newcomers see nothing, that only its two households see a request for more, the village's date, accounts, and everything on the page. The suggestions are also compared with a plain model, in src/asking_model.tests.

## Worth knowing
- Secretaries decide who is in each household, so a dishonest one could let a second account of their own into one, or shut a helper out before it reports. Each household sees who can sign in for it, and each entry shows who spoke. Admins can demote or disable each other.
- A household needs someone with an email address. The app is in English, and requests show in the app and aren't mailed.
- The page uses Stet's look, data table, dialogs, tabs, toasts and combobox. The month calendar and the knotted cords are drawn by hand, since Stet has no part for them. The desk picks a newcomer's household with a plain select, since the right one is usually chosen already.

## Putting it online
Stet's pages are experimental, and `stet doc KNOWN.pages` lists their known bugs.

For a hosting service, run `stet release --verify --target x86_64-linux-gnu` and then `stet deploy docker`, which adds a Dockerfile and out/backup. Ship everything in out/, and give it these settings. `stet doc DEPLOY BACKUPS` has the rest.
- HOST=0.0.0.0 serves other machines, and PORT is 8080 by default. HOSTS lists the names that people call it by, separated by commas, such as notes.example.com or a router's nas.lan or nas.fritz.box. The server refuses any other, apart from an address or a local name such as localhost.
- STET_BEHIND_PROXY=https says that a proxy in front of it handles TLS. With no proxy, as on a local network, set it to `none`. Passwords and cookies then travel unencrypted.
- DATA is the folder that it saves in, which has to be on a disk that lasts. After the first start, set DATA_THERE=1, so that it won't start empty if that disk is missing. Back it up with `out/backup --from FOLDER --to NEW_FOLDER`, and never with cp.
- ADMIN_EMAIL and ADMIN_PASSWORD add an admin. Use an address that's yours, since its mail can reset the password. If no admin can sign in, a new address adds another.
- SMTP is the mail relay's HOST:PORT, and SMTP_LOGIN is user:password@HOST if it needs a login. MAIL_FROM is the sender's address, and SITE_URL is where a mail's links lead.
