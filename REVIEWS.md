# Reviews

## 2027-01-08, of db4113b
I found three bugs. None loses a day, overbooks a household or gives anything private away. In each case below, every household has 3 hands.

### Bugs, worst first
1. **A host is told that the village is short of hands when it isn't, and is advised to move.**
   - Input: the village is Condori, Huanca, Mamani and Quispe, and nobody owes anything. Quispe posts a harvest for 3 hands and presses "Ask them all", which asks each for 1. Condori and Huanca each promise 1, and Mamani can't come.
   - Right answer: no such warning. One place is open, and Condori and Huanca have 4 hands free between them. Neither is busy or has refused anything. NOTES.md says that the app won't ask them for more, but that doesn't make the village short, and a move would free every promise.
   - What it did: Quispe's page says "The village is 1 hand short that day. Another date may suit better.", and shows none of the free hands. Condori's says "You have 2 hands free that day, and the crew needs 1 more", and its raising its promise to 2 fills the crew.
   - It needs no refusal. If Quispe asks each for 1 and then raises its need to 6, it's told that the village is 3 hands short, though the village has 9.
2. **Two households can share a name if the apostrophe is typed another way.**
   - Input: there's a household called `Ch'uqi`. A newcomer asks to come in as `Ch´uqi`, with the ´ (U+00B4) that people often use for an apostrophe on a Spanish keyboard. The secretary presses "Let in".
   - Right answer: the desk offers "Into Ch'uqi", and refuses a new household of that name, as it does for `Ch’uqi`. NOTES.md says that no two households share a name, whatever its kind of apostrophe.
   - What it did: it added a second household, with 3 hands and an ayni book of its own. Nothing removes or merges a household. The desk doesn't match `` ` `` (U+0060), ʻ (U+02BB), ꞌ (U+A78C) or ＇ (U+FF07) either.
3. **Names that begin with Á or Ñ come after Y.**
   - Input: Álvarez, Ñaupa and Yucra each ask Mamani for 1, on the date of Quispe's harvest.
   - Right answer: Quispe sees "Also asked by" Álvarez, Ñaupa and then Yucra. The ticket and NOTES.md put the lines in the order of the hosts' names, and these are ordinary names in Bolivia.
   - What it did: Yucra, Álvarez, Ñaupa. The ayni book also lists Mamani, Yucra, Álvarez, Ñaupa.

### For the owner to decide
README.md or NOTES.md allows each of these. I tried them, and each could hurt someone.
- **Two hosts can still count on the same hands unwarned.** Mamani promises Condori 1 and is asked for 2 more, and Quispe asks it for 2. Quispe sees no line, and is told "You've asked for enough hands". This is NOTES.md's open question.
- **A line can outlast its request.** Condori asks Mamani for 2, and on the day both confirm that nobody came. Quispe still sees "Also asked by Condori for 2", and Condori can't take that request back.
- **An owed day can be called in twice, in two ways.** Mamani owes Quispe 3 days, and on the day it's recorded for 1 hand and then promises 3. Quispe's next harvest suggests it for 2 of those days again. Or Mamani owes 2, promises 2 and reports them, and Quispe hasn't recorded it by midnight. Both days are suggested again.
- **A debtor is passed over while its request waits.** Mamani owes Quispe 3 days and is asked for 1. Quispe raises its need to 3, and is suggested two households that owe nothing.
- **Hands that have worked can be promised again that day.** Mamani promises Condori 3, is recorded for 3, backs out, and then confirms. Quispe is suggested it with "3 hands free", and Mamani earns 6 days with 3 hands.
- **A host can call a harvest off on its evening,** if nobody has recorded work yet. At 19:00, a helper that had promised 2 is shown "Not needed", and its report is refused.
- **A slip that both confirm is final,** even "nobody came". Only a second harvest can make up for it.
- **A household that won't agree keeps a day from counting.** The helper and the secretary say 3, and the host says 0. The book says "You're even".
- **A made-up entry never leaves** its neighbor's first screen or the desk, even once its maker is disabled and the secretary has corrected it to 0.
- **A household can take a neighbor's name,** as `Mаmani` with a Cyrillic а.
- **An admin can get into any household.** With a second account as a secretary, one let a third account into Mamani, without Mamani's say.

### What else I tried, and found right
- **The built server:** 16,000 random steps from 8 callers at once, in villages of 6 and 16 households, with kills and restarts, on data that the first release had saved. No call panicked. Promises stayed within hands and crews. The books and the "Also asked by" numbers matched a separate count, and each suggestion that I followed was accepted.
- **Size:** with 150 households and about 25,000 entries over 19 years, the slowest query took 0.05 s, and a restart 0.2 s.
- **In Chromium:** "Ask them all", double presses, retyping a household in the roll call, seven tabs at once, and the lines on a phone.
- **In scenes:** pages left open over midnight, a lost reply with a restart, a page that changes under a half-filled form, odd addresses and months, and a secretary's inviting or withdrawing someone else's account.

## 2027-01-08, a second review, of d303feb
The code is the same as above, so those three bugs stand. I looked where that review didn't, and found two small ones. Neither loses a day, overbooks a household or gives anything private away.

### Bugs, worst first
1. **On a weak signal, "Ask for 2" can become a request for 2 more, which the host never made.**
   - Input: Condori, Mamani and Quispe each have 4 hands, and Mamani owes Quispe 4 days. Quispe posts a harvest in 5 days and another in 10, each for 2 hands. It has the first one's page open when its signal drops. Mamani signs up there for 2, unasked. Quispe presses the "Ask for 2" that's still under Mamani, and its signal returns two seconds later.
   - Right answer: nothing more is asked, and Quispe is told that things have changed, as it is when it takes back a request that has been answered. It wanted 2 hands from Mamani, and has them. Asking for more is another decision, whose button says "Ask for 2 more".
   - What it did: it saved a request for more at the full crew, with no warning. Mamani's page says "Quispe asks you for 2 more, which would make 4 hands in all", and promising 4 is refused. The second harvest had suggested Mamani for 2. Until that request ends, it says "4 days already spoken for", and gives one of those places to Condori, which owes nothing.
2. **The roll call can't find a household if a space follows its name.**
   - Input: at a harvest whose date has come, the host types `Mamani ` in "Another household". A phone's keyboard usually adds that space when a suggested word is tapped.
   - Right answer: Mamani is offered. The ayni book's "Find a neighbor" finds it from the same text, and NOTES.md says that spacing doesn't make another name.
   - What it did: it says "No matches", and "Add" records nothing. If the village has both Condori and Condori Nina, `Condori ` offers only Condori Nina, which is the wrong household.

### For the owner to decide
README.md or NOTES.md allows each of these, or doesn't say. I tried them, and each could hurt someone.
- **A helper can miss a move, and walk to the field on the old date.** Nina promises 2 hands. The host moves the harvest, and takes the new request back before Nina has looked. Nina's first screen then has no word of that harvest, and the harvest's own page doesn't say that it moved.
- **A household that has left the village is still asked first.** Huanca owes 3 days, and its only person is taken out. It's still suggested with "3 hands free", though nobody can answer for it or change that number. Asking it keeps all 3 places, and another debtor's promise is refused. Only taking the request back frees them early, and nothing tells the host to.
- **Any neighbor can stop a move for rain.** On the day, a household that isn't in the crew reports 1 hand. The host says 0 and the secretary corrects it to 0, but the harvest still can't be moved or called off.
- **A slow double tap confirms the next entry too.** Two entries wait on the first screen of a phone. A tap on "Yes, 2 hands came" slides the next card under the finger, and a second tap 0.6 s later confirmed its "Yes, nobody came", which is final. One within 0.3 s is dropped.
- **A household can post its own harvest on a date for which it has promised all its hands.** Neither it nor the other host is warned, although marking itself away on that date is refused.
- **Leaving an accent off makes a second household.** With Álvarez in the village, the desk offers a newcomer from `Alvarez` "As a new household", and one press adds it for good. `Quispe - Mamani` is also let in beside `Quispe-Mamani`.

### What else I tried, and found right
- **Upgrades from three builds in between** (787cb50, 87a5c38 and a995bc2), with 600 random steps before each and 600 after. Books, entries and crews came through the same, except that a request whose day has counted is now hidden, as NOTES.md says. Nothing panicked.
- **The data folder:** a second server on it is refused, a link to it works, and a log that's cut short stops the server with a clear message.
- **Accounts:** two admins demoting or disabling each other at once, joining with an invited address, an address in capitals or with spaces, and ADMIN_EMAIL set to a member's address.
- **Odd input:** markup, `%SCRIPTS%`, control characters, emoji and right-to-left text in names and notes, numbers such as 2.5 and 1e1, and days away from the year 0 to 9999 around promises in two years.
- **In Chromium:** Spanish, Quechua and Aymara settings, a time zone 18 hours ahead of Bolivia's, the main screens on a phone, reloading half-filled forms, Back after signing out, typing before the script has come, a 36 s outage, and leaving the page during a slow "Ask them all".
- **The page at size,** with the processor slowed four times: 120 households, about 500 harvests in a month, 952 entries on the desk, and 1,200 days with one neighbor. The slowest screen took 3.6 s.

I couldn't try out/backup or the check in `stet release --verify`, since they need Stet's extra tools, which aren't installed. The release itself builds and passes its tests.
