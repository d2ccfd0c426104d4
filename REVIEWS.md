# Reviews

## 2027-01-08, of db4113b
I found three bugs. None loses a day, overbooks a household or gives anything private away. In each case below, every household has 3 hands.

### Bugs, worst first
1. **A host is told that the village is short of hands when it isn't, and is advised to move.**
   - Input: the village is Condori, Huanca, Mamani and Quispe, and nobody owes anything. Quispe posts a harvest for 3 hands and presses "Ask them all", which asks each for 1. Condori and Huanca each promise 1, and Mamani can't come.
   - Right answer: no such warning. One place is open, and Condori and Huanca have 4 hands free between them. Neither is busy or has refused anything. NOTES.md says that the app won't ask them for more, but that doesn't make the village short, and a move would free every promise.
   - What it did: Quispe's page says "The village is 1 hand short that day. Another date may suit better.", and shows none of the free hands. Condori's says "You have 2 hands free that day, and the crew needs 1 more", and its raising its promise to 2 fills the crew.
   - It needs no refusal. If Quispe asks each for 1 and then raises its need to 6, it's told that the village is 3 hands short, though the village has 9.
2. **Two households can share a name if the apostrophe is typed another way.**
   - Input: there's a household called `Ch'uqi`. A newcomer asks to come in as `Ch´uqi`, with the ´ (U+00B4) that people often use for an apostrophe on a Spanish keyboard. The secretary presses "Let in".
   - Right answer: the desk offers "Into Ch'uqi", and refuses a new household of that name, as it does for `Ch’uqi`. NOTES.md says that no two households share a name, whatever its kind of apostrophe.
   - What it did: it added a second household, with 3 hands and an ayni book of its own. Nothing removes or merges a household. The desk doesn't match `` ` `` (U+0060), ʻ (U+02BB), ꞌ (U+A78C) or ＇ (U+FF07) either.
3. **Names that begin with Á or Ñ come after Y.**
   - Input: Álvarez, Ñaupa and Yucra each ask Mamani for 1, on the date of Quispe's harvest.
   - Right answer: Quispe sees "Also asked by" Álvarez, Ñaupa and then Yucra. The ticket and NOTES.md put the lines in the order of the hosts' names, and these are ordinary names in Bolivia.
   - What it did: Yucra, Álvarez, Ñaupa. The ayni book also lists Mamani, Yucra, Álvarez, Ñaupa.

### For the owner to decide
README.md or NOTES.md allows each of these. I tried them, and each could hurt someone.
- **Two hosts can still count on the same hands unwarned.** Mamani promises Condori 1 and is asked for 2 more, and Quispe asks it for 2. Quispe sees no line, and is told "You've asked for enough hands". This is NOTES.md's open question.
- **A line can outlast its request.** Condori asks Mamani for 2, and on the day both confirm that nobody came. Quispe still sees "Also asked by Condori for 2", and Condori can't take that request back.
- **An owed day can be called in twice, in two ways.** Mamani owes Quispe 3 days, and on the day it's recorded for 1 hand and then promises 3. Quispe's next harvest suggests it for 2 of those days again. Or Mamani owes 2, promises 2 and reports them, and Quispe hasn't recorded it by midnight. Both days are suggested again.
- **A debtor is passed over while its request waits.** Mamani owes Quispe 3 days and is asked for 1. Quispe raises its need to 3, and is suggested two households that owe nothing.
- **Hands that have worked can be promised again that day.** Mamani promises Condori 3, is recorded for 3, backs out, and then confirms. Quispe is suggested it with "3 hands free", and Mamani earns 6 days with 3 hands.
- **A host can call a harvest off on its evening,** if nobody has recorded work yet. At 19:00, a helper that had promised 2 is shown "Not needed", and its report is refused.
- **A slip that both confirm is final,** even "nobody came". Only a second harvest can make up for it.
- **A household that won't agree keeps a day from counting.** The helper and the secretary say 3, and the host says 0. The book says "You're even".
- **A made-up entry never leaves** its neighbor's first screen or the desk, even once its maker is disabled and the secretary has corrected it to 0.
- **A household can take a neighbor's name,** as `Mаmani` with a Cyrillic а.
- **An admin can get into any household.** With a second account as a secretary, one let a third account into Mamani, without Mamani's say.

### What else I tried, and found right
- **The built server:** 16,000 random steps from 8 callers at once, in villages of 6 and 16 households, with kills and restarts, on data that the first release had saved. No call panicked. Promises stayed within hands and crews. The books and the "Also asked by" numbers matched a separate count, and each suggestion that I followed was accepted.
- **Size:** with 150 households and about 25,000 entries over 19 years, the slowest query took 0.05 s, and a restart 0.2 s.
- **In Chromium:** "Ask them all", double presses, retyping a household in the roll call, seven tabs at once, and the lines on a phone.
- **In scenes:** pages left open over midnight, a lost reply with a restart, a page that changes under a half-filled form, odd addresses and months, and a secretary's inviting or withdrawing someone else's account.
