# Reviews

## 2027-01-09, at 7314133
One small bug, and none in matching, trust, marks or blocks.

### What was tried
All of this was on the built server, apart from the two-hour wait, which ran in a scene.
- 30 random nights of 1,500 steps, with a `kill -9` every 25, against a separate model written from README.md. Every `STATUS` and `CASES` agreed.
- Odd text in interests, messages and reasons, and lines at the size limit, cut short, or split by an event. The 15- and 60-second waits on a real clock, `AGAIN` racing `BLOCK`, and a run of bad tokens.
- 5,000 callers, whose `FIND`s took 4.5 s and `AGAIN`s 1 s, and 400 complaints of 1,000 bytes at once about one person. With memory full, `BLOCK`, `REPORT`, `RATE`, `SUSPEND` and `CLEAR` worked, even on large records.
- Data that was cut short, reached through a link, replaced while in use, or opened twice. Whenever something was lost, the relay refused to start or logged it.

### Bug
**An interest of 40 bytes or fewer can be refused for its length.**
- Input: `FIND বিশ্ববিদ্যালয়` (Bengali for "university"), with its last letter typed as the one character U+09DF, which makes 39 bytes. Or `FIND İ` with 38 `x`s straight after the `İ`, which makes 40.
- Right answer: `OK`, since NOTES.md says that interests "may have 40 bytes each".
- What it did: `ERR bad_interests give 1 to 5 interests, each a word of up to 40 bytes`.

### For the owner to decide
Each of these was seen, and README.md or NOTES.md names it at least in part. The worst comes first.
1. **A `REPORT` that's waiting its turn is lost if the connection ends.** Ann pastes 60 `SAY` lines and `REPORT nickname`, and 0.3 s later hangs up or signs in again. About 50 messages arrive, and the report is never filed. She had no `OK` for it, and README.md warns of that for "the last command". But NOTES.md says of slowed commands that "none is dropped". Should they still be carried out?
2. **A nearly full disk shows that a partner is asking.** This is the open question in NOTES.md, and it does happen. With a limit on file size that left room for 100 to 200 more bytes, Bob's `AGAIN` got `ERR unavailable` if Ann was asking for him, and `OK` if she was idle. That's against rule 17. With 20 bytes of room both were refused, and with 300 neither was.
3. **A silent `AGAIN` ends after two hours.** Ann asks for Bob and sends nothing more. She gets `BYE idle`, and when he then asks for her, he waits alone. README.md tells a student that "the wait has no time limit", and only NOTES.md gives the two hours. Should a caller who is waiting count as idle?
4. **Three people can hold someone back without a moderator hearing of it.** After three `bad` ratings, Pat wasn't paired with a newcomer who shared his interest. `CASES` was empty, and his `STATUS` showed nothing wrong.

Also seen as documented, and already settled by the owner: an honest caller who reports second loses 20 to the pest's 10, a block can link two nicknames, and a moderator can decide a case in which they once complained.
