# Reviews

## 2027-01-09, at 7314133
One small bug, and none in matching, trust, marks or blocks.

### What was tried
All of this was on the built server, apart from the two-hour wait, which ran in a scene.
- 30 random nights of 1,500 steps, with a `kill -9` every 25, against a separate model written from README.md. Every `STATUS` and `CASES` agreed.
- Odd text in interests, messages and reasons, and lines at the size limit, cut short, or split by an event. The 15- and 60-second waits on a real clock, `AGAIN` racing `BLOCK`, and a run of bad tokens.
- 5,000 callers, whose `FIND`s took 4.5 s and `AGAIN`s 1 s, and 400 complaints of 1,000 bytes at once about one person. With memory full, `BLOCK`, `REPORT`, `RATE`, `SUSPEND` and `CLEAR` worked, even on large records.
- Data that was cut short, reached through a link, replaced while in use, or opened twice. Whenever something was lost, the relay refused to start or logged it.

### Bug
**An interest of 40 bytes or fewer can be refused for its length.**
- Input: `FIND বিশ্ববিদ্যালয়` (Bengali for "university"), with its last letter typed as the one character U+09DF, which makes 39 bytes. Or `FIND İ` with 38 `x`s straight after the `İ`, which makes 40.
- Right answer: `OK`, since NOTES.md says that interests "may have 40 bytes each".
- What it did: `ERR bad_interests give 1 to 5 interests, each a word of up to 40 bytes`.

### For the owner to decide
Each of these was seen, and README.md or NOTES.md names it at least in part. The worst comes first.
1. **A `REPORT` that's waiting its turn is lost if the connection ends.** Ann pastes 60 `SAY` lines and `REPORT nickname`, and 0.3 s later hangs up or signs in again. About 50 messages arrive, and the report is never filed. She had no `OK` for it, and README.md warns of that for "the last command". But NOTES.md says of slowed commands that "none is dropped". Should they still be carried out?
2. **A nearly full disk shows that a partner is asking.** This is the open question in NOTES.md, and it does happen. With a limit on file size that left room for 100 to 200 more bytes, Bob's `AGAIN` got `ERR unavailable` if Ann was asking for him, and `OK` if she was idle. That's against rule 17. With 20 bytes of room both were refused, and with 300 neither was.
3. **A silent `AGAIN` ends after two hours.** Ann asks for Bob and sends nothing more. She gets `BYE idle`, and when he then asks for her, he waits alone. README.md tells a student that "the wait has no time limit", and only NOTES.md gives the two hours. Should a caller who is waiting count as idle?
4. **Three people can hold someone back without a moderator hearing of it.** After three `bad` ratings, Pat wasn't paired with a newcomer who shared his interest. `CASES` was empty, and his `STATUS` showed nothing wrong.

Also seen as documented, and already settled by the owner: an honest caller who reports second loses 20 to the pest's 10, a block can link two nicknames, and a moderator can decide a case in which they once complained.

## 2027-01-09, at 1e9d87f
A second review of the same code, which looked where the first didn't. One bug that ends a chat, and two small ones. The bug and the questions above are still open.

### What was tried
All of this was on the built server, with a real clock.
- Slow typists, slow readers under a flood, half-closed connections, `SIGTERM` with callers chatting and waiting, and more strangers than there are slots.
- 16 odd rosters, odd case numbers, commands from the wrong role, two moderators deciding one case at once, and interests in several alphabets.
- 10 random nights whose data was written by the build at 0ab8e41, and in half of them by c49a790 next. Each upgrade kept every `STATUS`, `RECENT` and case, and no blocked pair met. An older build refused the newer data, and left it intact.
- Writes that failed on and off during 40 chats and 200 complaints, by a limit on file size. No confirmed complaint was lost, and a case that wasn't saved wasn't announced. A really full disk wasn't tried.
- 28,000 pairings by `AGAIN` across ten `kill -9`s, and a restart with memory full.
- 6,000 callers who sent `FIND` at once with nothing in common. All were paired in 23 s, and the burst held up another chat's `SAY` for 6 s.

### Bugs
**1. A caller who takes a minute to type one line is disconnected as idle.**
- Input: Ann is chatting with Bob, from a client that sends each key as it's typed. She types a `SAY` of about 260 characters, one every 0.3 s. It's the same if Bob is sending messages meanwhile, or if she stops in the middle of the line.
- Right answer: `OK` when she ends the line, and Bob gets the message. README.md allows "any client that sends lines". NOTES.md gives a minute only for `HELLO`, and then "two hours of silence", and she wasn't silent.
- What it did: 60 s after her first key, she got `BYE idle` and Bob got `* ENDED`. The message was lost. A client that sends whole lines, as `nc` does, isn't affected.

**2. A Turkish interest doesn't match itself in another case.**
- Input: Ann sends `FIND MÜZİK` and Bob `FIND müzik`. Or `İstanbul` and `istanbul`, or `KIRMIZI` and `kırmızı`.
- Right answer: they're paired at once, since NOTES.md says that "interests ignore case".
- What it did: both were left waiting, as if they shared nothing. German, Greek and Russian words matched.

**3. A caller can get a recent partner while a stranger who suits is waiting.**
- Input: Ann and Bob have just chatted. Ann sends `FIND jazz`, Bob sends `FIND chess` 2 to 3 s later, and Cal, who has met neither, sends `FIND golf` 44.6 s after Bob. So Cal's 15 seconds are up 0.4 s before Bob's minute.
- Right answer: Ann and Cal are paired. README.md says that "a caller gets a stranger before a recent partner".
- What it did: in 5 of 8 runs, Ann and Bob were paired again, and Cal was left waiting. It should be rare, as the two waits ended within a second of each other.

### For the owner to decide
Each of these was seen, and README.md or NOTES.md names it at least in part. The worst comes first.
1. **`CLEAR` dismisses a complaint that the moderator hasn't seen.** Max reads a case with three complaints. Dee then sends `REPORT nickname he knows where I live`, and gets `OK`. Max is told nothing, and his `CLEAR` wipes hers with the rest. Her next `REPORT` gets `OK` and files nothing, and the accused is paired with a newcomer. Likewise, one moderator's `CLEAR` lifts a suspension that another made an instant before. Should `CLEAR` be refused if the case has changed since it was read?
2. **A reason that's sent second is thrown away, with `OK`.** Ann sends `REPORT nickname` to get away, and then `REPORT nickname he threatened me`. `CASE` shows only `weight=20`. Should it fill in a missing reason?
3. **A flood can hold up its victim's `REPORT`, or lose it.** Pat sent 1,000-byte messages at the allowed pace to Ann, who had a 4 KB receive buffer, until he got `ERR behind`. If she read 2 KB a second, her `REPORT` then took 13 s to end the chat. If she had stopped reading, the chat ended 47 s later and it was never filed. She had no `OK` for it.
4. **While writes fail, chats that save nothing suffer too.** With 50 busy chats and five refused `FIND`s a second, 1 in 20 `SAY`s got `ERR unavailable`. In two minutes, four callers got `BYE down`, which ended their chats. In the run where writes failed on and off, those who were cut off missed messages that had got `OK`.
5. **A pest can keep good chats in reserve.** Three partners rate Pat `good`, and he doesn't rate them. Three others block him, which holds him back. He then rates one of the old chats `good`, and is paired with a newcomer at once. README.md allows that, but NOTES.md says that "a good chat is no credit against later marks".
