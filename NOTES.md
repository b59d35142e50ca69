# Notes

## Rules that must always hold
1. Once either of us has blocked the other, we're never paired again.
2. One person's complaints can never get me suspended.
3. While I'm a newcomer, I'm never matched with a caller below the trust threshold, however long either of us waits.
4. My partner never learns who I am, and what I say goes to my partner alone.
5. Once the relay has confirmed a block, a complaint, a suspension or `CAREFUL`, no crash undoes it. The same goes for marks, and for who has turned whom away.
6. While I'm suspended, I'm paired with nobody.
7. I stop being a newcomer only through chats that I and three different partners rated well.
8. Only a moderator can dismiss a complaint or lift a suspension. Discounting someone else's complaint never cancels mine.
9. If someone is waiting whom I may meet, and we suit each other, I'm not left waiting.
10. A complaint back takes 10 from me at most.
11. Whatever I give as my reason, my report blocks, if its line fits in 2,048 bytes.
12. No moderator sees or decides their own case.
13. While I'm a newcomer or careful, I'm never paired with a caller who is held back.
14. One person gives me one mark at most, ever.
15. Apart from whom I'm paired with and when, and a moderator's decisions, nothing that I'm sent depends on anyone's marks.
16. `AGAIN` pairs me only with the person whom I named, and only while they're asking for me too.
17. Unless we're paired, my old partner is sent the same lines whether I'm waiting for them or idle. This needn't hold on a disk that has room for a small change but not for a pairing.
18. No moderator dismisses a complaint or a reason that they haven't been shown.
19. A reason that I add later changes nobody's trust or marks.
20. Within the limits in README.md, hanging up never loses my block or report.

## Other rules
**People**
- A person is a name in the roster, so the rules above hold only if it lists each student once. The relay won't start if a name has both roles.
- A moderator can't chat. A student who is made one keeps their record and any case, and may decide a case in which they once complained.
- Callers are anonymous to each other and to moderators, but not to whoever can read the data folder. It holds who has met, blocked, turned away and complained about whom, the reasons that they gave, and each student's marks, latest interests and whether they're careful. Nothing in it expires, apart from the list of recent chats.
- A moderator's decisions are logged under their name, and the caller's name isn't logged.

**Chats, ratings and cases**
- A nickname is never one that either partner has seen or used in their last 20 chats.
- Nobody is told why a chat ended, or that they were blocked. But callers can tell when their own trust drops, and blocking an earlier partner ends a second chat with them, which shows that the two nicknames were one person.
- A chat can be rated while it's going on. A `bad` rating costs nobody any trust, and two `good` ones earn nothing if the chat has dropped out of the first rater's last 20.
- A complaint back blocks, counts towards a case and is discounted like any other. It stays halved if the first complaint is later discounted or dismissed.
- A newcomer who falls below the threshold is still protected as one. So a newcomer or a careful caller whose trust is under 20 can meet nobody, and waits until they're cleared or their trust recovers.
- A caller whose case is open goes on chatting with whomever their trust and marks allow, until a moderator suspends them. Even then they can sign in, rate, block and complain.

**Text**
- Commands ignore case, but nicknames don't. A line that isn't UTF-8 gets `ERR bad_text`, unless the fault is in a complaint's reason.
- Messages and interests can't have control characters, or marks that change the direction of text. Spaces around a message are dropped.
- Interests are separated by ASCII spaces or commas, and may have 40 bytes each, counted in the form that `shared=` shows. A partner sees only the shared ones, sorted.
- An interest that an older build saved with `İ` or `ı` keeps that form until the student's next `FIND`, which affects only how rare it seems.

**Connections**
- Signing in as a student ends that student's earlier connection, and its chat. If that client is two seconds behind in reading, it's cut off with no `BYE`. A restart ends every chat.
- After a burst of 50 commands, a student's are slowed to five a second, even if they sign in again. None is dropped while the connection lasts, and a `BLOCK` or `REPORT` that's left when it ends takes no turn.
- A client that has closed only its sending side is still connected. So the relay learns that a client has gone only when a reply bounces, and a few more of its commands may be carried out first.
- `SAY` is refused while the partner has 64 events that the relay couldn't yet send them. Such a flood can delay that partner's commands, even a `BLOCK` or `REPORT`, and a client that reads nothing for a minute while the relay is waiting to write is disconnected.

**A full or failing store**
- Once memory is three quarters full, `FIND`, `AGAIN` and `SAY` are refused. Signing in, `LEAVE`, `RATE`, `BLOCK`, `REPORT` and `CAREFUL` still work, until the store's small reserve is gone too.
- If the memory or the disk has room for a complaint but not for its reason, it's saved without one, or a later reason is left out. The caller gets `OK`, and the log says so.
- A failing disk can disturb chats, though they save nothing. A `SAY` may be refused, or a caller may get `BYE down` and miss messages that got `OK`.
