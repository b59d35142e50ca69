# Notes

## Open questions
There are none.

## Rules that must always hold
1. Once either of us has blocked the other, we're never paired again.
2. One person's complaints can never get me suspended.
3. While I'm a newcomer, I'm never matched with a caller below the trust threshold, however long either of us waits.
4. My partner never learns who I am, and what I say goes to my partner alone.
5. Once the relay has confirmed a block, a complaint, a suspension or `CAREFUL`, no crash undoes it. The same goes for marks, and for who has turned whom away.
6. While I'm suspended, I'm paired with nobody.
7. I stop being a newcomer only through chats that I and three different partners rated well.
8. Only a moderator can dismiss a complaint or lift a suspension. Discounting someone else's complaint never cancels mine.
9. If someone is waiting whom I may meet, and we suit each other, I'm not left waiting.
10. A complaint back takes 10 from me at most.
11. Whatever I give as my reason, my report blocks, if its line fits in 2,048 bytes.
12. No moderator sees or decides their own case.
13. While I'm a newcomer or careful, I'm never paired with a caller who is held back.
14. One person gives me one mark at most, ever.
15. Apart from whom I'm paired with and when, and a moderator's decisions, nothing that I'm sent depends on anyone's marks.
16. `AGAIN` pairs me only with the person whom I named, and only while they're asking for me too.
17. Unless we're paired, my old partner is sent the same lines whether I'm waiting for them or idle. This needn't hold on a disk that has room for a small change but not for a pairing.
18. No moderator dismisses a complaint or a reason that they haven't been shown.
19. A reason that I add later changes nobody's trust or marks.
20. Within the limits in README.md, hanging up never loses my block or report.

## Other rules
- A person is a name in the roster. The rules above hold only if it lists each student once.
- Only a moderator suspends. Until then, a caller whose case is open goes on chatting, in a narrow pool.
- A newcomer has had good chats with fewer than three people. One who falls below the threshold is still protected as a newcomer.
- The numbers in README.md stand, and so does the rounding of scores.
- Callers are anonymous to each other and to moderators, but not to whoever can read the data folder. It holds who has met, blocked, turned away and complained about whom, the reasons that they gave, and each student's marks, latest interests and whether they're careful. Nothing in it expires, apart from the list of recent chats.
- A moderator can't chat, and the relay won't start if a name has both roles. Their decisions are logged under their name, and the caller's isn't logged.
- A student whom the roster makes a moderator keeps their record and any case, and may decide a case in which they once complained. Under a new name, they'd be a different person.
- Signing in as a student ends that student's earlier connection, and its chat. If that client is two seconds behind in reading, it's cut off with no `BYE`. A restart ends every chat.
- Once memory is three quarters full, `FIND`, `AGAIN` and `SAY` are refused. Signing in, `LEAVE`, `RATE`, `BLOCK`, `REPORT` and `CAREFUL` still work, until the store's small reserve is gone too.
- If the memory or the disk has room for a complaint but not for its reason, it's saved without one, or a later reason is left out. The caller gets `OK`, and the log says so.
- After a burst of 50 commands, a student's are slowed to five a second, even if they sign in again. None is dropped while the connection lasts. A `BLOCK` or `REPORT` that's left when it ends takes no turn.
- A client that has closed only its sending side is still connected, and its waiting commands are answered at that pace. So the relay learns that a client has gone only when a reply bounces, and a few more of its commands may be carried out first.
- `SAY` is refused while the partner has 64 events that the relay couldn't yet send them.
- A flood can delay a slow reader's commands, even a `BLOCK` or `REPORT`. A client that reads nothing for a minute while the relay is waiting to write to it is disconnected.
- A failing disk can disturb chats, though they save nothing. A `SAY` may be refused, or a caller may get `BYE down` and miss messages that got `OK`.
- Messages and interests can't have control characters, or marks that change the direction of text. Spaces around a message are dropped.
- Commands and interests ignore case, but nicknames don't. Interests are separated by ASCII spaces or commas, and may have 40 bytes each, counted in the form that `shared=` shows. A partner sees only the shared ones, sorted.
- An interest that was saved with `İ` or `ı` keeps its old form until that student's next `FIND`. That affects only how rare it seems.
- A nickname is never one that either partner has seen or used in their last 20 chats.
- Nobody is told why a chat ended, or that they were blocked. Callers see their own trust, and so can tell when it drops.
- Replies needn't take equal time.
- A block comes first, even if it links two nicknames. If I block an earlier partner while I'm chatting with them again, that chat ends, which tells me that both were one person.
- A chat ends at once if one side blocks the other or is suspended, or if, after a complaint about one side, the two couldn't be paired now. That counts who is careful, and leaves marks aside.
- A chat goes on when one side's trust recovers, or they get a mark or send `CAREFUL`, even if the two couldn't be paired now.
- A chat can be rated while it's going on. A `bad` rating costs nobody any trust.
- Two `good` ratings earn nothing if either has blocked the other by then, or if the chat has dropped out of the first rater's last 20.
- A complaint's weight is rounded down, and never rises again. When it drops, the accused gets back only what all their complaints have taken beyond what they now weigh. So one that came when there was no trust left still counts.
- A complaint back blocks, counts towards a case and is discounted like any other. Nothing that its sender is told shows that it was halved. It stays halved if the first complaint is later discounted or dismissed.
- A block, complaint or `bad` rating from before there were marks turned nobody away. So the next one about that person does, and can give a mark, unless it's a `REPORT` that adds a reason.
- Someone whom I turn away without a mark can't get one from me later, and counts among those I've turned away.
- A good chat counts when its second `good` rating comes, and is no credit against marks that come after that. So one that's rated late can take off a mark given since the chat. It can take off a mark that the same partner gave, by a `bad` rating of another chat.
- A `SUSPEND` that got `ERR` doesn't count as knowing of a suspension.
- A case stays open until a moderator clears it, even if trust recovers or marks fall. Clearing it removes no block, and leaves `CAREFUL` as it was.
- A newcomer or a careful caller whose trust is under 20 has nobody that they can meet, so they wait until a moderator clears them or their trust recovers.
- Two who ask for each other with `AGAIN` suit each other, but rules 1, 3, 6 and 13 and the pools still decide whether they may meet. If they may not, each gets `OK` and waits, even one who has blocked the other. They're paired as soon as they may meet.
- A block doesn't end a wait with `AGAIN`, whichever of the two sends it.
- While the disk has no room at all, `AGAIN` gets `ERR unavailable` as `FIND` does, whether or not the partner is asking too.
- A line that isn't UTF-8 gets `ERR bad_text`, even if it begins with `CAREFUL`. Only a complaint's reason is excepted.
- A suspended student can still sign in, rate, block and complain.
