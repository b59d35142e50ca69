# Notes

## Open questions
- **What is one person?** SPEC.md doesn't say how callers are known, but blocks and complaints mean nothing if a pest can come back as somebody else. Here a person is a name in a roster that the association keeps. The rules below hold only if it lists each student once.
- **Who suspends?** SPEC.md says that low trust "sends the case to a moderator". Here only a moderator suspends, and the caller goes on chatting, in a narrow pool, until then.
- **Who is a newcomer?** Here it's anyone who hasn't yet had well-rated chats with three different people. A newcomer who falls below the threshold is still protected as one.
- SPEC.md gives no numbers. The ones in README.md are guesses, and haven't been tried on real callers.

## Rules that must always hold
1. Once either of us has blocked the other, we're never paired again.
2. One person's complaints can never get me suspended.
3. While I'm a newcomer, I'm never matched with a caller below the trust threshold, however long either of us waits.
4. My partner never learns who I am, and what I say goes to my partner alone.
5. Once the relay has confirmed a block, a complaint or a suspension, no crash undoes it.
6. While I'm suspended, I'm paired with nobody.

## Other rules
