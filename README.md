# A Stranger on Campus

This is the server for a student association's late-night line, where a student can chat anonymously with a random fellow student. Callers connect over TCP and give a few interests, and the relay pairs them under fresh nicknames.

It also protects them from pests. Anyone can block a partner or complain about them, and a complaint is weighed by the complainer's own record. Callers who have low trust, or whom others keep turning away, are kept from newcomers, and the worst cases go to a moderator.

## Running it
Paste the blocks below into one bash shell (4.1 or later), at the top of a fresh checkout. The comments show what each step prints, though your nicknames will differ, and the relay's log adds a few lines.

First build the relay, write a roster and start it. The roster has a line for each person, with a name, a role (0 for a student, 1 for a moderator) and a secret token of their own.

```bash
stet build
for person in "ann 0" "bob 0" "cal 0" "dee 0" "max 1"; do
  echo "$person $(od -An -N16 -tx1 /dev/urandom | tr -d ' ')"
done > roster
tmp/main --listen 127.0.0.1:7000 --roster roster --data data &
relay=$!
sleep 1                       # listening on 127.0.0.1:7000
```

A caller can use any client that sends lines, such as `nc 127.0.0.1 7000`. They begin with `HELLO` and their token, which is the last word on their line of the roster. These functions let one shell play everybody.

```bash
token() { awk -v name="$1" '$1 == name { print $3 }' roster; }
hear() { while read -r -t 0.5 -u "${!1}" line; do echo "$line"; done; }
send() { echo "$2" >&"${!1}"; hear "$1"; }
sign_in() {
  exec {socket}<>/dev/tcp/127.0.0.1/7000
  printf -v "$1" %s "$socket"
  send "$1" "HELLO $(token "$1")"
}
```

### Two callers chat
```bash
sign_in ann                   # OK student
sign_in bob                   # OK student
send ann "FIND jazz bonsai"   # OK
send bob "FIND bonsai chess"  # OK
                              # * PAIRED calm-lynx-882 you=misty-otter-417 shared=bonsai
hear ann                      # * PAIRED misty-otter-417 you=calm-lynx-882 shared=bonsai
send ann "SAY still awake?"   # OK
hear bob                      # * FROM calm-lynx-882 still awake?
send bob "SAY repotting"      # OK
hear ann                      # * FROM misty-otter-417 repotting
send ann LEAVE                # OK
                              # * ENDED misty-otter-417
hear bob                      # * ENDED calm-lynx-882
```

### A moderator reads a case
A case takes complaints from three people. So Cal and Dee chat with Bob too, and then all three report him, each by the nickname that `RECENT` lists for them.

```bash
for name in cal dee; do
  sign_in $name; send $name "FIND chess"; send bob "FIND chess"; send $name LEAVE
done > /dev/null
for name in ann cal dee; do
  send $name "REPORT $(send $name RECENT | cut -d ' ' -f 2) was rude"
done > /dev/null

sign_in max                   # OK moderator
                              # * CASE 1
send max CASES                # OK 1
                              # 1 under_review trust=0 complaints=3 marks=3 partners=3 good=0
send max "CASE 1"             # OK 3
                              # weight=20 was rude
                              # weight=20 was rude
                              # weight=20 was rude
send max "SUSPEND 1"          # OK
kill $relay
```

The relay keeps its records in data/, so delete that folder before you run the example again.

### Running it for real
The relay speaks plain text, so put a TLS tunnel in front of it before other machines connect. In place of a token, a line of the roster can have `sha256:` and the token's hash in hex. Restart the relay after you edit the roster.

## The protocol
Each side sends lines of UTF-8, and a client's may have 2,048 bytes. The first is `HELLO token`. Each command then gets `OK …` or `ERR code explanation`, and one that gets `ERR` has changed nothing. A line that starts with `*` is an event, and can come at any time.

A client has a minute to begin its `HELLO`, and a minute to finish it. After that it may be silent for two hours, and has two hours to finish a line that it has begun. It gets its events meanwhile.

| A student sends | To |
|-|-|
| `FIND interest…` | Wait for a partner, with 1 to 5 interests |
| `AGAIN nickname` | Wait for the partner from an earlier chat, who has to ask for you too |
| `SAY text` | Send the partner up to 1,000 bytes |
| `LEAVE` | End the chat, or stop waiting |
| `RATE nickname good` or `bad` | Rate a chat, once |
| `BLOCK nickname` | Never meet that person again |
| `REPORT nickname [reason]` | Complain about them, which also blocks them |
| `RECENT` | List the last 20 partners' nicknames, which are the ones that `AGAIN`, `RATE`, `BLOCK` and `REPORT` take |
| `CAREFUL on` or `off` | Keep a newcomer's protection, or stop asking for it |
| `STATUS` | Get a line such as `OK waiting trust=60 newcomer`, which ends in ` careful` while that's on |
| `QUIT` | Hang up |

A `REPORT` is never refused for its reason, so long as the line fits. Each character that a message can't have, and each byte that isn't UTF-8, becomes one space. The reason is then trimmed, cut to the whole characters in its first 1,000 bytes, and trimmed again. If nothing is left, the complaint has no reason.

You can report first and explain afterwards. A later `REPORT` about the same person, under any listed nickname, gives its reason to your complaint if that has none. The complaint keeps its weight and its place. If it already has a reason, or a moderator has dismissed it, nothing is filed. You get `OK` either way.

A student's events are `* PAIRED nickname you=nickname shared=a,b`, `* FROM nickname text`, `* ENDED nickname` and `* SUSPENDED`.

| A moderator sends | To |
|-|-|
| `CASES` | Get `OK n` and n lines such as `1 under_review trust=0 complaints=3 marks=3 partners=8 good=1`. The last three are the caller's marks now, the people they've been paired with, and the good chats that have counted |
| `CASE number` | Get `OK n` and n complaints, such as `weight=20 was rude` |
| `SUSPEND number` | Suspend that caller until the case is cleared |
| `CLEAR number` | Dismiss the complaints, take off all marks, lift any suspension, and raise trust to at least 60. Read the case first |
| `QUIT` | Hang up |

A case takes complaints from three people, or marks from six. A moderator gets `* CASE number` when a case opens, and on signing in for each that needs a decision. To a moderator, a case about their own name doesn't exist: it isn't listed, counted or announced, and its number gets `ERR no_case`.

`CLEAR` gets `ERR unread` if the case has a complaint or a reason that `CASE` hasn't shown you on this connection. So it does if the caller is suspended, unless on this connection `CASES` has shown you that, or your `SUSPEND` for that case has got `OK`. Changes to weights, trust and marks don't count. `ERR no_case` comes first, and `SUSPEND` needs no reading.

The relay's last line is `BYE` and one of `quit`, `hello_expected`, `bad_token`, `try_later`, `replaced`, `idle`, `too_long`, `full`, `shutdown` or `down`. After `down`, or no reply, the last command may or may not have been saved. It's safe to send again.

**Hanging up.** When your connection ends or is replaced, each whole `BLOCK` or `REPORT` line that the relay has received is still carried out, in order, within five seconds. Your other waiting commands are dropped. The limits are these:
- It holds for the first 4,000 bytes that are waiting, and not for lines after a `QUIT`.
- It doesn't hold while the relay is stopping.
- It takes a disk that keeps up. If the change can't be saved, only the log says so.

## Matching
Two callers who send `FIND` are paired at once if they share an interest and aren't recent partners. When both have waited 15 seconds, they needn't share one. When both have waited a minute, they may be recent partners, which means that one is in the other's last five chats.

Interests ignore case, but accents count. Since Turkish has its own capitals, `i`, `I`, `İ` and `ı` count as one letter, which `shared=` shows as `i`. So `kır` matches `kir` too.

Given a choice, a caller gets a stranger before a recent partner, then the highest score, and then whoever has waited longest. Each shared interest scores 1/n, where n students listed it in their latest `FIND`. That's rounded down to nine decimal places, which can break a tie. Waits that run out within a second of each other may be taken in either order, even if that gives someone a recent partner.

## Picking up a chat
If a chat was cut off, sign in again, and send `AGAIN` with your partner's nickname from that chat. `RECENT` lists it, with the newest first.

    RECENT
                          OK misty-otter-417
    AGAIN misty-otter-417
                          OK
                          * PAIRED keen-heron-305 you=rosy-newt-764 shared=

You're paired as soon as they ask for you too, with no shared interest and no minute's wait. It's a new chat like any other, under fresh nicknames, and nothing follows `shared=`.
- **You both have to name the same chat.** If you've had several together, use the latest.
- **They aren't told that you're asking,** and you aren't told whether they're connected, busy or have blocked you.
- **You wait for them alone.** Nobody who sent `FIND` is given to you, not even that partner. Your latest `FIND` still counts towards how rare an interest is.
- **The wait has no time limit of its own,** and `STATUS` says `waiting`. Like any wait, it ends if you send `LEAVE`, send nothing for two hours, lose your connection, sign in again or are suspended, or if the relay restarts. It's then forgotten, so you'd have to ask again.
- **Blocks, trust, marks and `CAREFUL` still apply.** If they keep you two apart, you get `OK` all the same, and wait for as long as they do. A block that comes during the wait doesn't end it either. So if you both agreed to ask and nothing happens, that can hint at one of them.

A nickname that `RECENT` doesn't list gets `ERR no_partner`. Otherwise `AGAIN` is refused when a `FIND` would be, with `ERR suspended`, `ERR busy` or `ERR unavailable`.

## Trust
Trust runs from 0 to 100, and starts at 60. A chat that both rate `good` adds 5, once for each pair of people. A caller is a newcomer until they've had three of those, and then a regular.

A complaint takes away 20, times the share of the complainer's partners that they haven't already complained about, rounded down. That's halved if they're below the threshold or suspended themselves. Their earlier complaints then drop to that weight too, and the difference is given back, unless it's owed to complaints that came when there was no trust left. So someone who complains about all five of their partners takes just 4 from each. One person's complaint about another only ever counts once.

If the accused has a standing complaint against the complainer that then weighs 10 or more, the new one is a *complaint back*, and is halved once more, rounded down. That doesn't change the first complaint, and the complainer's earlier ones drop only to the weight from before this halving. The relay can't know who is telling the truth, so an honest caller who reports second is halved too.

| Trust | Whom the caller can meet |
|-|-|
| 40 (the threshold) or more | Anyone whose own row allows it |
| 20 to 39 | Only regulars |
| Under 20 | Only regulars who are below the threshold too. The case goes to a moderator |

## Marks
You don't have to report a pest to protect others from them. You *turn someone away* the first time that you block them, report them or rate a chat with them `bad`. That happens once for each person, whatever their nickname. It gives them one *mark*, unless one of these is true just before it:
- You're held back, below the threshold or suspended.
- You've already turned away three or more people, and they're more than half of all the people you've been paired with.

Mark or no mark, your block, complaint or rating works just the same. Marks change nobody's trust, no student is shown any, and turning more people away doesn't undo the ones that you gave. A good chat, which counts once for each pair of people, takes one mark off each side that has any, even at trust 100. It counts when the second rating comes, so a chat that's rated `good` late can take off a mark given since, even by the same partner.

| Marks | What happens |
|-|-|
| 3 or more | The caller is *held back*. They aren't paired with a newcomer, however long either waits, and the rules for blocks, trust and waits still apply. If they drop to two while waiting, they're paired at once with anyone who suits |
| 6 | A case goes to a moderator, unless there is one, and stays open if marks fall. Clearing it takes off every mark, and those who had turned the caller away can't mark them again |

**Being careful.** Holding pests back sends them to the regulars, so anyone can keep a newcomer's protection. After `CAREFUL on`, you aren't paired with anyone who is held back or below the threshold. It starts off, and a newcomer is protected either way. You can change it at any time. It applies at once to a wait, which keeps its place and its time.

**Chats that are going on.** A chat ends at once if one side blocks the other or is suspended. A complaint about one side ends it if the two couldn't be paired now, counting who is careful but leaving marks aside. Neither a mark nor `CAREFUL` ends a chat, since that would give away a block or a rating, and nor does trust that recovers.

Marks, who has turned whom away, and `CAREFUL` survive a crash. Data from before there were marks opens with none, and with nobody counted as having turned anyone away. So the next block, complaint or `bad` rating about the same person can give a mark, unless it only adds a reason to an old complaint.

**Limits.**
- Three people acting together can hold someone back. Short of a case, only a good chat with a regular who isn't careful, or an earlier chat that both then rate `good`, can undo that.
- Whom you're paired with can hint at their standing. If you're new or careful, your partner wasn't held back or below the threshold. If `CAREFUL off` gets a regular paired at once, their partner is one or the other.

## What's proved
### The brief's three promises
1. **Two students are never paired again once either has blocked the other.** They're never in a chat together after that, and a block is never removed.
2. **One person's complaints can never suspend anyone.** Only a moderator's command suspends, and nobody is under review or suspended without complaints under three different names, or six marks since they were last cleared. A student complains only under their own name, and gives another one mark at most, ever.
3. **A newcomer is never matched with a caller below the threshold,** however long either waits. The two are never in a chat together.

### Where the proofs stop
The proofs begin once the roster has said who a caller is, and cover the commands that the relay then carries out. They take the library's store on trust, and say nothing of a command that panics, which changes nothing. The store can refuse any change, as on a full disk, and what follows about refusals and replies leaves that out.

### The other proved rules
**Blocks**
- `BLOCK` or `REPORT` with a listed nickname blocks that person and nobody else. A caller's partner is always on their list, and a new chat never gives a listed nickname to someone else.
- The lines `BLOCK nickname` and `REPORT nickname` are read as those commands, and so is `REPORT nickname` with a space and any bytes after it.

**Complaints**
- Of a student's commands, only their first `REPORT` of someone lowers that person's trust, and by 20 at most, or 10 for a complaint back. One complaint alone can't take anyone below the threshold. No later command of a student's adds to its weight, and only its sender's can discount it.
- The formula for a weight gives 20 to a caller in good standing who has never complained, and at most 20/n once they've complained about all n of their partners. A complaint is filed at that weight, or half of it for a complaint back. Either way, a discount lowers an earlier one to that weight.
- A complaint that a `REPORT` leaves standing has the reason that it had before, or else the one just given. Adding a reason changes nothing else in anyone's record.

**Cases and moderators**
- A case opens when trust falls under 20 or a sixth mark comes, unless there is one, and it stays open until the record is cleared.
- No change drops a complaint, drops or replaces its reason, or lifts a suspension without closing that person's case, which only a moderator's command does.
- A moderator's command changes no record but the one in that case, and never their own. `CASE`, `SUSPEND` and `CLEAR` get `no_case` for their own case and for an unused number, and for no other.
- `CLEAR` gets `ERR unread`, and changes nothing, exactly when the case has a complaint, a reason or a suspension that hasn't been counted as shown. Only `CASE` counts a complaint or a reason, and only `CASES` or `SUSPEND` counts a suspension. Each counts only what's there at the time.
- A suspended caller is in no chat.

**Trust, marks and `CAREFUL`**
- A good chat takes a `good` rating from both sides of that chat, with no block between them, and counts once for each partner.
- Short of a cleared case, trust rises in just two ways. A good chat adds 5 at most, and a discount gives back no more than the complaints have taken beyond what they now weigh.
- A student's command gives a mark exactly when the rules above say so, and only to the person whom it names. Turning someone away is never forgotten.
- Marks come off only for a good chat, which takes off one, or a cleared case, which takes off all. Nobody has six without being under review or suspended.
- A newcomer or a careful caller is never paired with someone who is held back or below the threshold.
- No student's command but their own `CAREFUL` changes whether they're careful, and it's never refused.

**Matching and `AGAIN`**
- Two waiting callers are paired if they may meet and they suit each other, and never otherwise. They may meet if blocks, suspensions, trust, marks and `CAREFUL` all allow it. They suit each other if both sent `FIND` and their interests and waits allow it, or both sent `AGAIN` for the same chat.
- A `FIND` with valid interests, or an `AGAIN` with a listed nickname, is refused only if the caller is suspended, waiting or chatting.
- `LEAVE` always takes a caller out of their chat or the queue. No student's command takes anyone else out of the queue without pairing them.
- When the relay checks the queue, it finds every `FIND` that has waited 15 or 60 seconds, and lets that caller settle for less.
- Of the candidates whom the waits allow, as far as the relay has checked them, it chooses a stranger if there is one, then the highest score, and then the longest wait.
- A caller who is waiting with `AGAIN` is paired only with the person whom they named, and only while that person is asking for them too. No student's command but their own `AGAIN` starts such a wait. It's for the chat that the nickname is from, and changes nobody's latest interests.

**Privacy**

These proofs stop at the queue of events. They don't cover timing, or whom a caller is paired with and when, which has to depend on blocks and trust.
- The reply to a student's command, even a refusal, depends only on the command and these: their own trust, whether they're a newcomer, careful, suspended, waiting or chatting, the nicknames on their list, which of those they've rated, and whether their partner has fallen behind. Nobody's marks are among those.
- `SAY` queues the message for the partner alone, under the sender's nickname, and in no table that's saved. No other command of a student's passes a message on.
- `BLOCK` queues the same events as `LEAVE` if it names the current partner, and otherwise none.
- A `good` rating changes nothing but the rater's own list, unless both rated the chat `good` and neither has blocked the other. A `bad` one also turns the partner away, which queues no event and changes nothing that anyone else's replies depend on.
- `CAREFUL` ends no chat, and queues no event unless it gets a waiting caller paired.
- The formula for a complaint's weight, and the test of whether a complaint ends a chat, both leave marks aside.
- Unless it pairs the caller, `AGAIN` queues no event, and changes nothing that anyone else's replies depend on. But on a disk with room for a small change and not for a pairing, `ERR unavailable` can show that the partner is asking.

## What's checked as it runs
The store checks each change against its rules for blocks, records, marks and cases, and each new pairing against the blocks, the pools, marks and `CAREFUL`. It saves nothing if one is broken.

## What's only tested
Everything else is only tested. That includes these steps, which the proved rules rely on or stop short of:
- **Connections.** Tests cover signing in, the time limits on lines, and carrying out a `BLOCK` or `REPORT` that was waiting when its connection ended. They check that a student who floods the relay is slowed down, however many connections they use, apart from the blocks and complaints that they leave behind.
- **Reading lines.** They cover other spellings of `BLOCK` and `REPORT`, the other commands' lines, how a reason is tidied, and which interests count as the same.
- **Counting.** They check the counts of whom a student has met and turned away, that a discount finds every earlier complaint, and that every chat that should count as good does.
- **Waits.** They check that hanging up, signing in again or a suspension ends a wait, that a wait with `AGAIN` never turns into a wait for anyone, and that a wait keeps its place and its time through `CAREFUL`. They also check that `CAREFUL` stays on through a new sign-in or a moderator's decision.
- **Choosing a partner.** They cover checking the queue every second, which partners are recent, the scores, pairing the caller with whoever was chosen, and the empty `shared=` after `AGAIN`.
- **What a moderator is shown.** They check that `CASES` and `* CASE` show every case but the moderator's own, that a reply's lines show all that's counted as shown and no more, that each connection keeps its own count, and that a complaint keeps its place.
- **Crashes.** They check that confirmed blocks, complaints, suspensions, marks and `CAREFUL` survive crashes and failing disks, and that data from before marks opens. src/before_marks holds some that the old build wrote.
- **A full store.** They check that a complaint still blocks if there's no room for its reason, and that `RATE` and `CAREFUL` work while memory is full. A completely full disk or full memory refuses `AGAIN` as it does `FIND`, whether or not the partner is asking.
- **Privacy on the wire.** They check that no client is sent a name from the roster, and no message is logged. src/privacy.tests runs the server in two worlds, and compares all the lines that a student is sent. Those are the same whoever their partner is, whether that partner left, blocked them or rated them badly, whether that partner is asking for them or idle, whether their own complaint was halved, and whatever marks either has. A moderator's are the same whoever a case is about.

src/model.tests compares random nights with a plain model. Against the built server, test/busy_night.stet runs 2,000 callers, test/full_memory.stet fills its memory, and test/hanging_up.stet closes and resets real connections.

To check it all, run `stet prove --thorough`, and then `stet test --thorough --scripts`.

## How it's built
This is a map of src/, from the socket down to the rules.

| Files | What they do |
|-|-|
| main, roster, chores | They start the relay, say who may sign in, and tend the queue each second |
| talk, student_talk, moderator_talk, lines | talk signs a caller in and says goodbye. In between, each role has a loop that answers its lines |
| hanging_up | It carries out the blocks and complaints that a student leaves waiting |
| session, moderator_session | They make each command one change to the store |
| protocol, events, rejection | They define the commands, the events and the refusals |
| commands, moderation | They carry out a student's and a moderator's commands on the tables, and have the main claims |
| lobby, chats, blocks, ratings, complaints, marks | Each has one thing that a student can do |
| state | It has the tables |
| trust, pools, matching, interests, history, nicknames | They have the rules, as plain functions. trust_saving has the migration of old records |

These files judge that code, and are written apart from it on purpose, so that one slip can't change both.

| Files | What they say |
|-|-|
| invariants | It explains `keeps_invariants`, which many functions claim. Read it first |
| store_rules, record_rules, pairing_rules | They have the rules that the store holds every change to |
| queue_rules, feedback_rules | They say who should be paired, and what a block, a rating or a complaint may do |
| state_terms, trust_terms | They have the terms that claims use about the tables and about a record |
| privacy | It has the proofs about what a student is sent |
