# Notes

A rule's *own votes* are its first one, its renewals and its fresh votes. A *motion* is a vote to amend or repeal it.

## Rules that must always hold
### Who may see and do what
| Who | May |
|-|-|
| A visitor | Create an account, sign in and reset their password |
| Someone who hasn't been moved in, or has moved out | Change their own name and password. They see nothing of the house |
| A resident | Read everything about the house but email addresses, propose a rule or a motion, withdraw their own, call votes, vote and comment |
| A steward, even one who has moved out | Read everything, move people in and out, close votes, name the house and set its time zone, and invite or disable members. They propose, vote and comment only if they are a resident too |
| An admin | Do what a steward does, and give roles |

### Terms
1. A rule is in force only while its term is running and more than half of its supporters live here. Exactly half is not enough. Its supporters are the residents who voted for it in the last own vote that it passed, or else for the amendment that made it.
2. A new rule lasts one month, and each renewal doubles its term, up to a year: 1, 2, 4, 8, 12, 12 months.
3. When a rule's own vote passes, the day of closing decides its term. With more than 14 days left, counting that day, the vote only confirms the rule, and the term keeps its length and dates. In the last 14 days it's a renewal, which starts when that term ends. Any other term starts that day. So no term is backdated or starts before the one before it has run out, and winning never brings a rule's end closer.
4. A term's length, dates and supporters change only when an open vote is closed and has passed. Closing the same renewal twice never extends a term twice.
5. A rule is voted down exactly when its own vote closes as Rejected while it's out of force for want of supporters. So "Too few voted" doesn't do it, nor does rejecting a rule that's in force or has lapsed, and rejecting it again doesn't change the day. It keeps its term's dates, but is never in force, whoever moves, until it passes a vote.
6. Once a rule has been proposed, nobody can turn the house's date back.

### Votes
7. Only current residents vote. Each has one ballot in a vote, which they can change until it's closed, and nobody else can cast or change. It's counted only if they live here at the close.
8. The ballot that counts is the last one that the resident pressed, however slow or broken the connection, or else they are told that it wasn't saved. That holds on each screen. Between two of their tabs or devices, the press that reaches the server last counts, and both then show it.
9. Any resident can call a vote on a rule that has passed, in the last 14 days of its term or once it's out of force, unless its own vote is open or it's retired. It can't be called at any other time.
10. Only a steward closes a vote. A first vote or a motion can also be withdrawn, by its proposer. A renewal can't, so nobody can wipe out a vote that they are losing.
11. A ballot, a close or a withdrawal that was meant for one vote never lands on another.
12. Any resident can call the coming votes for a day that isn't before the house's today. That takes up each rule in force whose last day is on or before that day, and each that needs a fresh vote, and no other. Each gets an ordinary vote, called today by that resident, unless its own vote is open, its last own vote was rejected, or rule 9 doesn't allow one yet. The resident is told of each, and why if it was skipped.
13. Calling them never casts a ballot or changes an open vote. Calling them twice, or from two screens at once, opens each vote once, and only one caller is told that they opened it.

### Motions
14. Any resident can propose a motion on a rule that has passed and isn't retired, on any day, unless it has one open. An amendment changes the topic, the title or the details, and a repeal may have a reason of up to 1,000 characters. A motion is voted on, counted and closed as a new proposal is.
15. A rule is retired exactly when a motion on it passes, and only once. It's then never in force again and has no open vote, whoever moves or votes. A motion that fails or is withdrawn changes nothing about the rule.
16. An amendment takes effect whole or not at all, so two versions of one rule are never in force together. The rule that it makes is exactly the one that the house voted for: its topic, title and details, one month from the day of closing, and those who voted for it as supporters.
17. A motion and a rule's own vote never block each other. If the motion passes first, the other is closed in that step as "Overtaken", and gives no term. Nothing else is ever overtaken.

### The record
18. Nobody can change a rule's words once it's proposed, or a vote's record once it's closed. The record has the current residents' ballots, the outcome that they give unless it was withdrawn or overtaken, whose ballots weren't counted because they had moved out, the term that it gave, and who closed it on which day. Everyone in it keeps a name, even if their invitation is withdrawn.
19. The rule book lists each rule that has passed exactly once, under the heading for where it stands today. The minutes list each closed vote exactly once, as it was recorded, and say of a motion whether it was an amendment or a repeal.
20. Only a steward changes who lives here. Each change is listed exactly once, whichever screen made it, and nothing else is. Nobody can alter or remove an entry. Just those who may read the minutes may read the list, and it has no email addresses.
21. While someone lives here, only they can delete their comment. Once they don't, any steward can, and nobody else. What counts is whether they live here when the deletion is confirmed.

## Other rules that a user would notice
### Days and time zones
- Days are counted in the house's time zone, which is UTC until a steward sets it. A month that starts on March 1 runs through March 31. One that starts on January 31 lapses on the last day of February.
- By rule 6, a zone that's still on an earlier day is refused until it has caught up. If its clocks are 24 hours or more behind at that moment, the refusal says to go by way of a zone in between, in place of saying to wait.
- In Settings, typing leaves just the zones whose name, as it's shown, contains what was typed, ignoring capitals and spaces at either end. Accents count, so "Zürich" doesn't find Europe/Zurich. An empty field lists them all, and if none matches, the list suggests another large city.

### Where a rule stands
- Those who vote for a renewal or a confirmation are the supporters at once, even if the term has yet to start. A supporter who moves back in counts again.
- A rule that's in force when its vote is rejected runs out its term, and a vote that fails can be called again.
- A rule whose term is over is listed as lapsed, even if its supporters have left too or its vote is open. One that was voted down is listed with those, in order of that day. Its card and page say "Voted down" with the day until it passes a vote, even after its term's end.
- A retired rule is listed under "Retired", with the latest day first, and within a day the newest rule first. That's folded away at first, and isn't printed. Its card and page say "Replaced" or "Repealed" with the day, even if it had been voted down. Its page lists no supporters, but residents can still comment on it, and copy its words into a new proposal.
- On a phone, a rule's page has its open votes, then its term and supporters, and then its comments and past votes.

### Voting
- A vote has no shortest or longest time. A steward can close it before anyone has voted, or a year later on its old ballots.
- Ballots are open: the house sees who voted which way. Proposing a rule or a motion, or calling a vote, doesn't cast one.
- Abstaining counts towards half of the house having voted, but not as support.
- A vote's card shows a press at once, dimmed until it's saved, and the count follows then. After about half a minute with no connection the page gives up, shows the saved ballot again, and says which vote's wasn't saved, or may not have been.
- The open vote, the closing dialog, the rule's past votes and the minutes say when a vote leaves the term unchanged. The closing dialog also says if closing would vote the rule down, or overtake its own vote.
- If the count changes while a steward is deciding, the vote stays open and they are shown the new count. Only its own count stops a close, so a motion's goes ahead even if the rule's own vote was called, changed or closed a moment before.
- The rule book offers residents "Call the coming votes", which isn't printed. Each time, its day starts at a week from the house's today. The answer lists the rules in the order that they were made, says so if no vote was opened, and links to the open votes.
- That answer gives a skipped rule the first reason that applies in rule 12, and says when one that isn't due can be called. It doesn't name a rule that was voted down. One that was rejected while in force, and has since lost its supporters, is skipped as rejected.

### Amending and repealing
- An amendment's words are compared letter for letter, so changing just a capital or a space counts. It may go back to the words of an earlier version.
- An open motion is listed with the other open votes, and shows on its rule's card and page. Its heading has the rule's title in quotation marks, as in: Repeal of “Bins”. The vote and the closing dialog say what would end and what would start, and an amendment shows the old words and the new.
- A motion stays on the page of the rule that it was made on. A rule that an amendment made has no comments or past votes at first, and was proposed by whoever proposed the amendment, on that day. The two pages link to each other.

### The minutes
- The latest day comes first. Within a day they go by rule, with its motions above its own votes, and not by the order of closing.
- A motion is listed under its rule's title. An amendment's line also has the proposed title if that differs, whatever the outcome, and the search finds either.
- A proposal that fails or is withdrawn stays in the minutes, and can be copied into a new one.
- The minutes show how many ballots weren't counted, if any, and the rule's past votes say whose. That includes an abstention, and a proposal that was withdrawn.
- The same screen lists the moves: who, in or out, the day, and which steward recorded it. The latest comes first, also within a day. A move keeps the two names as they were, and if one has changed since, today's is shown beside it.

### People and comments
- A move takes effect when the steward records it, and someone who is moved back in is shown as living here since that day. Disabling an account doesn't move its owner out.
- Inviting someone as living here moves them in at once, even before they have chosen a password, and withdrawing the invitation moves them out. Inviting them again never moves them out, and changes their role only if the form shows one.
- Names needn't be unique, so a steward is shown each person's email address beside the button that moves them. Past votes and comments show today's names.
- Deleting a comment asks first, and leaves no trace on the page or in the minutes, whoever does it.
