# Notes

## Rules that must always hold
### Who may see and do what
| Who | May |
|-|-|
| A visitor | Create an account, sign in and reset their password |
| Someone who hasn't been moved in, or has moved out | Change their own name and password. They see nothing of the house |
| A resident | Read everything about the house but email addresses, propose a rule or a motion, withdraw their own, call a vote on a rule that is due or all the coming votes at once, vote, comment and delete their own comments |
| A steward | Read everything, move people in and out, close votes, delete a comment whose author doesn't live here, name the house and set its time zone, and invite or disable members. They propose, vote and comment only if they are a resident too |
| An admin | Do what a steward does, and give roles |

### The rule book
A rule's own votes are its first one, its renewals and its fresh votes. A motion is a vote to amend or repeal it. Rules 6, 8, 10 and 15 are about its own votes.

1. A rule is in force only while its term is running and more than half of those who voted for it still live here. Exactly half is not enough.
2. A new rule lasts one month, and each renewal doubles its term, up to a year: 1, 2, 4, 8, 12, 12 months.
3. Only current residents vote. Each has one ballot in a vote, and nobody else can cast or change it.
4. Closing the same renewal twice never extends a term twice. A term's length, dates and supporters change only when an open vote is closed and has passed.
5. Only a steward closes a vote or changes who lives here.
6. A rule's supporters are the residents who voted for it in the last vote that it passed, or else for the amendment that made it.
7. Nobody can change a rule's words once it is proposed, or the record of a vote once it is closed. Everyone in that record keeps a name, even if their invitation is withdrawn.
8. A vote on a rule that has passed can be called only in the last 14 days of its term, or once it is out of force. Any resident can call it then, unless one is open or the rule is retired. Whoever moves and however often the house votes, no term starts before the one before it has run out.
9. Winning a renewal never brings a rule's end closer.
10. A vote that passes with more than 14 days of the rule's latest term left, counting the day of closing, confirms the rule and isn't a renewal: the term keeps its length, first day and last day. One that passes in the last 14 days is a renewal, which starts when that term ends. Any other term starts on the day its vote is closed. None is backdated.
11. The record of a closed vote has the current residents' ballots, the outcome that they give unless it was withdrawn or overtaken, whose ballots weren't counted because they had moved out, the term that it gave, and who closed it on which day. Only a first vote or a motion can be recorded as withdrawn, by its proposer.
12. The rule book lists each rule that has passed exactly once, under the heading for where it stands today. The minutes list each closed vote exactly once, as it was recorded, and say of a motion whether it was an amendment or a repeal.
13. Once a rule has been proposed, nobody can turn the house's date back. A time zone that is still on an earlier day is refused until it has caught up. One that is 24 hours or more behind has to be reached by way of a zone in between, and its refusal says so, in place of saying to wait. That goes by the two zones' clocks at that moment.
14. Every change to who lives here is listed exactly once, whichever screen made it, and nothing else is. Nobody can alter or remove an entry. Just those who may read the minutes may read the list, and it has no email addresses.
15. A vote that closes as Rejected while its rule is out of force for want of supporters votes the rule down. Nothing else does, not even "Too few voted". The rule is then never in force, whoever moves, until it passes a vote. Its term keeps its dates.

### Motions
16. Any resident may propose a motion on a rule that has passed and isn't retired, on any day, unless it has one open. An amendment changes the topic, the title or the details. A repeal may have a reason of up to 1,000 characters. A motion is voted on, counted, closed and withdrawn as a new proposal is.
17. A rule is retired exactly when a motion on it passes, and only once.
18. A retired rule is never in force again and has no open vote, whoever moves or votes.
19. An amendment takes effect whole or not at all, so two versions of one rule are never in force together. The rule that it makes is exactly the one that the house voted for: its topic, title and details, one month from the day of closing, and those who voted for it as supporters.
20. A motion that fails or is withdrawn changes nothing about the rule.
21. A motion and a rule's own vote never block each other. If the motion passes first, the other is closed in that step as "Overtaken", and gives no term. Nothing else is ever overtaken.
22. A ballot, a close or a withdrawal that was meant for one vote never lands on another.

### Calling the coming votes
23. Any resident may call the coming votes for a day that isn't before the house's today. That takes up each rule in force whose last day is on or before that day, and each rule that needs a fresh vote. It leaves every other rule alone.
24. Each of those gets an ordinary vote, called today by that resident, unless its own vote is open, its last own vote was rejected, or rule 8 doesn't allow one yet. A motion makes no difference. The resident is told of each, and why if it was skipped. So a rule that's in force with more than 14 days left is skipped even if it ends by the chosen day, and they are told when its vote can be called.
25. Calling them never casts a ballot, and never changes a vote that's already open.
26. Calling them twice, or from two screens at once, opens each vote only once, and only one caller is told that they opened it.

### Ballots and comments
27. The ballot that counts is the last one that the resident pressed, however slow or broken the connection, or else they are told that it wasn't saved. That holds on each screen. Between two of their tabs or devices, the press that reaches the server last counts, and both then show it.
28. While someone lives here, nobody else can delete their comment. Once they don't, any steward can, and nobody else.

## Other rules that a user would notice
- Days are counted in the house's time zone, which is UTC until a steward sets it. A month that starts on March 1 runs through March 31. One that starts on January 31 lapses on the last day of February.
- In Settings, typing leaves just the time zones whose name, as it's shown, contains what was typed, ignoring capitals and spaces at either end. Accents count, so "Zürich" doesn't find Europe/Zurich. An empty field lists them all, and if none matches, the list suggests another large city.
- Those who vote for a renewal or a confirmation are the rule's supporters at once, even if its term has yet to start.
- The open vote, the closing dialog, the rule's past votes and the minutes say when a vote leaves the term unchanged. The day of closing decides that, so a fresh vote that's kept open until the last 14 days becomes a renewal.
- A rule whose term is over is listed as lapsed, even if its supporters have left too. An open vote doesn't keep it in force.
- A supporter who moves back in counts again, though that doesn't bring back a rule that was voted down.
- A rule that was voted down is listed with the lapsed ones, in order of that day. Its card and page say "Voted down" with that day until it passes a vote, even after its term's end. Rejecting it again doesn't change the day, and rejecting a rule that had already lapsed doesn't vote it down.
- The closing dialog tells a steward if closing would vote a rule down.
- A rule that's in force when its vote is rejected runs out its term.
- A vote has no shortest or longest time. A steward can close it before anyone has voted, or a year later on its old ballots.
- A vote passes if at least half of the house voted, and more were for it than against.
- Ballots are open: the house sees who voted which way.
- A resident can change their ballot until the vote is closed. Abstaining counts towards half of the house having voted, but not as support. A tie fails.
- A vote's card shows a press at once, dimmed until it's saved, and the count follows then. After about half a minute with no connection the page gives up, shows the saved ballot again, and says which vote's wasn't saved, or may not have been.
- The ballot of someone who has moved out by the time a vote is closed isn't counted. If they are back by then, it is. The rule's past votes name those who weren't counted, and the minutes show how many, if any. That includes an abstention, and a proposal that was withdrawn.
- Proposing a rule or a motion, or calling a vote, doesn't cast a ballot.
- If the count changes while a steward is deciding, the vote stays open and they are shown the new count.
- A renewal can't be withdrawn, so nobody can wipe out a vote that they are losing. One that fails can be called again.
- The rule book offers residents "Call the coming votes", which isn't printed. Each time, its day starts at a week from the house's today. The answer lists the rules in the order that they were made, says so if no vote was opened, and links to the open votes.
- That answer gives one reason for a skipped rule: the first that applies in rule 24. It doesn't name a rule that was voted down, which counts as lapsed. A rule that was rejected while in force, and has since lost its supporters, is skipped as rejected.
- A proposal that fails or is withdrawn stays in the minutes, and can be copied into a new one.
- The minutes have the latest day first. Within a day they go by rule, with its motions above its own votes, and not by the order of closing.
- An amendment's words are compared letter for letter, so changing just a capital or a space counts. It may go back to the words of an earlier version.
- An open motion is listed with the other open votes, and shows on its rule's card and page. Its heading has the rule's title in quotation marks, as in: Repeal of “Bins”. The vote and the closing dialog say what would end and what would start, and an amendment shows the old words and the new.
- The closing dialog warns if closing would overtake the rule's own vote. Only the motion's own count can stop the close, so it goes ahead even if that other vote was called, changed or closed a moment before.
- A motion stays on the page of the rule that it was made on, and the minutes list it under that rule's title. An amendment's line also has the proposed title if that differs, whatever the outcome, and the search finds either. A rule that an amendment made has no comments or past votes at first, and was proposed by whoever proposed the amendment, on that day. The two pages link to each other.
- The book lists a retired rule only under "Retired", with the latest day first, and within a day the newest rule first. That's folded away at first, and isn't printed. Its card and page say "Replaced" or "Repealed" with the day, even if it had been voted down.
- A retired rule's page doesn't list supporters, since they no longer matter. Residents can still comment on it, and copy its words into a new proposal, even while its replacement is in force. That counts as another rule.
- On a phone, a rule's page has its open votes, then its term and supporters, and then its comments and past votes.
- The Minutes screen also lists the moves: who, in or out, the day, and which steward recorded it. The latest comes first, also within a day. Inviting someone as living here is a move in, and withdrawing their invitation while they live here is a move out.
- A move keeps the two names as they were when it was recorded. If one has changed since, today's is shown beside it.
- Nothing is worked out afresh for data that an earlier release saved. Its moves aren't listed, its votes name nobody as not counted and vote nothing down, and its terms keep their dates.
- A move takes effect when the steward records it, and someone who is moved back in is shown as living here since that day. Disabling an account doesn't move its owner out, and a steward who moves out stays a steward until an admin changes their role.
- Someone who is invited as living here counts as a resident at once, even before they have chosen a password. Inviting them again never moves them out, and changes their role only if the form shows one.
- Names needn't be unique, so a steward is shown each person's email address beside the button that moves them. Anyone can change their own, even after moving out, and past votes and comments show today's names.
- Deleting a comment asks first, and leaves no trace on the page or in the minutes, whoever does it. What counts is whether its author lives here when the steward confirms. A steward who has moved out is still a steward, so they can do it too.
