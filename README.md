# House Rules That Expire

This is a rule book for one shared home, as a web app that everyone in the house signs in to. Housemates propose rules, talk them over and vote. A steward keeps the list of residents and closes each vote.

A new rule lasts one month, and each renewal doubles that, up to a year. If half of those who voted for a rule move out, it stops early and needs a fresh vote. Before a house meeting, a resident can call all the coming votes in one go. The house can also vote on a *motion* to amend or repeal a rule, which retires it for good. NOTES.md has the rules in detail.

## Passing your first rule
You need Stet, and Node 22.15 or later. Start the server from this folder:

    ADMIN_EMAIL=you@example.com ADMIN_PASSWORD=choose-your-own stet run --watch

Those two settings add an admin, who is also the first steward. Without them the server starts, but has nobody to let anyone in.

1. Open http://127.0.0.1:8081, and sign in with that email address and password.
2. Open the same address in a private window, to play a housemate. Press **Create an account**, enter ann@example.com, the name Ann and a password of your choice, and press **Join**. No mail is sent, but the terminal prints her code, under "Your code to join". Enter that, and press **Join** again.
3. As the admin, go to **Housemates**, and press **Move in** beside both Admin and Ann.
4. Go to **Rules** and press **Propose a rule**. Under "The rule, in one line", type "Quiet after ten", and press **Put it to a vote**.
5. Press **For**. As Ann, go to **Votes** and press **For** too.
6. As the admin, press **Close vote…** and then **Close the vote**.
7. Go to **Rules**. "Quiet after ten" is under "In force", with "Term: 1 month" and "2 of 2 supporters still here".

For a real house, give it a name and a time zone in **Settings**. You can also invite people by mail from **Housemates**.

Choose stewards whom you trust, since they decide who lives here and when a vote ends. By moving people out and back, a steward can pass a rule that the house is against, but the minutes then show each move, and how many ballots weren't counted. In the same way they can delete a resident's comment, and the minutes then show just the moves. Admins give roles, and can demote or disable each other.

## What's proved
`stet prove` shows that each statement below holds for every request. The proofs are about the server, and not the page. A rule's *own votes* are its first vote, its renewals and its fresh votes.

### The brief's rules
- A rule is in force exactly when its term hasn't run out, more than half of those who voted for it still live here, and it hasn't been voted down or retired.
- A new rule lasts one month, and each renewal doubles its term, up to a year.
- Only current residents vote, and nobody casts or changes another's ballot.
- Closing the same renewal twice never extends a term twice. A rule gets a new term only when an open vote passes, and closing a vote again changes nothing.
- Only a steward changes who lives here or closes a vote. A resident may withdraw their own proposal or motion, but nobody withdraws a renewal.
- The rule book lists each rule that has passed exactly once, in its own words, as in force, needing a fresh vote, lapsed or retired, whichever it is today. One that was voted down is with the lapsed ones, and has that day.

### Voting
- Any resident, and nobody else, can propose a rule, call a vote on one that's due and has none open, and vote while it's open. Each is saved as they sent it, in their own name. A rule that's in force isn't due until its last 14 days.
- Just the current residents' ballots are counted, each once. A vote passes exactly when at least half of them voted, and more were for it than against.
- A steward can close an open vote exactly when its count is the one that they saw, and is told that count's outcome. A ballot or a close lands only on the vote that it names.
- Any resident, and nobody else, can call the coming votes for today or a later day. That opens a vote on each rule in force that ends by that day, on each that needs a fresh vote, and on no other. It skips one whose own vote is open, whose last own vote was rejected, or that's in force with more than 14 days left.
- The answer names each of those rules once, and says truly that its vote was opened, or why not. The call casts no ballot and changes no open vote, so a second call can't open a vote again while it's open.

### Terms
- A rule that has just passed is in force, and its supporters are the residents who voted for it.
- A rule's own vote that passes with more than 14 days left keeps the term's length and dates. A renewal in the last 14 days starts when the term ends, and any other term starts that day. So no term starts before the one before it has run out, and a renewal never brings a rule's end closer.
- A rule is voted down exactly when its own vote is rejected while it's out of force for want of supporters. It then stays out of force, whoever moves, until it passes a vote.
- Once a rule has been proposed, no change of time zone turns the house's date back.

### Motions
- Any resident, and nobody else, can propose a motion on a rule that has passed, isn't retired and has none open, unless it's an amendment that changes nothing. It's saved as they sent it, and is voted on and closed as any vote is.
- A rule is retired exactly when a motion on it passes, and only once. It's then never in force again and has no open vote. If its own vote was open, that's closed as overtaken and gives no term, and no other vote is ever overtaken.
- An amendment retires the old rule just as it adds the new one, so the two are never in force together. The new rule and the vote's record have the topic, title and details that were voted on, one month from that day, and those who voted for it as supporters.
- A motion that fails or is withdrawn leaves the rule's term, its supporters and its own vote as they were.

### The record
- A closed vote's record has the current residents' ballots, and the outcome that they give unless it was withdrawn or overtaken. It also has each voter who wasn't counted because they had moved out, the term that it gave, whether that was unchanged, and who closed it on which day.
- A rule's words, a motion's words and a closed vote's record never change. People can change their names, but nobody's name is removed.
- The minutes list each closed vote exactly once, as it was recorded. They say of a motion whether it was an amendment or a repeal, and give an amendment's proposed title where that differs.
- When a steward moves someone in or out, that person then lives here or doesn't, as the steward said, and nobody else has moved.
- Every change to who lives here adds exactly one move, with who, in or out, the day and the steward. Nothing else adds one, and none is altered or removed. The list has just those, with the latest first.

### Who may see and do what
- Someone who is neither a resident nor a steward is refused the book, votes, motions, minutes, moves, comments and settings, in the same words whatever the house has saved.
- Only a steward changes the house's settings or someone else's name.
- Only a resident comments, in their own name. A request to delete a comment is accepted exactly when it comes from its author while they live here, or from a steward once they don't. That comment is then gone, and no other has changed.

### Where the proofs stop
- They take Stet's store and sign-in on trust, including that changes happen one at a time. They say nothing of a call that panics or a disk that fails.
- They take today's date as given. If the server's clock is set back, a rule can be in force before its term, or again after it.
- They are about what this release does. What an earlier one saved isn't checked or worked out again, so moves from before there was a list aren't in it.
- A retired rule's words can be proposed again. That makes another rule, which can be in force beside the old one's replacement.
- Two things are checked on every call, and aren't proved throughout. One is that only an admin gives a role. The other is that a retired rule has nothing open and a motion's rule has passed, which the proofs rely on.

## What's only tested
`stet test` covers the rest, and compares the whole server with a plain model on generated histories.

- **The page** is only tested. That includes each screen's figures and lists, which buttons it offers and what they send, and searching the minutes and the time zones. `stet test --scripts` also opens the built server in Chromium. The layout and the printed page were only looked at.
- **Some of the server's answers** are only tested. Those are a rule's own page, the open votes, the terms and supporters that the book shows, looking up a name, the order of any list but the moves, and which reason a skipped rule gets if several apply.
- **The house's date** is worked out from the clock and its time zone. That's only tested, and so is the advice when a zone is refused.
- **Accounts, roles and invitations** are only tested, including the move that sending or withdrawing an invitation makes. So is keeping the list of housemates from outsiders, and email addresses from anyone but a steward.
- **Moves, withdrawals and new comments** are tested to be accepted when they should be, and a late withdrawal is tested not to land on the next motion.
- **The last ballot pressed** is tested to be the one that counts, unless the page says that it wasn't saved. The test generates presses on one screen, through outages and lost, late and repeated calls. Between two screens, the press that reaches the server last counts.
- **Crashes and races** are simulated. Closing a renewal or an amendment, recording a move and calling the coming votes are each tried through crashes, and by several people at once. Closing a renewal and calling the coming votes are also tried through lost replies, and deleting a comment just as its author moves back in. With `--thorough`, each race gets about 200 runs with generated timings, which is a sample of the orders.

## Finding your way
- src/term.stet, vote.stet, motion.stet and rule.stet have the house's rules, as plain functions.
- src/state.stet says what's saved. store_rules.stet and rule_change.stet say how that may change, which the server checks before it saves anything. access.stet says who may see and do what, and privacy.stet is only a proof. Most other files in src/ export what one screen needs.
- The tests are the .tests files in src/. scenes.tests and samples.tests have their shared helpers, and model.tests has the plain model.
- site/src/ is the page, which starts in app.stet. It uses Stet's look, data table, diff view, dialogs, toasts, menus, tooltips and combobox. It leaves out tabs, since the book is meant to show its first three headings at once. "Retired" is the browser's own `<details>`.

## Putting it online
Stet's pages are experimental, and `stet doc KNOWN.pages` lists their known bugs.

**There's no rate limit.** Anyone may create an account, and nothing limits how fast an account calls the server, or how much a resident proposes or comments. So strangers can fill the log and much of the memory. If they can reach the server, put it behind a proxy that limits requests.

The coming votes are called in one change, and the store lets a change write 64 MiB. That was enough for 5,000 rules with the longest texts and one amendment each, but not for 8,000. Past that, the call is refused and opens nothing, and each rule's card still works.

For a hosting service, run `stet release --verify --target x86_64-linux-gnu` and then `stet deploy docker`, which adds a Dockerfile and out/backup. Ship everything in out/, and give it these settings. `stet doc DEPLOY BACKUPS` has the rest.
- HOST=0.0.0.0 serves other machines, and PORT is 8080 by default. HOSTS lists the names that people call it by, separated by commas, such as notes.example.com or a router's nas.lan or nas.fritz.box. The server refuses any other, apart from an address or a local name such as localhost.
- STET_BEHIND_PROXY=https says that a proxy in front of it handles TLS. With no proxy, as on a local network, set it to `none`. Passwords and cookies then travel unencrypted.
- DATA is the folder that it saves in, which has to be on a disk that lasts. After the first start, set DATA_THERE=1, so that it won't start empty if that disk is missing. Back it up with `out/backup --from FOLDER --to NEW_FOLDER`, and never with cp.
- ADMIN_EMAIL and ADMIN_PASSWORD add an admin. Use an address that's yours, since its mail can reset the password. If no admin can sign in, a new address adds another.
- SMTP is the mail relay's HOST:PORT, and SMTP_LOGIN is user:password@HOST if it needs a login. MAIL_FROM is the sender's address, and SITE_URL is where a mail's links lead.
