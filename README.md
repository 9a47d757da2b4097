# House Rules That Expire

A rule book for one shared home. Housemates propose rules, talk them over and vote. A steward keeps the list of residents and closes each vote. A new rule lasts a month, each renewal doubles that up to a year, and a rule comes up early if half of its supporters move out. Before a house meeting, a resident can call all the coming votes in one go. The house can also vote on a motion to amend or repeal a rule, which retires it for good. NOTES.md has the rules in full.

    ADMIN_EMAIL=you@example.com ADMIN_PASSWORD=choose-your-own stet run --watch

Open http://127.0.0.1:8081 and sign in as that admin, who is also the first steward. Name the house in Settings, and move people in from Housemates, including yourself. Others can be invited, or create an account and wait to be moved in. `stet run` prints the mail that it would send, and needs Node 22.15 or later. The server starts without those two settings, but then has no steward to let anyone in.

Stewards are trusted: they decide who lives here and when a vote ends. By moving people out and back, a steward can pass a rule that the house is against, but the minutes then show each move, and how many ballots weren't counted. In the same way they can delete a resident's comment, and the minutes then show just the moves. Admins give roles, and can demote or disable each other.

## What's proved
The proofs are about the server. The page, including what it sends when a button is pressed, is only tested. Below, a rule's *own votes* are its first vote, its renewals and its fresh votes, and a *motion* is a vote to amend or repeal it.

`stet prove` shows that no request can break these, and the server also checks them before it saves any change:
- Only current residents propose a rule or a motion, open a vote, cast a ballot or comment, each in their own name. Nobody changes another's ballot.
- While someone lives here, nobody else deletes their comment. Once they've moved out, nobody else but a steward does.
- Only a steward changes who lives here, the house's settings or someone else's name.
- Every change to who lives here adds exactly one entry to the list of moves, with who, in or out, the day and the steward. Nothing else adds one, and none is altered or removed.
- Once a rule has been proposed, no change of time zone turns the house's date back.
- Only a steward closes a vote. The exception is a resident withdrawing their own proposal or motion, and nobody withdraws a renewal.
- A rule gets a new term only when an open vote passes, and no vote gives two. Its supporters are the residents who voted for it.
- A first term is one month, and each renewal doubles it, up to a year.
- A rule's own vote that passes with more than 14 days left keeps the term's length and dates. A renewal in a term's last 14 days starts when that term ends, and any other term starts that day.
- Whoever moves and however often the house votes, no term starts before the one before it has run out.
- A rule is voted down exactly when its own vote is rejected while it's out of force for want of supporters. It's then out of force, whoever moves, until it passes a vote.
- A renewal can't be called on a rule that's in force until its last 14 days.
- A rule is retired exactly when a motion on it passes, and only once. It's then never in force again and has no open vote, whoever moves or votes.
- An amendment takes effect whole or not at all: the old rule is retired just as one new rule is added, so the two are never in force together. The new rule and the vote's record both have the topic, title and details that were voted on, a term of one month from that day, and those who voted for it as the supporters.
- A motion that fails or is withdrawn leaves the rule's term, its supporters and its own vote as they were.
- A rule's own vote is closed as overtaken exactly when a motion passes while it's open, and gives no term.
- A closed vote's record has the current residents' ballots, and the outcome that they give unless it was withdrawn or overtaken. It also has each voter who wasn't counted because they had moved out, the term that it gave, whether that was unchanged, and who closed it on which day.
- A rule's words, a motion's words and closed votes never change, and nobody's name is removed. People can still change their names, and past votes then show the new ones.

These are proved of the server's answers:
- The rule book lists each rule that has passed exactly once, in its own words, under the heading for where it stands today. One that was voted down is with the lapsed ones, and has that day. One that's retired is only under "Retired". The term's length and dates and the supporters that the book shows are only tested.
- The minutes list each closed vote exactly once, as it was recorded, and say of a motion whether it was an amendment or a repeal. An amendment has its proposed title too, where that differs.
- The list of moves has each move as it was recorded, and nothing else, with the latest first. Only residents and stewards can read it.
- Any resident can propose a rule, call a vote on one that's due and has none open, and vote while it's open. Each is saved as they sent it. A steward can close an open vote exactly when its count is the one that they saw, and is told that count's outcome.
- The same goes for a motion, which any resident can propose on a rule that has passed, isn't retired and has none open, unless it's an amendment that changes nothing. A ballot or a close lands only on the vote that it names.
- Any resident, and nobody else, can call the coming votes for today or a later day. That opens a vote on each rule in force that ends by that day, on each that needs a fresh vote, and on no other. It skips one whose own vote is open, whose last own vote was rejected, or that's in force with more than 14 days left. The answer names each of those rules once, and says truly that its vote was opened, or why not.
- Calling them casts no ballot, and changes no vote or motion that's open. So a second call can't open a vote again while it's open, and isn't told that it did.
- A request to delete a comment is accepted exactly when it comes from its author while they live here, or from a steward once they don't. That comment is then gone, and no other has changed. Which comments are offered a Delete button is only tested.
- After a move that's accepted, that person lives here or doesn't, as the steward said, and nobody else has moved. For a move that's made by sending or withdrawing an invitation, that's only tested.
- Someone who is neither a resident nor a steward is refused the book, votes, motions, minutes, moves, comments and settings, in the same words whatever the house has saved. Keeping the list of housemates from them is only tested. A call that's added later is covered once it's listed in src/privacy.stet.

These are proved of how the server counts a vote and works out where a rule stands:
- A rule is in force exactly when it hasn't been voted down or retired, its term hasn't run out, and more than half of its supporters live here.
- Closing a vote that's already closed changes nothing. A rule that has just passed is in force, and a renewal never brings its end closer.
- Just the current residents' ballots are counted, each once. A vote passes exactly when at least half of them voted and more were for it than against.

Where the proofs stop:
- They take Stet's store and sign-in on trust, including that changes happen one at a time, and they say nothing of a call that panics or a disk that fails.
- "Today" is whatever the clock and the house's time zone give. Working that out is only tested. If the server's clock is set back, a rule can be in force before its term, or again after it.
- They leave out what a rule's own page and the open votes show, the order of any list but the moves, which reason a skipped rule gets if several apply, and looking up a name.
- They rely on a retired rule having nothing open, and on a motion's rule having passed. Where that isn't proved, as in closing a vote, it's checked on every call.
- A retired rule's words can be proposed again. That makes another rule, which can be in force beside the old one's replacement.
- That only an admin gives a role is checked by the store on every change, but isn't proved.
- The first list is about changes, so data that an earlier release saved isn't checked again.

## What's only tested
`stet test` covers the rest: each screen's figures and lists, searching the minutes, the house's time zone, searching for one and the advice when one is refused, accounts and roles, that moves, withdrawals and new comments are accepted, and that a late withdrawal doesn't land on the next motion. It tests that no reply tells an outsider who lives here, or anyone but a steward an email address, and compares the whole server with a plain model on generated histories. It also closes renewals from stale screens, through lost replies, crashes and restarts, and from several stewards at once, closes an amendment through crashes and at the same moment as a renewal, records one move through crashes and from several stewards at once, calls the coming votes through lost replies and crashes and from two residents at once, and deletes a comment just as its author moves back in. That a ballot ends as the last one pressed, or else the page says that it wasn't saved, is tested with generated presses on one screen, through outages and lost, late and repeated calls. NOTES.md says what happens between two screens. With `--thorough`, each race gets about 200 runs with generated timings, which is a sample of the orders. `stet test --scripts` opens the built server in Chromium. The layout and the printed page were only looked at.

## Finding your way
- src/term.stet, vote.stet, motion.stet and rule.stet are the rules, as plain functions.
- src/state.stet and rule_change.stet say what's saved and how it may change, and access.stet says who may see and do what. privacy.stet is only a proof, and model.tests is the plain model. Most other files in src/ export what one screen needs.
- site/src/ is the page, which starts in app.stet. It uses Stet's look, data table, diff view, dialogs, toasts, menus, tooltips and combobox. It leaves out tabs, since the book is meant to show its first three headings at once. "Retired" is the browser's own `<details>`.

## Putting it online
Stet's pages are experimental, and `stet doc KNOWN.pages` lists their known bugs.

**There's no rate limit.** Anyone may create an account, and nothing limits how fast an account calls the server, or how much a resident proposes or comments. So strangers can fill the log and much of the memory. If they can reach the server, put it behind a proxy that limits requests.

The coming votes are called in one change, and the store lets a change write 64 MiB. That was enough for 5,000 rules with the longest texts and one amendment each, but not for 8,000. Past that, the call is refused and opens nothing, and each rule's card still works.

For a hosting service, run `stet release --verify --target x86_64-linux-gnu` and then `stet deploy docker`, which adds a Dockerfile and out/backup. Ship everything in out/, and give it these settings. `stet doc DEPLOY BACKUPS` has the rest.
- HOST=0.0.0.0 serves other machines, and PORT is 8080 by default. HOSTS lists the names that people call it by, separated by commas, such as notes.example.com or a router's nas.lan or nas.fritz.box. The server refuses any other, apart from an address or a local name such as localhost.
- STET_BEHIND_PROXY=https says that a proxy in front of it handles TLS. With no proxy, as on a local network, set it to `none`. Passwords and cookies then travel unencrypted.
- DATA is the folder that it saves in, which has to be on a disk that lasts. After the first start, set DATA_THERE=1, so that it won't start empty if that disk is missing. Back it up with `out/backup --from FOLDER --to NEW_FOLDER`, and never with cp.
- ADMIN_EMAIL and ADMIN_PASSWORD add an admin. Use an address that's yours, since its mail can reset the password. If no admin can sign in, a new address adds another.
- SMTP is the mail relay's HOST:PORT, and SMTP_LOGIN is user:password@HOST if it needs a login. MAIL_FROM is the sender's address, and SITE_URL is where a mail's links lead.
