# Reviews

## 2027-01-08, of 8700b80
One bug, in the page. I found none in the server.

### Bug: on a bad connection, a resident's last press is dropped, and the opposite ballot counts
**Input.** Ann, Bo, Cy and Di live here. A proposal is open, with Bo for it and Cy against. Ann opens Votes, and her connection drops. She presses For, Against and For again, a second or two apart, and the connection then comes back. The steward closes the vote. A connection that's only slow does it too, with 2.5 s of latency in Chromium.

**Right answer.** Her ballot is For, and the rule passes 2 to 1, as it does with the same presses on a good connection. NOTES.md says that a resident can change their ballot until the vote is closed. If a press can't be taken, she should be told.

**What it did.** Her ballot is saved as Against, and the rule is rejected 1 to 2. For showed as busy when she pressed it again, but no message said that the press was lost. On the slow connection, the card then showed For as her choice, with "Passing so far", before it turned to Against. So she could put her phone away believing that she had voted for it. A motion does the same: "Keep it", "Repeal it", "Keep it" is saved as "Repeal it".

I saw it with the built server in Chromium, and in this scene:

```sh
stet eval src/main.stet <<'EOF'
import ./residents { four_residents }
import ./voting { all_vote, close_vote, proposed }
(ann, bo, cy, _) = four_residents(); id = proposed(bo, "Drums"); all_vote([bo], id, :yes); all_vote([cy], id, :no)
  tab = ann.open_tab("/votes"); tab.set_network(each(:ok, :offline)); for label in ["For", "Against", "For"] { tab.click("{label}: Drums"); wait(2s) }; tab.set_network(:ok); wait(1m); close_vote(id)
EOF
```

### For the owner to decide
README.md or NOTES.md allows each of these. I tried each, and it could hurt someone.
1. **A steward can overrule the house.** With a renewal at 1 for and 3 against, the steward moved the three out, closed it and moved them back. It passed, for two months. The minutes say "3 ballots not counted".
2. **Old ballots never expire.** Two of four voted for a repeal on March 25. The next day all four renewed the rule. On May 20 the steward closed the repeal, which passed and retired the rule for good.
3. **One ballot can retire a rule.** In a house of four, a repeal passed with one for it and one abstention.
4. **An unanswered invitation counts towards the size of the house.** With four residents and three people invited as living here, a renewal that had 3 for and none against closed as "Too few voted".
5. **Past votes show today's names.** Di moved out and renamed herself "ann". A past vote then read "2 for: ann, cy" and "2 not voted: ann, bo", with nothing on that page to say which was Di.
6. **"Call the coming votes" skips a rule with more than 14 days left,** though it ends by the chosen day. The page says so. This is the open question in NOTES.md.
7. **A wrong clock leaves a wrong term.** A renewal was closed with the server's clock a year ahead. Once the clock was put right, that two-month rule was in force for 14 months. Setting the clock back a day also put a lapsed rule back in force.
8. **A refused time zone can give advice that never works.** Going from Kiritimati to Honolulu is refused at every hour, with "Try again after midnight there". Only NOTES.md says to go by way of another zone.

### What I tried
- **Scenes:** ties, votes with supporters moving out and back, a repeal or an amendment beside a renewal, odd days for the coming votes, and blank, HTML and right-to-left titles. Also double presses, lost and late calls, and a reload, a restart, a move or midnight while a form was open.
- **The built server:** callers with no say, 12 calls of the coming votes at once, 12 closes of a rule's two votes at once, a kill and a restart, and data saved by the first release. With 40 residents and 300 rules, each list and the coming votes took under 0.2 s.
- **Chromium:** the longest titles at a phone's width, and printing, also from dark mode.
- **The minutes' search** matches each word in any column, so "11 pm" also finds "10 pm" if that was closed on the 11th. It missed no title, so I don't count that as a bug.

### What's called proved
I put these slips into a scratch copy, and `stet prove` still passed. The committed code has none of them.
- The rule that an amendment makes got 12 months, no supporters and no details. The tests catch a wrong term. **With just the details dropped, all 199 tests passed too.**
- An invitation moved in the people who don't live here, and withdrawing one moved nobody out. The tests catch that.
- The rule book showed a wrong length and last day for every rule. The tests catch that.

## 2027-01-08, second review, of b92dfc0
One new bug, in the page, and none in the server. The code hasn't changed since the review above, so its bug is still open. This one looked mostly at accounts, settings, forms and the data folder.

### Bug: typing a city doesn't find its time zone
**Input.** A steward opens Settings, which a new house prompts them to do. Under "Time zone" it says "Type the nearest large city to find yours." They type "Berlin".

**Right answer.** The list narrows to Europe/Berlin, or moves to it, as the screen promises. The zone decides when every term ends.

**What it did.** The list kept all 598 zones and stayed at the top, on Africa/Abidjan. Europe/Berlin was the 434th. "New York" and "Europe/Ber" did the same. Save then says "Choose one of the options.", and the house stays on UTC. Pressing Down and Enter to take the first suggestion, and then Save, saved Africa/Abidjan. The only ways through are to scroll, or to know the zone's whole name and type that. The test in src/house.tests that types "Berlin" passes all the same.

I saw it with the built server in Chromium, and in this scene, which prints 598 and then saves Africa/Abidjan:

```sh
stet eval src/main.stet <<'EOF'
import ./account { signed_in }
import test_tabs { css }
tab = signed_in("admin").open_tab("/settings"); tab.type("Time zone", "Berlin"); tab.count(css("[role=option]"))
  tab.press("ArrowDown"); tab.press("Enter"); tab.click("Save")
EOF
```

### For the owner to decide
These are besides the eight above. NOTES.md allows each. I tried each, and it could hurt someone.
1. **A steward can keep opponents from voting, and leave no trace in the minutes.** In a house of five, the steward disabled two residents' accounts, closed a proposal at 2 for and 1 against, and enabled them again. It passed. Unlike a move, that isn't listed, and nobody is shown as not counted.
2. **A steward who has moved out keeps all their powers.** One moved themselves back in, moved the other four out and disabled their accounts, which left no rule in force. Only an admin can take the role away.
3. **Nobody can delete a former resident's comment.** Di wrote a door code in one and moved out. Both she and the admin were then refused, so every later resident can read it unless she's moved back in to delete it.
4. **Winning a renewal can end a rule early.** Ann and Bo passed a rule for March. On March 20 it was renewed with Cy for it and Di abstaining, and Cy then moved out. It was out of force at once, though March wasn't over and both Ann and Bo still lived here.
5. **Abstentions alone can vote a rule down.** A fresh vote with two abstentions and nobody against closed as Rejected. So the rule stays out even if its supporter moves back.

### What I tried
- **Accounts:** joining with an invited address, and links that were expired, replaced or withdrawn. Also inviting odd addresses, a steward acting on an invited admin, being demoted, disabled or moved with a screen open, and 60 rounds of two admins demoting each other at once.
- **Forms:** a reload, Back and an ended session in the middle of typing, someone else signing in there, typing while a comment is being sent, and double presses on "Move in".
- **Chromium:** script tags in titles, details and names on a server-drawn screen, unchanged amendments with line breaks, the marked changes of eight amendments, bad addresses, and browsers in far time zones.
- **The built server:** a journal that was cut short, corrupted or missing, and a second server on the same folder, all of which it refuses. Also a linked folder, wrong admin and mail settings, a dead mail relay, and an upgrade from the release before motions with a page left open. I didn't try `stet release` or a backup.
- **The minutes' search** finds accented and Cyrillic titles, but gives "No results" for "1 month" or "not counted", though a line shows those words. Only titles are promised, so I don't count that as a bug.
