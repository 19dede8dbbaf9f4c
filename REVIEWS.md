# Reviews

## 2027-01-09, at 8ee9f87
Two bugs, both in how the page draws a name beside other text. I found none in the game, the coins, who may see what, or what's saved.

### Bugs
**1. A festival's order of play is shown wrong when two neighbors have right-to-left names, such as Hebrew ones.**
- Input: three people sign up as Ann, אלכסנדרה (Alexandra) and דן (Dan), and join one corner. Ann starts a festival, and reads "Each day's order of play" on the corner's screen or the day's. I saw it in Chromium, at 390 wide, and at 1280 with two other Hebrew names.
- Right answer: the order that was drawn, since NOTES.md says that every day's order is shown, and it decides who gets half of whose hat. Here that was the middle column.
- What it did: wherever the two names are side by side they change places, and the arrow still points right. So Dan seems to have the first seat twice, and Alexandra never. On a day's screen, it contradicts the "Order of play" card. The page's text is in the right order, so it takes a screenshot to see this.

| Day | Drawn | Shown, from left to right |
|-|-|-|
| 1 | Ann → Alexandra → Dan | Ann → Dan → Alexandra |
| 2 | Alexandra → Dan → Ann | Dan → Alexandra → Ann |
| 3 | Dan → Ann → Alexandra | Dan → Ann → Alexandra |

One such name is enough to jumble the chat. When its owner says "5 coins if you pass", the 5 is drawn before their name, and only "coins if you pass" comes after it.

**2. One person's name can turn everyone's account of a hat backwards, with its figures.**
- Input: someone signs up as "Bo" followed by the invisible character U+202E, which is accepted. He plays a festival with Ann and Cy, and passes the hat for 43 coins after Ann's act.
- Right answer: Ann reads "Bo passed the hat for 43 coins: 22 to Bo and 21 to Ann." A name shouldn't change the words and sums around it.
- What it did: under the street, Ann saw "Bo.nnA ot 12 dna oB ot 22 :snioc 34 rof tah eht dessap", so 43 reads as 34 and her 21 as 12. "The day so far" was reversed too, and the festival's first day read "Ann → BoyC →". The saved coins were right, and his name looks ordinary in the order of play and the standings.

### For the owner to decide
I saw each of these. NOTES.md allows them, or doesn't say.
- **An entrant who sits out still holds up a festival.** This is NOTES.md's open question. At a day for each turn, Cy sat out and took a break on day 1 of 3. Days 2 and 3 each started him off that break, were still waiting for him 23 hours later, and counted in his league record. That's the harm that the ticket set out to end. The question's "unless they take a break" doesn't help someone who's away, since a break ends with its day. Should a sitter start those days on a break?
- **A corner can pass to someone who has said that they're away.** Bo sat out, and Ann left. Bo became host, so Cy and Di can't start a day until he's back or a takeover has stood for 7 days.
- **An unwanted player can't be got rid of until the day is over.** At 12 rounds and a day for each turn, one who took 23 hours over each move kept his place for 11½ days. The host was refused each time that she tried to remove him, and can't call a day off.
- **Two buskers can have the same name,** even a house busker's. With two Sams, a festival's standings and orders don't say which is you. Nobody can change their name.
- **The clocks run while the server is down.** After an outage, the current busker's card was played and they were put on a break. A takeover took effect too, though the host had had no way to cancel it during that week.

### What I tried
- **The built server, against a score sheet of my own:** 4,202 days and 840 festivals for two to six, with people sitting out and being dealt in throughout. That took 75,272 moves, with 2,227 eight-way races for one move, repeated requests and 34 kills. Every ring, hat and line-up agreed, and so did the league. That corner's history then took 42 ms and 1.2 MB, and deleting it took 63 ms.
- **Strangers and odd input:** an outsider and a visitor on each request that names a corner, empty and huge ids, extreme day numbers, and the limits on remarks.
- **Old data:** the first release's store, with a day in play and an 8-character code, opened in this build. The day played on, and sitting out, a festival and the old code all worked.
- **The page:** setting the pace or sitting out just before starting, with that request late or lost; double clicks; being offline; a confirmation left open while a day starts or someone leaves; half-typed chat in two tabs, during a send and with storage full; a league of 51 with 60 festivals; about 300 random steps in three tabs; and long names from 320 to 1280 wide. The ticket's two changes for phones hold.

## 2027-01-09, again, at db4aedc
Three more bugs, all in the page, and the last is small. I looked where the review above didn't: the built server with a real Chromium in real time, accounts, upgrades, damaged files and load. I found none in the game, the coins, who may see what, or what's saved. The code hasn't changed since that review, so its two bugs stand.

### Bugs
**1. Someone who is still typing in the chat when a day starts loses the rest of their remark, and is warned that the first part may be lost too.**
- Input: Bo is on the corner's screen, or a day's results, and types "congratulations" and Enter at five keys a second. Ann starts a day when he's about five letters in.
- Right answer: what he types is in the box, and nothing is announced. NOTES.md says that half-typed chat stays there "with no notice, on any of that corner's screens".
- What it did: the box kept "congr" but lost the focus, so the other letters and the Enter went nowhere. A notice said "This page has changed, and your text may not have been saved. You had typed: “congr”", and at 390 wide it lay over the chat. The notice came in 29 of 30 tries, with 0 to 150 ms of network delay, and the focus was lost in all 30. If he has paused before the day starts, there's no notice, but the focus still goes.
- A scene shows the notice too. Call `tab.type("Say something", "good")`, have the host start the day, and at once call `tab.press("s")`.

**2. If a device's clock is corrected during a day, the countdown promises time that isn't there, and its owner loses their turn.**
- Input: Ann, Bo and Cy play at 30 seconds a turn. Bo opens the day with his clock two minutes fast, and the countdown is right. His clock is then put right, by hand or by a time service. I changed the clock that Chromium reads, and left the server's alone.
- Right answer: his next turn counts down from 0:30, since that's when the server plays for him.
- What it did: that turn showed "2:30 left". Just after "2:02 left", the server played his card and put him on a break. Cy's turn then showed 2:29, so it doesn't mend itself at the next turn.

**3. Choosing more rows for "Past days" takes that choice away.**
- Input: on a corner with 26 finished days, change "Rows per page" from 25 to 50.
- Right answer: all 26 are listed, and the choice can be changed back.
- What it did: it listed all 26, and "Rows per page" vanished, taking the keyboard's focus with it. A reload brings it back.

### For the owner to decide
I saw each of these. NOTES.md allows them, or doesn't say.
- **A disabled account still counts as a busker who is there.** An admin disabled Cy. The next festival entered him, his request to take over stood, and when Ann left he became host, though he can't sign in. Nothing tells Di why he's silent, and her way to a new host is a takeover, which takes 7 days.
- **Anyone who can sign up can fill the server.** README.md says that a corner keeps every day. Two accounts and a script played 12,550 days in a minute, and none was refused. That took 28 MB of memory and 29 MB of disk.
- **A name can be invisible.** One that's just U+3164 or a soft hyphen is accepted. Whoever mends the second bug of the review above could settle this too.
- **The first screen's cards don't name their state to a screen reader.** A card that shows "Your turn" is a link whose name is just the corner's, with no description. A request to take over does get one.

### What I tried
- **Accounts:** signing up with an address that's invited, inviting one that's taken, staff inviting again or withdrawing an invited admin, ADMIN_EMAIL set to a member's address, and a session that ends during a day, with someone else then signing in at that tab.
- **Upgrades:** the two releases before this one, each killed during a day with a leaver and a request to take over, and the later one during a festival. The old page stayed open, kept its half-typed chat and played on. Going back to either release is refused, with the reason.
- **The saved files:** each one cut short, changed by a bit or removed; a second server on the same folder; and writes that fail for 8 seconds during house buskers' turns. It refused to start or said what it had dropped whenever data was at stake, and play went on by itself once it could write.
- **Load:** 500 corners of house buskers at once, with eight pages open on corners of about 1,500 days. Every day ended on time, and a move on another corner reached its screen within 120 ms. A restart took 0.2 s, and all 500 played on.
- **The page:** Back and Forward around a day's start; quick remarks on a slow network; real double clicks and taps; eight tabs, and signing out of one; a hidden tab's title; plain HTTP under a local name; markup, control characters and emoji in names and remarks; bad addresses; sorting the league and the past days; two time zones; dark mode; and small and sideways phones.
