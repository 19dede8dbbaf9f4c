# Notes

## Rules that always hold
- Only the busker whose turn it is can move. They get one move, and can only play a card that's in their hand.
- Nobody passes your hat for you.
- Nobody else can see or work out your hand by asking the server.
- An act draws in all of its fans from the line, and sends away everyone in the ring who has already seen it twice, without their paying. It moves nobody else.
- Passing the hat collects every purse in the ring, and leaves the ring empty. The coins are split equally between the collector and the last other busker to perform, and the odd coin goes to the collector.
- Nobody pays twice, every coin that a busker has came from a purse, and nobody loses coins that they've earned.
- A day has the length and the pace that the host chose before it began, and a day that's over never changes.
- A single day or a festival is played by just those of its corner's buskers, house buskers included, who weren't sitting out when it started. A festival's are called its entrants. Each has one seat in each day, with a hand of their own.
- Every day of a festival has the same length and pace. If it's played to its end, every entrant has each place in the order exactly once, whoever comes or goes.
- An entrant's total is exactly their coins from that festival's days, and a festival that has ended never changes.
- Only you can begin or end your break, except that running out of time begins one, and so does being off the corner or sitting out when a day of your festival starts.
- Only you can put yourself on a corner, or decide whether you're sitting out. Sitting out, or being dealt in again, never changes a day that has begun, or anyone's coins.
- Someone's leaving never stalls a day for the others, changes coins already earned or passes anyone's hat.
- Only a corner's host sets its day, starts a day or a festival, calls a festival off, adds house buskers, removes someone or replaces its code.
- A host is replaced only by leaving, or by a request that stood uncancelled for the full 7 days.
- Only a corner's buskers can see it, and that includes its festivals. Staff and admins get no view of it. Its invitation shows an outsider just its name, its host and how many are there.
- What someone has named themselves or a corner, or said, never changes how the words, figures and names around it read.
- A day's starting never costs anyone a letter of what they're typing.

## Other rules

### Corners
- A visitor can read how to play. Anyone who is signed in can open a corner, which makes them its host, or join one by its invitation, which any of its buskers can pass on.
- A corner has up to 6 buskers, counting those who are sitting out, and a person can be on up to 20 corners.
- A person's name has up to 100 characters, a corner's up to 40, and a remark up to 200.
- An invitation's code has 12 characters. A corner that an earlier release gave 8 keeps them until its code next changes.
- The code changes when a person is removed, and the host can replace it at any time, after a confirmation. The old code and link then act as unknown ones, and everyone on the corner stays.
- The league goes by days won and then by coins, and also counts festivals won. A finished day counts for everyone who had a seat in it, even if they left or a stand-in played it.

### A day
- Starting a day or a festival takes two buskers who aren't sitting out, house buskers included. Two share every hat, so the corner then says that it's a better game with three.
- The order of play is shuffled for each single day. Everyone gets one turn in each round, and a day has 3, 5, 8 or 12 rounds. The host gives each turn 30 seconds, 5 minutes or a day.
- The line is refilled after each act. Each passerby likes any of the three acts with equal chance. Of 16 purses, four have 2 coins and four have 3, two each have 1, 4 and 5, one has 6 and one has 9.
- A card that's played is replaced by a new one, of any act with equal chance.
- The act that draws someone in is their first look, and only acts that they watch from the ring count. So they stay for an act's second showing and leave at its third, even if it's their favorite.
- The hat can't be passed round an empty ring, and whoever is still in the ring after the last turn goes home with their purse.
- A move is refused if the turn that the person was looking at has passed.
- A tie is a shared win. If nobody took a coin, nobody wins.
- A house busker looks only at the street and their own hand. Pip passes the hat for 8 coins, Marlo for 14 and Zora for 21, or for less if no card would add to the ring or it's the last turn.

### Who gets a seat
- Each person on a corner, the host too, can sit out or be dealt in again at any time, from the corner's screen. It's for that corner alone, and lasts until they change it, leave or are removed. Asking for what's already so does nothing. Nobody starts out sitting out, and house buskers never do.
- Whoever joins, is added or is dealt in during a day or a festival watches all of it with no cards, as those who were sitting out at its start do. They can still talk, host and take over.
- Whoever is in a day or a festival keeps their seat until it has ended, even if they sit out or leave. They go on earning, and can win. Until then the host can't remove them, even between a festival's days, and that includes a house busker.
- The list of buskers shows "Sitting out" beside such a person's name, and the corner's screen tells them what they're still in. Unless it's their turn, their card on the first screen says "Sitting out after this festival" while they're in one, "Sitting out after this day" while they have a seat in a single day in play, and otherwise "You're sitting out".

### Breaks
- Anyone who is playing can take a break. They're put on one if they run out of time or leave, and they start a festival's day on one if they're off the corner or sitting out. Everyone else starts a day off a break.
- During a break, a stand-in plays that person's cards, three seconds into each turn. They still get their share of other people's hats. The corner's screen and "How to play" tell an entrant who sits out that a stand-in will play their later days.
- A break lasts until its busker ends it or makes a move, neither of which deals them in. Being dealt in or rejoining doesn't end it.

### Leaving
- Anyone can leave at any time, and one who is in a day or a festival is first warned that a stand-in will play their cards. They go at once, and see no more than any outsider. Their seat keeps its name and coins, and is shown as having left until that day or festival has ended.
- They rejoin as anyone joins, with the current code and a free place, and count as the newest there. If their day or festival is still under way, they have their seat and hand back.
- When the host leaves, whoever has been there longest becomes host.
- When the last person leaves, the corner is deleted, with its history, its festivals and any unfinished day. They're warned first, and if someone comes or goes so that the warning was wrong, nothing happens until they ask again.

### Taking over
- Anyone on a corner but its host can ask to take over. A corner has one request at a time, and its screens and its card on the first screen all show who asked and when it takes effect.
- Anyone on the corner can cancel a request until it has taken effect. It also ends if its asker leaves or is removed, or the host leaves. A new one waits the full time.
- If a request still stands after 7 days of 24 hours, its asker becomes host, or as soon after that as the server is running. A day in play carries on. The old host stays as an ordinary busker, and counts as the newest there.

### Festivals
- The host can start a festival when no day or festival is under way, and its first day begins at once. Changes to the corner's length and pace apply after it.
- Every day's order is drawn at the start, and shown. Each entrant has the same chance of any place on the first day. With four or more, nobody comes straight after the same busker on more than two days, counting the first seat as after the last.
- Whoever is host starts each later day, even if they aren't an entrant or everyone else has left or is sitting out. No other day or festival can start meanwhile. A request for a day that has already started is refused, even if that day is over.
- The corner's screen and the festival's days show which day it is, as in "Day 2 of 4", and the standings: each entrant's coins for each day, including today's so far, and their total. The first screen and the past days go by the corner's own count of days.
- Places go by total coins, then by days won, and otherwise are shared. A day is only won once it's over. After the last day, those in first place win, unless nobody took a coin.
- Between its days, the host can call it off, after a confirmation. It then has no winner, and its finished days still count.
- A corner lists its past festivals, newest first, each with its standings and its winners or "Called off".

### The chat
- A corner keeps the last 50 things that were said on it.
- Half-typed chat stays in its own corner's box, unsent and with no notice, on any of that corner's screens. It's kept in that browser until it's sent or cleared, or the person signs out.
- A day opens at once for someone who is in the chat box, and they keep the focus and their place in the text. Nobody else is put in it.

### The screens
- The countdown goes by the server's clock. If the device's clock is changed, or the device wakes from sleep, the countdown is hidden until the server has been asked the time again, which takes under five seconds on a good connection.
- Lists of names run from left to right, and a remark comes whole after its speaker. Each name or remark reads in the direction of its own first letter. Characters that force a direction, such as U+202E, are accepted and saved but not shown, and a line break is shown as a space. A letter shows at most five accents or other marks, and one that comes before any letter isn't shown.
- The results and the order of play beside them, the league, the past days and a festival's standings and orders show names and headings whole, wrapping if need be.
- On a phone, the league gives each busker two lines at most, unless their name wraps, with all four figures. The order of play beside the results splits a word there only if it's wider than that whole card.
- On your turn, the line, a ring of eight and your moves are visible together at 1280 by 800 and 390 by 800, even with a request to take over. To make room, a phone shortens a long name of the corner or the asker during play.
