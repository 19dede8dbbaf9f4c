# Notes

## Rules that always hold
- Only the busker whose turn it is can play a card or pass the hat, and they get one move.
- Nobody passes your hat for you.
- Nobody else can put you on a break or end one, except that running out of time begins one, and so does being off the corner or sitting out when a day of your festival starts.
- Only you decide whether you're sitting out.
- Sitting out, or being dealt in again, never changes a day that has begun, or anyone's coins.
- You can only play a card that's in your hand.
- Nobody else can see or work out your hand by asking the server.
- An act draws in all of its fans from the line, and nobody else.
- An act sends away everyone in the ring who has already seen it twice, and nobody else. They don't pay.
- Passing the hat collects every purse in the ring, and leaves the ring empty.
- Nobody pays twice, and every coin that a busker has came from a purse.
- A hat is split equally between its collector and the last other busker to perform. The odd coin goes to the collector.
- Nobody loses coins that they've earned.
- Someone's leaving never stalls a day for the others, changes coins already earned or passes anyone's hat.
- A day has the length and the pace that the host chose before it began, and a day that's over never changes.
- A single day seats just those of its corner's buskers who aren't sitting out, and a festival's day just its entrants, each once and with a hand of their own.
- In a festival that's played to its end, every entrant has each place in the order exactly once, whoever comes or goes.
- Every day of a festival has the same line-up, length and pace.
- An entrant's total is exactly their coins from that festival's days, and a festival that has ended never changes.
- Nobody can put someone else on a corner.
- Only a corner's host sets its day, starts a day or a festival, calls a festival off, adds house buskers, removes someone or replaces its code.
- A host is replaced only by leaving, or by a request that stood uncancelled for the full 7 days.
- What someone has named themselves or a corner, or said, never changes how the words, figures and names around it read.
- A day's starting never costs anyone a letter of what they're typing.
- Only a corner's buskers can see it, and that includes its festivals. Its invitation shows an outsider just its name, its host and how many are there.

## Who may do what
- A visitor can read how to play, create an account and sign in.
- Anyone who is signed in can open a corner, which makes them its host, or join one by its invitation.
- A corner's buskers can watch its days, take their own turns, sit out, talk, pass on its invitation, ask to take over from its host, cancel such a request and leave.
- Staff and admins look after accounts. That gives them no view of any corner.

## Other rules
- A corner has up to 6 buskers, and a person can be on up to 20 corners.
- Starting a day or a festival takes two buskers who aren't sitting out, house buskers included. Two share every hat, so the corner then says that it's a better game with three.
- The order of play is shuffled for each single day. Everyone gets one turn in each round, and a day has 3, 5, 8 or 12 rounds.
- The line always has 6 passersby. Each likes any of the three acts with equal chance, and has 1 to 6 coins, or now and then 9. Of 16 purses, four have 2 coins and four have 3, two each have 1, 4 and 5, one has 6 and one has 9.
- A hand always has 3 cards. A card that's played is replaced by a new one, of any act with equal chance.
- The act that draws someone in is their first look, and only acts that they watch from the ring count. So they stay for an act's second showing and leave at its third, even if it's their favorite.
- Nobody pays at sunset. Whoever is still in the ring after the last turn goes home with their purse.
- The hat can't be passed round an empty ring.
- The most coins wins the day, and a tie is a shared win. If nobody took a coin, nobody wins, even on a day that an earlier release saved.
- A move is refused if the turn that the person was looking at has passed.
- The host gives each turn 30 seconds, 5 minutes or a day. Someone who runs out of time is put on a break, and anyone can take one.
- The countdown goes by the server's clock. If the device's clock is changed, or the device wakes from sleep, the countdown is hidden until the server has been asked the time again, which takes under five seconds on a good connection.
- During a break a stand-in plays that person's cards, three seconds into each turn, but never passes their hat. They still get their share of other people's hats. Making a move ends the break.
- House buskers are played by the server, which looks only at the street and that busker's own hand. Pip passes the hat for 8 coins, Marlo for 14 and Zora for 21, or for less if no card would add to the ring or it's the last turn.
- Someone who joins during a single day watches it, and plays in the next unless they sit out. Nobody who is playing can be removed until it's over, and that includes a house busker.
- Anyone can leave during a day, after a warning that a stand-in will play their cards. They go at once, and see no more than any outsider. Their seat keeps its name and coins, goes on a break, and is shown as having left until the day is over. That day counts for them in the league, and the next single day has no seat for them.
- Someone who rejoins during that day has their seat and hand back, still on a break. They join as anyone does, so it takes the current code and a free place, and they count as the newest there.
- An invitation's code has 12 characters, so that nobody can guess one. A corner that an earlier release gave 8 keeps them until its code next changes.
- Removing a person changes the corner's invitation, so that they can't come back with the old one.
- The host can replace the code at any time, even during a day, after a confirmation. The old code and link then act as unknown ones, and everyone on the corner stays.
- When the host leaves, whoever has been there longest takes over. When the last person leaves, the corner and its history are deleted, along with its festivals and any unfinished day. They're warned first, and if someone comes or goes so that the warning was wrong, nothing happens until they ask again.
- Anyone on a corner but its host can ask to take over. A corner has one request at a time, and its screens and its card on the first screen all show who asked and when it takes effect.
- Anyone on the corner can cancel a request until it has taken effect. It also ends if its asker leaves or is removed, or the host leaves. A new one waits the full time.
- If a request still stands after 7 days of 24 hours, its asker becomes host, or as soon after that as the server is running. A day in play carries on. The old host stays as an ordinary busker, and counts as the newest there.
- A corner keeps every day and festival that it has had.
- A corner keeps the last 50 things that were said on it.
- Half-typed chat stays in its own corner's box, unsent and with no notice, on any of that corner's screens. It's kept in that browser until it's sent or cleared, or the person signs out.
- A day opens at once for someone who is in the chat box, and they keep the focus and their place in the text. Nobody else is put in it.
- Lists of names run from left to right, and a remark comes whole after its speaker. Each name or remark reads in the direction of its own first letter. Characters that force a direction, such as U+202E, are accepted and saved but not shown, and a line break is shown as a space. A letter shows at most five accents or other marks, and one that comes before any letter isn't shown.
- The results and the order of play beside them, the league, the past days and a festival's standings and orders show names and headings whole, wrapping if need be.
- On a phone, the league gives each busker two lines at most, unless their name wraps, with all four figures. The order of play beside the results splits a word there only if it's wider than that whole card.
- On your turn, the line, a ring of eight and your moves are visible together at 1280 by 800 and 390 by 800, even with a request to take over. To make room, a phone shortens a long name of the corner or the asker during play.

## Sitting out
- Each person on a corner, the host too, can sit out or be dealt in again at any time, from the corner's screen. It's for that corner alone, and lasts until they change it, leave or are removed. Asking for what's already so does nothing. Nobody starts out sitting out, and house buskers never do.
- Whoever is sitting out when a single day or a festival starts is left out of all of it, even if they're dealt in meanwhile. They watch with no cards, as a latecomer does, and it doesn't count for them in the league.
- Someone who sits out while they have a seat or are in a festival stays in it until it has ended, and the corner's screen tells them so.
- An entrant who is sitting out when a later day starts keeps their seat, and starts that day on a break. They keep earning and can win, and the day counts in the league. Ending the break or moving doesn't deal them in, and being dealt in doesn't end the break. The corner's screen and "How to play" say that a stand-in plays those days.
- They still fill one of the six places, and can talk, host and take over.
- The list of buskers shows "Sitting out" beside their name. Their own card on the first screen says "Sitting out after this festival" while they're in one, "Sitting out after this day" while they have a seat in a single day in play, and otherwise "You're sitting out". None of those shows on their turn.

## Festivals
- When no day or festival is under way, the host can start a festival. Its entrants are everyone on the corner who isn't sitting out then, house buskers included, and at least two. It has one day for each of them, and the first begins at once.
- Every day's order is drawn at the start, and shown. Each entrant has the same chance of any place on the first day. With four or more, nobody comes straight after the same busker on more than two days, counting the first seat as after the last.
- Whoever is host starts each later day, even if they aren't an entrant or everyone else has left or is sitting out. No other day or festival can start meanwhile. A request for a day that has already started is refused, even if that day is over.
- Its days follow the usual rules and count in the league. They have the length and pace that it began with, so changes to those apply afterwards.
- Whoever joins or is added later watches until it has ended. No entrant can be removed until then, even between days.
- An entrant can leave, after a warning that a stand-in will play their remaining days. They're shown as having left until it has ended, start each day on a break, keep earning and can win. Rejoining gives the seat back, and takes the current code and a free place. Entrants who are on the corner and not sitting out start each day off a break.
- The corner's screen and the festival's days show which day it is, as in "Day 2 of 4", and the standings: each entrant's coins for each day, including today's so far, and their total. The first screen and the past days go by the corner's own count of days.
- Places go by total coins, then by days won, and otherwise are shared. A day is only won once it's over. After the last day, those in first place win, unless nobody took a coin.
- Between its days, the host can call it off, after a confirmation. It then has no winner, and its finished days still count.
- A corner lists its past festivals, newest first, each with its standings and its winners or "Called off". The league counts festivals won, but still goes by days won and then by coins.
