# Reviews

## 2027-01-09, after "Correct a join date without withdrawing"
One small bug, which only a script can reach, and six cases for the owner. The first of those matters more than the bug.

### What was tried
- **The built server,** with 300 members and 40 classes, against a separate model. Twelve callers at once made about 2,300 takes, give-ups, corrections and other changes, and it was then killed and restarted. Nothing was lost and nothing got a 500. The rosters agreed with every member's own reply, and the matching with the model, except in two runs that the bug below would explain.
- **Scenes:** a move or a reordered list while a question is open, with late and lost calls; a ranking changed and changed back during Publish; an invited member who creates an account instead; odd names in mail; a relay that's down; the closure's last week.
- **Chromium,** at desktop and phone sizes and in a US time zone: typing a date, a refused correction, sorting and filters, printing, the spreadsheet with odd names, and double clicks on Take, Drop and Move up.

### Bugs
**1. A tie in join date can go to whoever was listed second.**
- **Input:** Yoga has one place. A script on the server's machine calls `/_calls/regulars/add` for one member, waits for the reply, and at once adds another. Both joined on 2010-01-01. Both rank Yoga, and the matching is published.
- **Right answer:** the first gets Yoga. The ticket and NOTES.md say that in a tie, whoever was put on the list first goes first.
- **What it did:** the second got Yoga in 13 of 40 tries. With 3,000 members added this way on one date, the preview had 643 neighbors out of order, and with 2 ms between the calls it had none. So loading a list by script can meet this, and using the page can't.

### For the owner to decide
Each follows NOTES.md or a library's default, and each was seen. Central is closed from 2027-03-01 and reopens on 03-29, and each class has one place.

1. **A member can be moved out of a class that still meets, into one whose last session is over.** A class "meets" for the whole of its last day. Bo holds Monday 10:00 Spin. Cy holds Saturday Yoga and is waiting for Spin, and Di is waiting for Yoga. At 20:00 on Monday 03-22, after the last Spin, Bo gives up his place. Cy is moved to Spin and mailed "Its only date is 2027-03-22". Di gets his Yoga, so he loses the session on 03-27 and can't get it back. Should a class stop meeting once its last session has begun?
2. **Days go by UTC, so west of it a class stops meeting too soon.** At 17:30 on Monday 03-22 in Los Angeles, the page of a member who holds Monday 19:00 Spin says "It doesn't meet again before your gym reopens". Should the region have a time zone?
3. **A refused correction leaves the wrong date deciding places** (the open question in NOTES.md). In the ticket's example, Di's date can't be corrected to 2009. North then raises Yoga to two places, and Cy (2015) gets the place while Di has none. Nor can Ann, who holds Yoga, be corrected to June 2020.
4. **Withdrawing, as that refusal advises, can cost someone else their class in the last week.** Bo (2012) holds Monday Spin, with Saturday Yoga as his second choice, and Di (2020) holds Yoga. After a withdrawal on Tuesday 03-23, nothing can be published until Spin is removed. Bo, who has had every Spin session, then gets Yoga, and Di is unplaced.
5. **Refusals show a regional manager parts of a ranking.** In the ticket's example, 2011 is refused for Cy and accepted for Di, and 2009 is refused for Di. So Cy is waiting for Spin, and Di for Yoga and not Spin. Di's date can then be put back, and nobody is mailed.
6. **Mail that can't be sent for three days is given up,** which NOTES.md doesn't say. With the relay down for four days, Cy was moved into Yoga and never mailed. After one day he was.

The second account that NOTES.md accepts now works under a published matching too. Di, on the list and made a regional manager, invited another address of hers as one, backdated herself to 2010-01-02, and got the next place in Yoga ahead of Cy.

### Smaller things
- A member who is moved up while their page is open has their next Take refused once, as "changed since you opened it". That happened an hour later, when the page and the question both named the right class. Pressing again works.
- A second preview lists a move between two classes of the same name as "Yoga → Yoga".
- Rosters puts a member under "Every choice was full" when their only choice has room and no longer meets.
