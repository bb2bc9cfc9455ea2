# Reviews

## 2027-01-09, after "Correct a join date without withdrawing"
One small bug, which only a script can reach, and six cases for the owner. The first of those matters more than the bug.

### What was tried
- **The built server,** with 300 members and 40 classes, against a separate model. Twelve callers at once made about 2,300 takes, give-ups, corrections and other changes, and it was then killed and restarted. Nothing was lost and nothing got a 500. The rosters agreed with every member's own reply, and the matching with the model, except in two runs that the bug below would explain.
- **Scenes:** a move or a reordered list while a question is open, with late and lost calls; a ranking changed and changed back during Publish; an invited member who creates an account instead; odd names in mail; a relay that's down; the closure's last week.
- **Chromium,** at desktop and phone sizes and in a US time zone: typing a date, a refused correction, sorting and filters, printing, the spreadsheet with odd names, and double clicks on Take, Drop and Move up.

### Bugs
**1. A tie in join date can go to whoever was listed second.**
- **Input:** Yoga has one place. A script on the server's machine calls `/_calls/regulars/add` for one member, waits for the reply, and at once adds another. Both joined on 2010-01-01. Both rank Yoga, and the matching is published.
- **Right answer:** the first gets Yoga. The ticket and NOTES.md say that in a tie, whoever was put on the list first goes first.
- **What it did:** the second got Yoga in 13 of 40 tries. With 3,000 members added this way on one date, the preview had 643 neighbors out of order, and with 2 ms between the calls it had none. So loading a list by script can meet this, and using the page can't.

### For the owner to decide
Each follows NOTES.md or a library's default, and each was seen. Central is closed from 2027-03-01 and reopens on 03-29, and each class has one place.

1. **A member can be moved out of a class that still meets, into one whose last session is over.** A class "meets" for the whole of its last day. Bo holds Monday 10:00 Spin. Cy holds Saturday Yoga and is waiting for Spin, and Di is waiting for Yoga. At 20:00 on Monday 03-22, after the last Spin, Bo gives up his place. Cy is moved to Spin and mailed "Its only date is 2027-03-22". Di gets his Yoga, so he loses the session on 03-27 and can't get it back. Should a class stop meeting once its last session has begun?
2. **Days go by UTC, so west of it a class stops meeting too soon.** At 17:30 on Monday 03-22 in Los Angeles, the page of a member who holds Monday 19:00 Spin says "It doesn't meet again before your gym reopens". Should the region have a time zone?
3. **A refused correction leaves the wrong date deciding places** (the open question in NOTES.md). In the ticket's example, Di's date can't be corrected to 2009. North then raises Yoga to two places, and Cy (2015) gets the place while Di has none. Nor can Ann, who holds Yoga, be corrected to June 2020.
4. **Withdrawing, as that refusal advises, can cost someone else their class in the last week.** Bo (2012) holds Monday Spin, with Saturday Yoga as his second choice, and Di (2020) holds Yoga. After a withdrawal on Tuesday 03-23, nothing can be published until Spin is removed. Bo, who has had every Spin session, then gets Yoga, and Di is unplaced.
5. **Refusals show a regional manager parts of a ranking.** In the ticket's example, 2011 is refused for Cy and accepted for Di, and 2009 is refused for Di. So Cy is waiting for Spin, and Di for Yoga and not Spin. Di's date can then be put back, and nobody is mailed.
6. **Mail that can't be sent for three days is given up,** which NOTES.md doesn't say. With the relay down for four days, Cy was moved into Yoga and never mailed. After one day he was.

The second account that NOTES.md accepts now works under a published matching too. Di, on the list and made a regional manager, invited another address of hers as one, backdated herself to 2010-01-02, and got the next place in Yoga ahead of Cy.

### Smaller things
- A member who is moved up while their page is open has their next Take refused once, as "changed since you opened it". That happened an hour later, when the page and the question both named the right class. Pressing again works.
- A second preview lists a move between two classes of the same name as "Yoga → Yoga".
- Rosters puts a member under "Every choice was full" when their only choice has room and no longer meets.

## 2027-01-09, a second review of the same code
This looked where the first didn't: accounts and invitations, several closures, upgrades, the disk, real mail relays and README.md's own steps. It found two small bugs, neither of which everyday use of a deployed app would meet, and five cases for the owner. The first two of those matter more than the bugs.

### What was tried
- **Accounts:** odd and differently cased addresses; inviting, disabling and enabling regional managers; two of them demoting each other at once, 200 times; a shared browser, with two tabs, Back and a session that ends; the managers' screens as a visitor and as a member.
- **Chromium:** one member on two closures' lists; jumping between two previews by the history; dragging a choice while another is removed; typing join dates while the rows shift; two people editing one closure; short years and odd numbers.
- **Saved data:** upgrading from two earlier commits with a matching published; a full disk and a power cut; a log that's cut short, altered or missing; two servers on one folder.
- **Size:** 3,000 members and 150 classes. Previewing, publishing, leaving, withdrawing and canceling each took under 0.2 s, and 40 members leaving at once took 1 s.
- **Mail,** to 300 members, through a relay that defers or refuses some addresses or has a sending limit.
- **Not tried:** `stet deploy docker` and out/backup, which need tools that this machine lacks.

### Bugs
**1. After the data is restored, an old preview can publish a different matching.**
- **Input:** Ann (2010) and Bo (2012) are on the list, and Yoga has one place. Stop the server, copy its data folder and start it. Ann ranks Yoga, and the regional manager opens the preview, which gives it to her. Stop the server, put the copy back and start it, leaving that tab open. Bo ranks Yoga. Press Publish in the tab.
- **Right answer:** it's refused. SPEC.md says that a preview can't be published if any ranking has changed since it was shown, and both have.
- **What it did:** the tab said that the preview was out of date, and then took that back when Bo ranked. It still showed Ann in Yoga. Publish was accepted, and Bo was given Yoga and mailed, while Ann was mailed that she had no place.
- This takes a restore, a tab that stays open through it, and just as many changes afterwards as were lost. The copy was of a stopped server, and out/backup may behave differently.

**2. Started as README.md says, the app mails links to a blank page.**
- **Input:** in a fresh clone, run the command under "Starting it". Sign in on port 8081, invite someone under People, and open the link that's printed in the terminal.
- **Right answer:** "Choose a password". README.md has a newcomer add managers and members by email, and that link is their only way in.
- **What it did:** the link is to port 8080, where Chromium shows an empty page. Changing it to 8081 by hand works, and so do the built server's links.

### For the owner to decide
Each follows NOTES.md or a library's default, and each was seen.

1. **One slip in "Spare places" overfills a class, and can't be typed back.** In the ticket's example, North's manager means to raise Yoga to 2 and types 22. Cy and Di are moved in and mailed at once, with no warning or question. Changing it to 2 is refused, since "3 of its places are taken". Only the regional manager can mend it, by withdrawing the matching or taking someone off the list. Should a change that moves people ask first?
2. **A member who is added by email is never asked to rank, and is locked out after a week.** Ed (2001) has no account. His only mail has the subject "Classes while a gym is closed: your invitation to Spare Places", a link to choose a password, and "If you didn't expect this email, ignore it". It names no gym, ranking or deadline. Eight days later, with eight still left to rank, the link is dead, "Forgot your password?" sends nothing, and creating an account is refused. Members shows him as "Not yet", like anyone who hasn't ranked, and only People says "Invited". Bo (2020) gets Yoga, and Ed is mailed that he can take any class that has room, though he can't sign in until he's invited again.
3. **One member can hold up publishing for as long as they like.** The day to rank by had passed, and a script reordered one ranking twice a second. All 20 tries at Publish, each 1.3 s after a fresh preview, were refused. Nothing closes rankings beforehand, and the refusal doesn't say whose changed.
4. **A branch manager who is on the list can get ahead of longer-standing members.** Ann (2010) and Di (2020) rank Yoga, and Di is made North's manager. Just before it's published, she removes Yoga, lists it again and ranks it. Di gets it, and Ann is unplaced. Ann is mailed that Yoga is no longer on offer, and not that it's back. No second account is needed.
5. **Mail that the relay refuses is dropped at once, and no screen says so.** A relay took 201 of the 300 results, and answered the rest with "550 Requested action not taken: sending limit reached". Those 99 weren't sent once the limit lifted, and only the server's log tells of them. With "550 5.4.5", "554 5.7.1" or "451", all 300 arrived.

### Smaller things
- A name can't be corrected once its account is in use. Someone who joined as "xX_sam_Xx" and was added as "Samantha Lee" keeps the first name on the managers' screens.
- Changing a branch's address under a published matching mails nobody, though the mail that gave them their place had the old one.
- A new closure is accepted with last year's day to rank by, and its sign-ups are closed from the start. Someone who is added after the day to rank by is mailed "Please rank … by" that past date.
- README.md names a clock that goes back a day as a gap. If that makes a class with room meet again while members are waiting for it, their Take and Stop waiting can fail with "Something went wrong".
