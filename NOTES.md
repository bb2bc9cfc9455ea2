# Notes

## Open questions
None.

## Rules that must always hold
### The matching
Rules 1 to 4 hold when a matching is published, and after every change to it.

1. Nobody is left preferring a class that has room and meets.
2. Nobody is left preferring a class that admitted a newer member.
3. No class is given more members than its spare places.
4. Nobody is put in a class that they didn't rank, and nobody on the list is overlooked.
5. A preview can't be published if any ranking has changed since it was shown, even if it was changed back. The same goes for the classes, the list of members and their join dates, and for a change that's lost when the data is restored from a copy. So what's published is what the preview showed.
6. While a matching is published, nobody loses their class or moves to a lower choice, unless they ask to or are taken off the list. Nobody signs themselves up or reorders a ranking. Everyone on the list has a join date, and a correction changes only that one date.
7. Nobody is given a place in a class that doesn't meet, when a matching is published or afterwards. A class has a session on each of its weekdays from the closing day to the day before reopening, and meets until the last of those begins.
8. At the moment that it's published, no matching gives a place to a disabled member.

### Who may see and do what
9. Members never see each other's rankings, on a screen or in a mail, and can't work them out from anything that they're shown before the matching is published. Afterwards, of other members, they learn only what their own class, and which classes have room, reveal.
10. Only a member can change their own ranking. It's deleted if they're taken off the list.
11. Only a regional manager adds branches, their managers and closures, records or changes when a member joined, and previews, publishes or withdraws a matching. After the day to rank by, only a regional manager puts anyone on the list.
12. Only a branch's own managers, and a regional manager, list or change its classes. A class never changes its branch, name, day or time, since members may have ranked it.
13. A manager can't be put on a list, but a member who is made one stays on theirs. Until they leave it, they see and change only what any member can of that closure, even as a regional manager, so another has to run it and to delete it. The one exception is its classes, which they can see, and can change until the matching is published.
14. A link to choose a password goes only to that account's own address.

| Who | Sees | Does |
|-|-|-|
| A visitor | Nothing | Signs in, or creates an account |
| A member | Current and coming closures. Once on a closure's list: its classes, and their own ranking, join date and result, and which classes have room | Puts themselves on the list, takes themselves off, and ranks classes. Once it's published: takes a class that has room, stops waiting for one, or gives up their place |
| A branch manager | Every closure, its classes and which were most wanted. Once it's published: every roster, with its free places and how many are waiting, and who is unplaced | Lists, edits and removes their own branches' classes |
| A regional manager | All that a branch manager does, with members' addresses and join dates, the preview, and how many disabled members hold places | All of rules 11 and 12. Invites people, disables them, and appoints other regional managers |

## Other rules that a user would notice
### Branches, closures and classes
- Two branches can't share a name, and a branch is never deleted.
- Only one gym is closed at a time, so closures can't overlap.
- Each of a closure's three dates is refused, with a message at its field, if it's more than 180 days before today or more than 1,000 days after. One that's left as it was isn't checked.
- A closure's dates can be changed at any stage, even so that it's already over. It can't be canceled while its matching is published, until the gym has reopened.
- From the day that the gym reopens, members no longer see the closure, and only its dates and message can be changed.
- A class has 1 to 500 spare places and lasts 5 to 480 minutes. The closing gym can't host one, and a branch can't list the same class at the same time twice.
- A class that's removed drops out of every ranking, and those members' pages say so while they're ranking.
- A class's time is shown as it was typed. A session that has begun is never anyone's next date, and isn't counted among those to go. When the clocks go back, it begins the first time that they show its time. If they skip its time, it begins that much later.
- A class that doesn't meet can't be listed, and one that stops meeting is marked for managers and members. It holds up publishing until it's removed or the dates change, even if nobody ranked it, and the preview names it. Under a published matching, its members stay until they move up or choose otherwise, and the others go on waiting. If new dates or a new time zone make it meet again, its room is filled at once.

### The list of members
- Anyone can create an account and sign up through the day to rank by, and sign-ups reopen if that's moved later. A latecomer's page says that the regional manager can still add them.
- Those on the list can rank until publication and leave until the gym reopens. They're warned before leaving that they can't sign up again.
- A join date can't be in the future, or before 1900. It's recorded for one closure's list, and is lost if the member leaves that.
- Of two members who joined on the same day, whoever was put on the list first goes first.
- A disabled member is marked on the list, and gets no mail. They hold up publishing even if they ranked nothing, and the preview says so. One who is disabled afterwards keeps their place and their turn, and still moves up.

### Publishing
- A matching needs at least one member and one class, and a join date for everyone on the list. Members who ranked nothing or haven't accepted an invitation don't hold it up, and are listed as unplaced.
- A preview doesn't go out of date at a step that leaves a ranking as it was, at a restart, or on restoring a copy that was made since the closure's last change. Nor does it when a member is disabled or a class stops meeting, since those are checked when Publish is pressed.
- To reopen rankings, the regional manager withdraws the matching and publishes a new one, in which a latecomer can take a newer member's place. Withdrawing keeps the rankings as they then stand. Nothing that happens under the matching holds it up, but it's refused from a page that showed another, including one that a restore has lost.

### While a matching is published
These changes need no preview, and are allowed until the gym reopens.
- A member waits for each class that they ranked above their own, or for all their choices if they're unplaced. Whenever a class has room and meets, the longest-standing member who's waiting for it moves in at once and for good, and the place that they leave passes on in the same way.
- A member can take another class that has room and meets. It goes into their ranking just above the class that they held, even if they had ranked it lower, or last if they held none.
- A member can stop waiting for a class, which drops it from their ranking. That's refused if they aren't waiting for it, as when they've just been moved into it.
- A member can give up their place. That class and every lower choice drop out of their ranking, and they go on waiting for the higher ones.
- Stopping, giving up and leaving ask for confirmation. So does taking a class, if the member holds one: it names both, and says that they may not get the old one back. Taking a class or giving one up is refused if the member's own class isn't the one that their page showed.
- Managers can list a class, change its instructor or note, raise its places, or lower them as far as the number taken. They can remove only an empty class.
- Raising a class's places asks first. The question gives both numbers, and says that anyone who's waiting moves in at once and can't be moved back. If the page hadn't heard that the matching was published, the save is refused, and saving again asks.
- The regional manager can take someone off the list, or add a latecomer. A latecomer starts with no place and no ranking, and can't wait for a full class however long they've been a member.
- The regional manager can correct a join date, which moves nobody, mails nobody, and decides that member's turn from then on. It's refused if it would leave anyone waiting for a class that's held by someone behind them in line, even by a tie or in a class that no longer meets. The refusal names no member or class, and the wrong date stands until the matching is withdrawn.

### What the screens show
- A member's page shows what they're waiting for and which other classes they can take, with no names, no numbers of people or places, and no position in line.
- No screen shows a manager a member's ranking. They get totals for each class, and whether an unplaced member had ranked anything. The regional manager also sees how many classes each member ranked and which choice they got.
- Those figures go by rankings as they now stand. So an unplaced latecomer, or someone who has dropped every choice, counts as having ranked nothing.
- "Most wanted" goes by first choices, and then by how many ranked a class at all. It counts everyone on the list, with or without a join date.
- The rosters and the published matching give one reason for all the unplaced who have ranked anything, since one for each would show who had ranked what. It's that their choices are full, or once any class has stopped meeting, that they're full or no longer meeting.

### Mail
- Everyone on the list is emailed when a matching is published or withdrawn, and so is anyone whom the regional manager adds, with or without an account. The mail for no place says why, and what they can do.
- Whoever gets a new class after publishing is sent one mail for that change, saying that any earlier place is gone. If new dates moved them, that mail has those too. Giving up, leaving and ceasing to wait send that member nothing.
- While a matching is published, a newly listed class is mailed to the unplaced, and a latecomer is mailed that they can take a class that has room.
- When the closing day, the reopening day or the day to rank by changes, everyone on the list is emailed all three, unless the closure is over both before and after. Someone with a published place is also told their class, or that it no longer meets. Changing only the message mails nobody.
- Canceling a closure mails everyone on its list. Deleting one that's over mails nobody, and drops any mail that's still waiting. Removing a class mails those who had it in their ranking, and no manager is shown who was mailed. A member whom the regional manager takes off the list is mailed.
- Each of those mails names the gym, and any that gives a member their class gives its next and last dates. A refused change sends nothing.
- A mail that's delayed says what's true when it's sent. One about being taken off the list is dropped if they're back on it, and any other but a cancellation is dropped if they're no longer on it. One about a new class is dropped if they no longer have a place, and one about a newly listed class if they now have one or it can't be taken. A cancellation takes the place of any mail that's still waiting for those on the list.
- Mail is dropped if the relay refuses it, or if it can't be sent for three days. No screen says so.

### Invitations
- An invitation lasts a week, and can be sent again from People. Putting someone who hasn't accepted on a list or a branch sends a new one too, under the name that was typed, and ends their old link. The list of members marks them, and their invitation can't be withdrawn while they're on any list, even a finished closure's.
- Someone who hasn't accepted, and is on the list of a closure that isn't over, gets a new invitation from "Forgot your password?", at most once in ten minutes. It lasts a week and ends their old link, and each mail about a closure tells them how to get one. The reply is the same for any address. Anyone else's expired invitation, and any manager's, stays expired.

### Limits
- A member who keeps changing their ranking holds up publishing for as long as they do, even after the day to rank by. The refusal doesn't say whose changed.
- Withdrawing in the last week can cost a member their class. Any class that has stopped meeting has to be removed before publishing again, and its members can then take newer members' places in the others.
- A member who is moved while their page is open has their next Take refused once, even if the page shows their new class. Pressing it again works.
- Of two members who joined on the same day and were listed in the same millisecond, as a script can do, either may go first.
- The managers' figures are live, even on a short list. So a manager who watches them can follow a ranking as it changes, the regional manager can tell whose it is, and with one or two rankings "Most wanted" gives much of them away. By trying join dates, a regional manager can also work out who is waiting for what.
- It's safest not to promote anyone who is on a list. Nothing stops them from using a second account, by which a regional manager can backdate their own membership, even under a published matching. A branch manager can get ahead without one, by removing a class and listing it again before publication. It then drops out of everyone's ranking, and nobody is mailed that it's back.
- A name can't be corrected once its account is in use, and adding that person under another name keeps the first.
- Changing a branch's address mails nobody, even those who were mailed the old one with their place.
- A closure can be planned with a day to rank by that has passed, and its sign-ups are then closed from the start. Someone who is added after that day is still asked to rank by it.
- After a withdrawal, the preview lists a move between two classes of the same name as "Yoga → Yoga".
- If the server's clock is set back so that a class with room meets again while members are waiting for it, their Take and Stop waiting can fail with "Something went wrong".
