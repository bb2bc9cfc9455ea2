# Notes

## Open questions
None.

## Rules that must always hold
### The matching
Rules 1 to 4 hold when a matching is published, and after every change to it.

1. Nobody is left preferring a class that has room and meets.
2. Nobody is left preferring a class that admitted a newer member.
3. No class is given more members than its spare places.
4. Nobody is put in a class that they didn't rank, and nobody on the list is overlooked.
5. A preview can't be published if any ranking has changed since it was shown, even if it was changed back. The same goes for the classes, the list of members and their join dates, and for a change that's lost when the data is restored from a copy. So what's published is what the preview showed.
6. While a matching is published, nobody loses their class or moves to a lower choice, unless they ask to or are taken off the list. Nobody signs themselves up or reorders a ranking. Everyone on the list has a join date, and a correction changes only that one date.

### Who may see and do what
7. Members never see each other's rankings, and can't work them out from anything that they're shown before the matching is published. Afterwards, of other members, they learn only what their own class, and which classes have room, reveal. That goes for everyone on a closure's list, even one who has since been made a manager.
8. Only a member can change their own ranking. It's deleted if they're taken off the list.
9. Only a regional manager who isn't on the list records or changes when a member joined.
10. Only the regional manager adds branches, their managers and closures, and previews, publishes or withdraws a matching. One who is on a closure's list can't change that list, its join dates, the closure or its matching, except as any member can.
11. Only a branch's own managers, and the regional manager, list or change its classes. While a matching is published, one who is on its list can't.
12. A class that members may have ranked never changes its branch, name, day or time.

| Who | Sees | Does |
|-|-|-|
| A visitor | Nothing | Signs in, or creates an account |
| A member | Current and coming closures. Once on a closure's list: its classes, and their own ranking, join date and result, and which classes have room | Puts themselves on the list until the day to rank by, takes themselves off, and ranks classes. Once it's published: takes a class that has room, stops waiting for one, or gives up their place |
| A branch manager | Every closure, its classes and which were most wanted. Once it's published: every roster, with its free places and how many are waiting, and who is unplaced. For a closure whose list they're on, only its classes and what a member sees | Lists, edits and removes their own branches' classes |
| The regional manager | All that a branch manager does, with members' addresses and join dates, the preview, and how many disabled members hold places | All of rules 9 to 11. Invites people, disables them, and appoints other regional managers |

### Wasted places
13. Nobody is given a place in a class that doesn't meet, when a matching is published or afterwards. A class has a session on each of its weekdays from the closing day to the day before reopening, and meets until the last of those begins.
14. At the moment that it's published, no matching gives a place to a disabled member.

### Sign-ups
15. After the day to rank by, only the regional manager puts anyone on the list.

### What's mailed
16. No mail shows anyone another member's ranking.
17. A link to choose a password goes only to that account's own address.

## Other rules that a user would notice
### Decided by the owner
- Only one gym is closed at a time, so closures can't overlap.
- A member gets at most one class for a closure.
- Of two members who joined on the same day, whoever was put on the list first goes first.
- No screen shows a manager a member's ranking. They get totals for each class, and whether an unplaced member had ranked anything. The regional manager also sees how many classes each member ranked and which choice they got.
- Those figures stay live, and aren't hidden on a short list. So a manager who watches them can follow a ranking as it changes, the regional manager can tell whose it is, and with one or two rankings "Most wanted" gives much of them away.
- A manager who is on a closure's list can list classes until its matching is published, but sees none of its totals, rosters or preview until they leave it, even as a regional manager. They can't get back on it while they're a manager. Nothing stops a manager from using a second account, so it's safest not to promote anyone while they're on a list.
- To reopen rankings after publishing, the regional manager withdraws the matching and publishes a new one. A latecomer who has been a member for longer can then take a newer member's place.
- A move happens at once and can't be undone, so someone who is content has to stop waiting beforehand.
- A latecomer can't wait for a full class, however long they've been a member, until the matching is withdrawn.
- A correction of a join date that would make the published matching unfair is refused, and needs a withdrawal. Until then the wrong date stands.
- A branch manager who is on the list can get ahead of longer-standing members by removing a class and listing it again before the matching is published, since it then drops out of everyone else's ranking.
- Mail is dropped if the relay refuses it, or if it can't be sent for three days. No screen says so.
- Mail that's still waiting when a finished closure is deleted is dropped.

### While a matching is published
These changes need no preview, and are allowed until the gym reopens.
- A member waits for each class that they ranked above their own, or for all their choices if they're unplaced. Whenever a class has room and meets, the longest-standing member who's waiting for it moves in at once, and the place that they leave passes on in the same way.
- A member can take a class that has room and meets. It goes into their ranking just above the class that they held, even if they had ranked it lower, or last if they held none. A full class can't be taken, or added to a ranking.
- A member can stop waiting for a class, which drops it from their ranking. That's refused if they aren't waiting for it, as when they've just been moved into it.
- A member can give up their place. That class and every lower choice drop out of their ranking, and they go on waiting for the higher ones. They can also leave the list.
- Stopping, giving up and leaving ask for confirmation. So does taking a class, if the member holds one: it names both, and says that they may not get the old one back. Taking a class or giving one up is refused if the member's own class isn't the one that their page showed.
- A member's page shows their own join date, what they're waiting for and which other classes they can take, with no names, no numbers of people or places, and no position in line.
- Managers can list a class, change its instructor or note, raise its places, or lower them as far as the number taken. They can remove only an empty class.
- Raising a class's places asks first. The question gives both numbers, and says that anyone who's waiting moves in at once and can't be moved back. If the page hadn't heard that the matching was published, the save is refused, and saving again asks. No other edit of a class asks.
- The regional manager can take someone off the list, or add a latecomer, who starts with no place and no ranking.
- The regional manager can correct a join date, with the same checks as before publishing, but can't clear it. It then decides that member's turn. Saving it moves nobody, mails nobody and changes no ranking.
- A correction is refused if it would leave anyone waiting for a class that's held by someone behind them in line, whether the date is moved earlier or later. That includes a tie that the one who's waiting would win, and a class that no longer meets. The refusal names no member or class, though by trying dates a regional manager could work out who is waiting for what.
- Taking the class that a member already holds is refused.
- Withdrawing isn't held up by any of these changes, and keeps the rankings as they then stand. It's refused from a page that showed another matching, including one that a restore has lost.
- A class that no longer meets admits nobody, and those in it stay until they move up or choose otherwise. Those who are waiting for it go on waiting, and if new dates or a new time zone make it meet again, its room is filled at once.
- A disabled member keeps their place and their turn, and moves up like anyone else.
- Once any class has stopped meeting, the rosters and the matching say that the unplaced members' choices are full or no longer meeting. They don't say which for each member, since that would show who had ranked that class.
- The managers' screens go by rankings as they now stand. So an unplaced latecomer, or someone who has dropped every choice, counts as having ranked nothing.

### Lists, classes and closures
- Anyone can create an account and sign up for a closure that's taking sign-ups. They can rank at once, but nothing can be published until everyone on the list has a join date or has been taken off it.
- Sign-ups close when the day to rank by has passed, and reopen if it's moved later. A latecomer's page says that the regional manager can still add them. Those on the list can rank until publication and leave until the gym reopens, and are warned before leaving that they can't sign up again.
- A matching also needs at least one member and one class. Members who ranked nothing don't hold it up, and are listed as unplaced.
- A manager can't be put on a list. A member who is made a manager later stays on theirs, and another regional manager has to run that closure, and to delete it once it's over.
- A join date can't be in the future, or before 1900. It's recorded for one closure's list, and is lost if the member leaves that.
- The closing gym can't host a class, and a branch can't list the same class at the same time twice. Two branches can't share a name, and a branch is never deleted.
- A class that wouldn't meet can't be listed. If one stops meeting, it's marked for managers and members and the preview names it, and nothing can be published until it's removed or the dates change, even if nobody ranked it. That's checked when Publish is pressed, and doesn't put a preview out of date.
- Nothing can be published while anyone on the list is disabled, even if they ranked nothing. The preview says so, and the list of members marks them. That too is checked when Publish is pressed, and doesn't put a preview out of date.
- A step that leaves a ranking as it was doesn't put a preview out of date. Nor does a restart, or restoring a copy that was made since the closure's last change.
- A class that's removed drops out of every ranking, and those members' pages say so while they're ranking.
- "Most wanted" goes by first choices, and then by how many ranked a class at all. It counts everyone on the list, with or without a join date.
- From the day that the gym reopens, members no longer see the closure, and only its dates and message can be changed.
- The region has one time zone, UTC unless it's set, which decides when a class begins and every "today". A class's time is shown as it was typed.
- A session that has begun is never anyone's next date, and isn't counted among those to go. When the clocks go back, it begins the first time that they show its time. If they skip its time, it begins that much later.
- Each of a closure's three dates is refused, with a message at its field, if it's more than 180 days before today or more than 1,000 days after. One that's left as it was isn't checked.
- A closure's dates can be changed at any stage, even so that it's already over. It can't be canceled while its matching is published, until the gym has reopened.

### Mail
- Everyone on the list is emailed when a matching is published or withdrawn, and so is anyone whom the regional manager adds, with or without an account. The mail for no place says why, and what they can do.
- Whoever gets a new class after publishing is sent one mail for that change, with its dates, saying that any earlier place is gone. If new dates moved them, that mail has those too. Giving up, leaving and ceasing to wait send that member nothing.
- While a matching is published, a newly listed class is mailed to the unplaced. A latecomer is mailed that they can take a class that has room, as well as any invitation to create an account.
- When the closing day, the reopening day or the day to rank by changes, everyone on the list is emailed all three, unless the closure is over both before and after. Someone with a published place is also told their class, or that it no longer meets. Changing only the message mails nobody.
- Canceling a closure mails everyone on its list, and deleting one that's over mails nobody. Removing a class mails those who had it in their ranking, and no manager is shown who was mailed. A member whom the regional manager takes off the list is mailed, and one who leaves isn't.
- Each of those mails names the gym, and any that gives a member their class gives its next and last dates. A refused change sends nothing, and an account that's disabled when a mail is due doesn't get it.
- A mail that's delayed says what's true when it's sent. One about being taken off the list is dropped if they're back on it, and any other but a cancellation is dropped if they're no longer on it. One about a new class is dropped if they no longer have a place, and one about a newly listed class if they now have one or it can't be taken. A cancellation takes the place of any mail that's still waiting for those on the list.
- An invitation lasts a week, and can be sent again from People. Putting someone who hasn't accepted on a list or a branch sends a new one too, under the name that was typed, and ends their old link. It can't be withdrawn while that person is on a list, even a finished closure's.
- Someone who hasn't accepted, and is on the list of a closure that isn't over, gets a new invitation from "Forgot your password?", at most once in ten minutes. It lasts a week and ends their old link, and each mail about a closure tells them how to get one. The reply is the same for any address. Anyone else's expired invitation, and any manager's, stays expired.
- The list of members marks those who haven't accepted. They don't hold up publishing.
