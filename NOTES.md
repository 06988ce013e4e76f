# Notes

## Open questions
- **What if a managing editor or an editor is one of a paper's authors?** The brief doesn't say. Here they are only an author on that paper, so a journal whose only managing editor submits one needs a second to route it. Three ways to learn of a reviewer remain.
  - Editors and managing editors see everyone who has an account. If a reviewer is invited for their paper, they see a new name appear just as it's sent out. Closing that means hiding the list of people, and choosing reviewers by their whole address.
  - A co-author who is only typed by name, as on "Submit a paper", isn't known to be one. A managing editor among them sees the reviewers until the office lists her account, and can't be made to forget them.
  - A managing editor could invite a second account of her own.
- **Should several entries be saved together?** Here each has to leave a slip that makes sense by itself. So a forgotten round, such as "sent back for fixes" and its new version, can't be entered once later lines stand, and a decision can't be corrected once its letter has gone. The office has to strike out every later line and enter them again.
- **In what order do one day's handovers go?** Here each goes as late in its day as it fits, and nobody can choose. So an editor's hand-back that's entered after the same day's new assignment is taken for the new editor's. A sending to reviewers that's entered after the same day's withdrawal goes in above it.
- **May a late entry name someone who has left?** Here it may not. The office has to enable their account, and give an editor their role back, while it enters the line.
- **Should there be a limit on what one member submits?** Here there's none, anyone may join, and a slip is never removed. A script can add 30,000 papers in half a minute, after which the office's list is 40 MB for good. Setting `anyone_may_join` to false in share/joining.stet leaves only the people who are invited.
- **May an author read why an entry was changed?** Typed words could name a reviewer. So each late entry and correction has a reason from a fixed list, which the author sees, and may have a typed note, which they don't.
- **Do reviewers see who wrote a paper?** The brief only hides the reviewers. Here the authors are hidden too.
- **May a new editor enter a report that came back under the old one?** Here they may not, since it wasn't their handover. The office or the reviewer enters it.
- **May a reviewer be made the editor afterward?** Here they may, even while their review is out, and they then see the other reviews as any editor does. So does a managing editor who is asked to review.
- **What if the server's clock is set back past a slip's last entry?** A new entry would be dated before the one above it. Here that slip takes no more until the clock has caught up, so a clock that ran a month fast holds up, for a month, the slips that were written on meanwhile. A reviewer who is refused can tell from this that something was written. The other slips go on taking entries with the clock's date, which changes what they said on days that had already ended. Stopping that would hold up the whole register.

## Rules that always hold
1. The days charged to the office, the editor, the reviewers and the author add up to the manuscript's age. A day on which several reviewers have it is charged once.
2. Nothing that has been written on a slip is ever changed or removed. A correction is a new entry, and the earlier one stays readable.
3. Every entry says who wrote it and on what day, and nobody can choose either. A late entry or a correction also says why.
4. Nothing is recorded for a day that hasn't come.
5. What the register said on a past day never changes. No entry is dated before the one above it.
6. A slip always tells a story that could have happened. Nobody returns a paper that they didn't have.
7. An edit made from an outdated slip is refused, and no part of it is saved.
8. Authors never learn who reviewed them: not from the slip, its history, a search, a report or a refusal, whatever other role they have.
9. Nobody reviews or edits their own paper.
10. Reviewers see only their own assignments.
11. People record and correct only their own handovers. The office may do so for anyone, and an editor may record for their reviewers.

Sample papers are the one exception, to rules 2, 3 and 5: they come with a made-up past, are marked as samples, and can be cleared away.

## Who may see and do what
An account is a managing editor's, an editor's or a member's. What it may do with a manuscript depends on the first of these that fits.

| On this manuscript | Sees | Records |
|-|-|-|
| One of its authors | The slip and its history, with "Reviewer 1" in place of each name. The decision only once its letter has gone. Their own notes | A new version, or a withdrawal |
| Once listed as an author, and since removed | Nothing | Nothing |
| A managing editor ("the office") | Everything | Any handover, any correction, and changes to the title and authors |
| Its editor, until another is assigned | Everything | Sending it to reviewers, what came back, the decision, or handing it back |
| One of its reviewers | The title, and their own assignments and notes | Their report, or that they decline |
| Anyone else | Nothing, not even that it exists | Nothing |

Anyone may join, and submit a paper of their own. Editors see everyone's name and address, to choose reviewers. Only a managing editor enters someone else's, invites people, gives roles, reads "Where the months went" and loads the samples.

## Other rules
- A day is charged to whoever has the manuscript when that day ends. Its age stops when it's accepted, rejected or withdrawn.
- Under review, "since" is the day on which the oldest review that's still out was sent.
- Days are the journal's, in the server's time zone, wherever the reader is.
- A manuscript is overdue after 7 days with the office, 14 with the editor or 28 with any one reviewer. An author has 14 days for fixes, 30 for a minor revision and 60 for a major one.
- A decision or a withdrawal ends any review that's still out. A report that came before that can still be entered late.
- A reviewer keeps the same number in every round.
- A correction can change a line's day, its editor or its decision. For any other mistake, strike the line out and record it afresh. Neither is allowed if a later line would then make no sense.
- Once the office has corrected a line, only the office can correct it again. Only the office can correct the day of submission.
- When an edit is refused as outdated, its form stays open over the new slip, and saving again goes ahead.
- Someone whose sending was struck out still sees the title, and the office can still find the paper by their name.
- A reviewer's slip is only outdated by a change that they can see: to their own assignment, to how or when it ended, or to the title.
- A reviewer whose correction doesn't fit the rest of the slip is told only that it doesn't fit, and not which line is in the way.
- Loading the samples afresh outdates every slip of the earlier ones.
- A day before the year 2000 is refused as a slip of the keyboard.
- Authors aren't told which managing editor wrote a line about a review, in case it was the reviewer.
- An editor can't record a handover, or move one, into a time when someone else was the editor. The office can.
- A manuscript's editor can't be named as its reviewer, and no late entry or correction may leave it sent to whoever was then its editor. Someone who has been either can't be listed as its author.
- Authors and reviewers need accounts. Someone who has been invited can be named on a slip before they accept.
- An address keeps its account for good. Withdrawing an invitation ends its link, and that address can't join until the office invites it again. It then has the same slips as before.
- Slips show people's names as they are today. A name only changes if the office invites the person again before they've accepted.
- Someone who looks at an earlier day sees it by the part that they have today.
- The report leaves out its reader's own papers, and counts the samples while they're loaded.
- The samples are only offered while the register is empty. Their made-up people can't be named on a real slip.
