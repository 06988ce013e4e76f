# Notes

## Rules that always hold
README.md and the tests cite these by number.

1. The days charged to the office, the editor, the reviewers and the author add up to the manuscript's age. A day on which several reviewers have it is charged once.
2. Nothing that has been written on a slip is ever changed or removed. A correction is a new entry, and the earlier one stays readable.
3. Every entry says who wrote it and on what day, and nobody can choose either. A late entry or a correction also says why.
4. Nothing is recorded for a day that hasn't come.
5. What the register said on a past day never changes, unless the server's clock is set back. No entry is dated before the one above it.
6. A slip always tells a story that could have happened. Nobody returns a paper that they didn't have, even if a handover is recorded a second time.
7. An edit made from an outdated slip is refused, and no part of it is saved.
8. Authors never learn who reviewed them, whatever other role they have, or part they were given by mistake before they were listed. They don't learn it from the slip, its history, who wrote a line, the author's copy, a search, a report, a draft or a set, a reviewer's figures or a refusal. Their lists of people stay the same when a member is invited, joins, or is named to review their paper.
9. Nobody reviews or edits their own paper. No line that stands assigns or sends it to anyone who is, or was, listed as its author.
10. Reviewers see only their own assignments, and no draft or set tells them about another review. A reviewer who is also a managing editor, or that paper's editor, sees what that role sees.
11. People record and correct only their own handovers. The office may do so for anyone, and an editor may record for their reviewers.
12. A short list keeps nobody from being named. The staff can find anyone by their whole address.
13. No account submits more than five papers in one of the journal's days, even if it sends them all at once.
14. A set of changes is saved whole or not at all, and is exactly what its draft showed. Nobody ever sees a slip part of the way through one, today or on an earlier day.
15. A review that has ended, or whose sending was struck out, is never counted in a reviewer's figures.
16. The figures are only advice. Nobody is refused for being busy, and a change in them outdates no slip.
17. An editor gets only the figures, and never the title or number of a paper that they can't open.

Sample papers are the one exception, to rules 2, 3 and 5: they come with a made-up past, are marked as samples, and can be cleared away. README.md gives the limits of rules 5, 6, 8 and 13.

## Other rules

### Who may see and do what
An account is a managing editor's, an editor's or a member's. What it may do with a manuscript depends on the first of these that fits today, even when it looks at an earlier day.

| On this manuscript | Sees | Records |
|-|-|-|
| One of its authors | The slip and its history, with "Reviewer 1" in place of each name. The decision only once its letter has gone. Their own notes | A new version, or a withdrawal |
| Once listed as an author, and since removed | Nothing | Nothing |
| A managing editor ("the office") | Everything | Any handover, any correction, and changes to the title and authors |
| Its editor, until another is assigned | Everything | Sending it to reviewers, what came back, the decision, or handing it back |
| One of its reviewers | The title, and their own assignments and notes, but not who wrote the paper | Their report, or that they decline |
| Anyone else | Nothing, not even that it exists, though its reviews count in the figures that an editor sees | Nothing |

- Anyone may join, and submit a paper of their own. Only a managing editor enters someone else's, invites people, gives roles, reads "Where the months went" and loads the samples.
- A journal whose only managing editor submits a paper needs a second one to route it.
- A paper counts toward its author's five on the day that it was written down, even if it has since been withdrawn or corrected. Papers that the office enters aren't limited, and don't count.

### Days and desks
- A day is charged to whoever has the manuscript when that day ends. Its age stops when it's accepted, rejected or withdrawn.
- Days are the journal's, wherever the reader is. A day before the year 2000 is refused as a slip of the keyboard.
- A review is out from its sending until a report, a declining, a recall, a decision or a withdrawal ends it. A report that came before a decision or a withdrawal can still be entered late.
- Under review, "since" is the day on which the oldest review that's still out was sent.
- A manuscript is overdue after 7 days with the office, 14 with the editor or 28 with any one reviewer. An author has 14 days for fixes, 30 for a minor revision and 60 for a major one.

### Late entries and corrections
- Each has a reason from a fixed list, which the author sees. It may have a typed note, which they don't, since it could name a reviewer.
- A correction can change a line's day, its editor or its decision. For any other mistake, strike the line out and record it afresh.
- The submission stays first and can't be struck out, and only the office can correct its day.
- Once the office has corrected a line, only the office can correct it again.
- Each line that an editor writes has to fall in their own time as editor, though they can strike out any line of their own. The office can write for any time.
- Someone who has left can stay on a line, but can't be put on one. The office has to enable their account, and give an editor their role back, while it enters the line. A single form's correction that names them again is refused too, though a draft's isn't.
- An editor can't be assigned once more where that would put another editor's handing back, or decision, in their time. If the office wrote that line, it may have been for either editor, so only an assignment for the same day as the first is refused.

### Single forms
- A single form puts a handover as late in its day as it fits, but never above a line of that day that says the same. Nor does it try an assignment any higher if the next line assigns the same editor. A corrected line keeps its place if it still fits there.
- It refuses a change if a later line would then make no sense, and points the office to the draft. A reviewer is told only that their change doesn't fit, and not which line is in the way.

### Drafts and sets
The office and the paper's editor can make several changes in a draft, also on a closed slip, and save them as one set.
- A draft can add handovers, correct or strike out lines, and move a line within its day, which is a correction. Taking a line's change back undoes all that was done to that line.
- An added line, or one given another day, starts last in its day. One that's given its own day back returns to its place.
- A draft needn't make sense along the way. Only the finished slip is judged, and one bad change refuses the whole set. The draft shows the desk, "since" and the days that it would give, or else marks the first line that would be refused, such as one dated before the submission, and says why.
- Nobody else sees a draft. It gives nobody a number or a sight of the paper, and cancelling or leaving it leaves no trace. The page asks before a link or a reload leaves one that has changes.
- A set has 1 to 50 changes, one reason, which is required, and one note. A line counts once, and not at all if it ends as it began.
- Of two lines that change places, only the one that was moved counts. Passing a line that the draft adds, strikes out or brings from another day isn't a move.
- Each change is its own entry, with the set's day, writer, reason and note. The strikings out come first, and the rest follow the finished slip.
- The history groups a set as "Saved together", even a set of one, and says that a line was moved, but not past what. Authors see the grouping, and reviewers don't.

### Outdated slips
- An edit or a set is refused once as outdated. Its form or draft stays open over the new slip, and saving again goes ahead. A draft says which changes it has dropped because their lines were replaced.
- A reviewer's slip is only outdated by a change that they can see: to their own assignment, to how or when it ended, or to the title.

### Reviewers
- A reviewer keeps the same number in every round. A set's new reviewers are numbered after the old, in the order of the finished slip.
- No change may leave a paper sent to whoever was then its editor. A single form also refuses to send it to today's editor, for any day. A set can send it to someone who is its editor at another time, even today.
- A reviewer may be made the paper's editor afterward, even while their review is out. Her own report or declining is still signed as a reviewer's, for any day on which she had the paper. So is her correction or striking out of it, whenever she wrote it. All else that she writes has her name, even a recall of her own review.
- A set has one writer, so she can't add, correct, move or strike out her own report or declining in a draft. It points her to the single form.
- Authors aren't told which managing editor wrote a line about a review, or saved any of a set that has one, in case it was the reviewer.
- Someone whose sending was struck out still sees the title, and the office can still find the paper by their name.

### Authors
- Someone can be listed as an author once no line that stands assigns or sends the paper to them. Until then the refusal names the first such line, and says to correct it or strike it out. They're then only its author, on earlier days too.
- While a slip has typed co-authors, the forms that assign its editor, correct that line or send it for review show their names, with a warning.
- While "Author's copy" is switched on, no other slip or history is shown or printed, even by the browser's own Print. Until the copy has come, the page says that it's loading, or couldn't be loaded.

### Accounts
- Authors and reviewers need accounts. Someone who has been invited can be named on a slip before they accept.
- An address keeps its account for good. Withdrawing an invitation ends its link, and that address can't join until the office invites it again. It then has the same slips as before.
- Slips show people's names as they are today. A name only changes if the office invites the person again before they've accepted.

### Lists of people
Members can't list or look up anyone, and are refused the figures. Editors and managing editors ("the staff") see everyone's name and address, unless they are, or ever were, listed as an author of a real manuscript. They then get a short list, on People and in every form that names people.
- It has the staff, and the present authors and the reviewers of the manuscripts on which that reader sees everything.
- The whole address that finds anyone else can be in capitals or not. Part of a name or of an address finds nobody outside the list.
- It doesn't show whether a member has accepted their invitation, or had it withdrawn, since either would change when they're invited again or join (rule 8). People shows that once the whole address is typed. A form goes on offering a listed member whose invitation was withdrawn, and refuses them when it's saved.

### A reviewer's figures
Wherever the staff choose whom to send a paper to, and in no other field, each person who is offered has "No reviews out", "1 review out" or "3 reviews out, 1 overdue" beside them.
- Every editor's papers count, and so does the paper that's being sent. A real paper's form counts only real papers, and a sample's only samples.
- A paper on which the reader is, or ever was, listed as an author isn't counted (rule 8). On one where the reader is only a reviewer, only their own review is (rule 10). The form always says that such reviews are left out, and never whether there are any.
- The figures are today's, from the slips as they now stand, even in a form for an earlier day. An unsaved draft adds nothing.
- Someone with a short list gets figures only for the people on it, and for anyone whom they find by their whole address.
- Typing doesn't match the figures, and someone who has been chosen is shown without them.

### Where the months went
- The report leaves out its reader's own papers, and counts the samples while they're loaded.
- It counts a manuscript once for each editor whose desk it was on in the period, even for part of a day, by the lines that stand. One that stays with its reviewers throughout an editor's time isn't counted for them.

### Samples
- The samples are only offered while the register is empty. Their made-up people can't be named on a real slip.
- Loading them afresh outdates every slip of the earlier ones.
