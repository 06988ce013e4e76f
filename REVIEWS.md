# Reviews

## 8 January 2027, at 1bdf2aa

### What was tried
- **The built server.** Seven people made some 13,000 random handovers, corrections, strikings out and sets on 150 slips. After each one that was saved, the days, the desk, the office's figures and the author's and reviewers' slips were checked against a separate model. Every set matched its draft, no refusal saved anything, and nothing panicked.
- **Odd callers and input.** Strangers and members on the staff's calls, six writers on one slip at once, a kill and a restart, the years 0 and 9999, and odd titles and addresses. All were handled rightly.
- **Size.** With 3,000 papers, 1,500 people and 9,000 reviews out, no query took over 0.1 s.
- **The page.** The figures overnight, offline and on a phone. Two people amending one slip. A draft through a restart and an ended session, and taking its changes back.

### Bugs, worst first
Each starts from the three papers of "Show how busy a reviewer is", on 1 June.

**1. A reviewer who is made the editor signs her own report by name, for the author to read.**
- Input: Edwin sends Chen's paper to Florence and Timur. Margo assigns it to Florence, which NOTES.md allows while her review is out. Florence and Timur each press "Return the report" for their own review. Chen opens the slip.
- Right: Florence's name isn't on her report (rule 8). NOTES.md hides a managing editor's name on such a line for just this reason, "in case it was the reviewer".
- Seen: "Report returned: Reviewer 1" is written down by "Florence", and "Report returned: Reviewer 2" by "Reviewer 2". The history says "Florence (editor)". An editor may also record for someone else, so Chen can't be certain, but the name is the right one. Her form gave no warning, and the entry can't be removed.

**2. Taking back a striking out can leave a move that had been undone.**
- Input: Margo sends Chen's paper to Raquel, Solomon and Timur (entries 3 to 5). In a draft she strikes out entry 4, moves entry 5 up, and moves it down again. The draft has one change, and entry 5 has no mark. She takes back the change to entry 4.
- Right: no changes, and the slip's own order. She has undone all that she did, and a line doesn't count "if it ends as it began".
- Seen: "Draft: 1 change", with Timur's line above Solomon's and marked "Moved". It can be taken back in turn. If she misses it, saving puts the move in the history for good.

**3. On a slow connection, someone who is found by address has no figures.**
- Input: Florence submits a paper, and so has a short list. On Boris's paper she opens "Send to reviewers", and pastes solomon@example.com before `directory/is_list_short` has answered. It was held up for 3 seconds.
- Right: "Solomon (solomon@example.com) 1 review out, 1 overdue", as on a fast connection. Each person who is offered has their figures.
- Seen: "Solomon (solomon@example.com)" alone, and still so 30 seconds later.

### For the owner to decide
Each of these was tried. README.md or NOTES.md names the first five, at least in part.
- **The figures show an editor who reviews a paper that she co-wrote, until the office lists her.** "Submit a paper" can only take co-authors as typed names. Florence was one, and saw Raquel and Solomon go from no reviews to one when the paper was sent. Once she was listed, just those two fell back, so mending the list shows them too. README.md gave only the fall. A typed co-author who is a managing editor simply reads the names.
- **An editor who was ever sent a paper loses all its other reviews from her figures,** even if that sending was a mistake and was struck out. Raquel had "2 reviews out, 1 overdue" for Margo, and "1 review out" for such an editor, so the ticket's late reviewer is hidden from the person who is choosing. The fall also tells that editor who else has the paper. This goes with the open question in NOTES.md.
- **A managing editor can read her own paper's reviewers** by joining under a second address and promoting that account.
- **Guessing an address tells an author on the staff more than that it has an account.** The id in the reply begins with the time at which the account was made, to the millisecond. The page doesn't show it. She could match it to the day on which her paper went out.
- **A clock that ran 20 days fast** left a reviewer unable to decline once it was put right. A clock set back two days added a line to what a slip said on 31 May.
- **Two reviewers of one paper with the same name** are offered as "Raquel" and "Raquel" in "Return the report", with no address or number, so a report could be put down to the wrong one.

## 8 January 2027, again, at 40ed725
The code is the same, so the findings above still stand. This review looked where that one didn't.

### What was tried
These showed nothing wrong, apart from what's listed below. Releases and backups weren't tried.
- **An upgrade.** Forty random slips, saved by the first version (f5e23ac), kept their histories, notes and days. The short list and the limit of five applied to the old data.
- **The report and past days.** Each year's days by month, desk and editor, and its rows for reviewers, against a separate count of those slips. The samples' slips and rows on 133 past days.
- **Accounts and settings.** Eighty invitations in a row, a dead mail relay, changes of role, two managing editors demoting each other at once, and time zones at +14, −11 and misspelled.
- **The page, in Chromium.** Printing, typed dates, repeated presses on a slow connection, forms whose reviewer, decision or line changed under them, odd searches, filters and addresses, ten tabs, and Back after signing out.

### Bugs, worst first
Margo and Moira are managing editors, and Edwin and Florence are editors.

**1. With "Author's copy" switched on, Print can print the reviewers' names.**
- Input: Annika's paper is out with Raquel and Solomon. Margo opens its slip, switches on "Author's copy", and presses Print a second later. Replies take 3 seconds. Or she has gone offline, and presses it 30 seconds later.
- Right: "Reviewer 1 and Reviewer 2", or nothing printed yet. That copy is for sending to the author (rule 8), and README.md says that it "says no more than the author's own slip".
- Seen: the switch is on, and the slip that's printed says "On the desk of Raquel and Solomon". She could notice, since the names are still on the screen and "safe to print" hasn't appeared. But the only warning is a thin loading bar or, offline, "This page couldn't be brought up to date".

**2. Assigning the same editor twice can put a handover that never happened on the slip.**
- Input: Edwin hands a paper back today. Margo opens "Assign an editor" and chooses Florence. Meanwhile Moira assigns it to Florence. Margo is refused as outdated, and presses "Record it" again. It also happens with no race, if Margo assigns Florence twice that day.
- Right: "They were already its editor", as it says when there was no handing back that day.
- Seen: it's saved, above Edwin's line. The slip reads "Assigned: Edwin", "Assigned: Florence", "Handed back" (written by Edwin), "Assigned: Florence". So he returned a paper that he didn't have (rule 6). The days are right, and the line can be struck out.

**3. The report doesn't count a manuscript for an editor who passes it on the same day.**
- Input: the register has three papers. Each was assigned to Edwin 15 days ago, and he sent it for review that day. Margo opens "Where the months went".
- Right: Edwin, 3 manuscripts, 0 days charged.
- Seen: under Editors, "None had a manuscript." After a fourth, which he kept for 12 days, he has 1 manuscript and 12 days, and not 4 and 12. So a prompt editor looks slow.

**4. Someone whose part in a paper changes can't read their own note.**
- Input: Margo uses "Enter a manuscript" for a paper of her own, types a note, and opens its history.
- Right: her note. NOTES.md gives authors and reviewers their own notes, and the form says "Only you, the editor and the office can read it."
- Seen: her entry has no note, though Moira sees it. Likewise a managing editor who returns her own report, and is then made an editor, loses its note. She's also refused a correction of that line, as not hers to change (rule 11).

### For the owner to decide
Each of these was tried.
- **A co-author who was assigned as editor by mistake can never be listed as an author,** even once that line is corrected. As a managing editor she then reads the reviewers' names, and the cure that the forms advise is refused. Likewise, someone who was listed as an author by mistake can never review that paper.
- **A managing editor's invitations outlast her account.** Moira invited a spare address as a managing editor, and was then disabled. Its link still worked, and gave that role.
- **Authors and reviewers can move months onto other desks, with no time limit.** The history shows each, but nobody is asked or told. An author who had her paper for 99 days dated her new version 99 days back, and the office was charged them all. One struck out a withdrawal dated 45 days back, and reviewers who had been "No longer needed" were 22 days overdue. A reviewer struck out her report on an accepted paper, which moved 39 of the editor's days to the reviewers.
- **The same correction gives different editors in the single form and in a draft.** A paper went to Edwin on 24 December and to Florence on the 29th. Correcting his line to the 29th leaves it with Florence in the single form, and with Edwin in a draft. The first seems the likelier wish, but NOTES.md says that a single form puts a handover "as late in its day as it fits".
- **A reviewer whose address is typed but not picked is silently left out.** Edwin picked Raquel, typed solomon@example.com, and pressed Tab and then "Record it". The address was still in the field, and only Raquel's line was saved.
- **Making an editor a member gives no warning of the papers that she holds.** One stayed on her desk, and was charged to the editor, though she couldn't open it. It wasn't on Margo's desk either, since it wasn't yet overdue.
