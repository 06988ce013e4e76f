# Reviews

## 8 January 2027, at 1bdf2aa

### What was tried
- **The built server.** Seven people made some 13,000 random handovers, corrections, strikings out and sets on 150 slips. After each one that was saved, the days, the desk, the office's figures and the author's and reviewers' slips were checked against a separate model. Every set matched its draft, no refusal saved anything, and nothing panicked.
- **Odd callers and input.** Strangers and members on the staff's calls, six writers on one slip at once, a kill and a restart, the years 0 and 9999, and odd titles and addresses. All were handled rightly.
- **Size.** With 3,000 papers, 1,500 people and 9,000 reviews out, no query took over 0.1 s.
- **The page.** The figures overnight, offline and on a phone. Two people amending one slip. A draft through a restart and an ended session, and taking its changes back.

### Bugs, worst first
Each starts from the three papers of "Show how busy a reviewer is", on 1 June.

**1. A reviewer who is made the editor signs her own report by name, for the author to read.**
- Input: Edwin sends Chen's paper to Florence and Timur. Margo assigns it to Florence, which NOTES.md allows while her review is out. Florence and Timur each press "Return the report" for their own review. Chen opens the slip.
- Right: Florence's name isn't on her report (rule 8). NOTES.md hides a managing editor's name on such a line for just this reason, "in case it was the reviewer".
- Seen: "Report returned: Reviewer 1" is written down by "Florence", and "Report returned: Reviewer 2" by "Reviewer 2". The history says "Florence (editor)". An editor may also record for someone else, so Chen can't be certain, but the name is the right one. Her form gave no warning, and the entry can't be removed.

**2. Taking back a striking out can leave a move that had been undone.**
- Input: Margo sends Chen's paper to Raquel, Solomon and Timur (entries 3 to 5). In a draft she strikes out entry 4, moves entry 5 up, and moves it down again. The draft has one change, and entry 5 has no mark. She takes back the change to entry 4.
- Right: no changes, and the slip's own order. She has undone all that she did, and a line doesn't count "if it ends as it began".
- Seen: "Draft: 1 change", with Timur's line above Solomon's and marked "Moved". It can be taken back in turn. If she misses it, saving puts the move in the history for good.

**3. On a slow connection, someone who is found by address has no figures.**
- Input: Florence submits a paper, and so has a short list. On Boris's paper she opens "Send to reviewers", and pastes solomon@example.com before `directory/is_list_short` has answered. It was held up for 3 seconds.
- Right: "Solomon (solomon@example.com) 1 review out, 1 overdue", as on a fast connection. Each person who is offered has their figures.
- Seen: "Solomon (solomon@example.com)" alone, and still so 30 seconds later.

### For the owner to decide
Each of these was tried. README.md or NOTES.md names the first five, at least in part.
- **The figures show an editor who reviews a paper that she co-wrote, until the office lists her.** "Submit a paper" can only take co-authors as typed names. Florence was one, and saw Raquel and Solomon go from no reviews to one when the paper was sent. Once she was listed, just those two fell back, so mending the list shows them too. README.md gave only the fall. A typed co-author who is a managing editor simply reads the names.
- **An editor who was ever sent a paper loses all its other reviews from her figures,** even if that sending was a mistake and was struck out. Raquel had "2 reviews out, 1 overdue" for Margo, and "1 review out" for such an editor, so the ticket's late reviewer is hidden from the person who is choosing. The fall also tells that editor who else has the paper. This goes with the open question in NOTES.md.
- **A managing editor can read her own paper's reviewers** by joining under a second address and promoting that account.
- **Guessing an address tells an author on the staff more than that it has an account.** The id in the reply begins with the time at which the account was made, to the millisecond. The page doesn't show it. She could match it to the day on which her paper went out.
- **A clock that ran 20 days fast** left a reviewer unable to decline once it was put right. A clock set back two days added a line to what a slip said on 31 May.
- **Two reviewers of one paper with the same name** are offered as "Raquel" and "Raquel" in "Return the report", with no address or number, so a report could be put down to the wrong one.
