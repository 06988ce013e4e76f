# Manuscript Custody Register

A small journal's register of whose desk each manuscript is on. Every manuscript has a routing slip, on which editors, reviewers and authors record their own handovers, and each day of waiting is charged to the office, the editor, the reviewers or the author. Late entries and corrections keep both their days, so any slip, or the whole register, can be turned back to what it said on an earlier one. The office and a paper's editor can put a slip right with several changes in a draft, which are saved as one set. Whoever chooses reviewers sees how many reviews each person has out, and how many are overdue. It records handovers, and doesn't hold the papers or the reports.

    ADMIN_NAME=Margaret ADMIN_EMAIL=you@example.com ADMIN_PASSWORD=… stet run --watch

Open http://127.0.0.1:8081, sign in as that managing editor, and press **Load sample papers**. `stet run` prints the mail that it would send. It needs Node 22.15 or later, as the tests do.

NOTES.md has the rules, and who may see and do what. To read the code, start with src/slip.stet (what's saved), src/route.stet (how days are charged), src/access.stet (who sees it) and src/writing.stet (how it's written on). A draft is laid out by src/draft.stet, judged by src/judging.stet and saved by src/sets.stet. A reviewer's figures are gathered at the end of src/access.stet, and added up by src/workload.stet. The page is in site/src/, and the stages and their time limits are in share/custody.stet.

## How sure each rule is
Run `stet prove --thorough` and `stet test --thorough --scripts`.

The numbers are those of the rules in NOTES.md. The proofs trust Stet's store and sign-in, and say nothing of timing, of a call that panics, or of what the page does with a reply.

**Proved**
- **The days add up (1).** In every row and on every slip, the days charged come to the manuscript's age, and no desk is charged less than nothing. The timeline's bars come to the age too, and so do the days beside the lines. The age runs from the slip's first line to today, or to the line that closed it. That each day goes to the right desk is only tested, against a count of the nights.
- **So does the report (1).** Each month is charged every day that the report's manuscripts waited in it, once, and the total is the sum of the months. That it has the right manuscripts and months is only tested.
- **A paper is with the reviewers exactly while a review is out,** and its "since" is then the day on which the oldest of those was sent. A review is out just when a line that stands sent it, and no report, declining, recall, decision or withdrawal below that ends it. "Since" for the other desks, and on a reviewer's own slip, is only tested.
- **A reviewer's figures never count a review that has ended, or whose sending was struck out (15).** They do count every review that's out, except perhaps on a paper that the reader was ever sent or listed as an author of. A review is overdue after 28 days, samples and real papers are never mixed, and members are refused the figures. It's only tested that no review counts twice, that the right people are given figures for the right day, and what counts on a paper that the reader was sent.
- **Nothing is lost (2).** No route changes or removes an entry or a note, apart from clearing the samples. A manuscript's history has every entry that its reader may see. One that was corrected or struck out keeps its words, is marked, and is quoted by the entry that replaced it. The words give a handover's kind and day. That they give the right person or decision, or an earlier title, is only tested.
- **The past is fixed (5),** so long as the server's clock is never set back. A write adds its entries with the journal's date, and never one before the entry above it. The slip then has the same entries for every earlier day as it did, and a new slip has none. This leaves out the samples. Working out the date in the journal's time zone is only tested, and so is what's shown for a past day.
- **An outdated slip can't be written on (7).** Each write has to name the edition of the slip that its writer saw, and any entry that changes what they may see makes a new edition. That relies on the server's check of corrections, below. A change to someone's name, or a day passing, outdates nothing. That a refused edit saves no part is only tested.
- **A set is written in one go (14).** The slip gains an entry for every change, all with one writer, day and reason, or else gains none. Whatever is written later, it reads on any day with all of those entries or with none. Working out the changes from the draft, and giving each the note, are only tested.
- **Only the office and the paper's editor are shown a draft (8, 10),** and never one of its authors, whatever their role.
- **Slips, histories, lists, reports, drafts and figures hide who reviewed a paper from its authors (8),** whatever their role, and for any past day. A listed author gets the same answer whoever "Reviewer 1" is, and whatever others typed in notes. Nor can she tell which managing editor wrote a line about a review, or saved a set that has one. All this holds whatever part she had before she was listed. An editor's name on a line isn't hidden, which is why the next rule is needed. That the search finds no more than the list shows is only tested.
- **A single form never puts an editor's name to her own report or declining (8),** or to her correction or striking out of it. It's saved with only her number as a reviewer, and every other entry is in its writer's name. That a draft refuses her these changes is only tested, and the server checks each signature on every write.
- **The list of people hides an author's reviewers too (8).** Someone who is or was an author of a real paper is given the same list whoever its reviewers are. A new member doesn't appear on it, unless they're on a slip that she sees in full. Nor does it change when a member's invitation is withdrawn, accepted, or sent again under the same name. Who is on a short list, that staff who have never been authors keep the full one, and making a form's choices from the list are only tested.
- **No route saves an account's sixth paper of a day (13).** A paper counts by the writer and the day of its first entry. That the first five are accepted, and that the office's aren't counted, is only tested.
- **Reviewers see only their own assignments (10),** unless they're a managing editor or the paper's editor. They're given only the title, and their own entries, notes and reviews, with no sign of a set or of the lines around theirs. Their slips, lists and figures are the same whoever the other reviewers are, and whatever others typed in notes. A new entry about another review changes none of them. It's only tested that such an entry leaves no trace in their later ones, or in a set that's about both reviews.

What's proved of authors and reviewers starts when someone is listed as an author, or is sent the paper. An editor's figures count its reviews until then, and can give its reviewers away (see Limits).

**Checked by the compiler,** for new code too (src/main.stet)
- Only src/writing.stet can save a slip, a list of reviewers or a note, and only with a `Pen` can it change a slip that's there. The server can't make up the edition that a Pen needs.
- Only four functions in src/access.stet, the store's rules, and the index of the slips' authors can look inside one. That file gives a query its reader's `Dossier`, or each person's two figures, which have no title or number (17). Any query can list the slips' numbers and search that index, and a mutation's Pen has the whole slip. That they give none of this away isn't checked by the compiler.
- Only src/roster.stet can list the accounts.
- Nothing removes an account or changes its address, so an address always means the same person on a slip.

**Checked by the server on every write,** and not proved. Tests break each on purpose
- An entry is in its writer's name and is one that they may write, which for an editor means in their own time as editor (3, 11). An editor's own report or declining has her number as a reviewer instead, and can be for any day that she had the paper (8). It's dated within a day of the server's clock.
- A note is only written with its entry, and a correction replaces a line that stood with one of the same kind, about the same reviewer (2, 5).
- A slip's lines tell a story that could have happened (6). This doesn't look at who wrote them.
- A set has at most 50 entries, with one writer, day and reason, and no later write adds to it (14).
- No line that stands assigns or sends a paper to anyone who has been listed as its author (9), and no paper is sent for review to whoever was then its editor. Each reviewer has one number, which never passes to someone else.

Every save of a set also checks that the slip then has the lines, the days and the reviewers that its draft comes to (14), and otherwise saves nothing. No test breaks that on purpose.

An entry's type also checks that nothing is recorded for a day that hasn't come, and that a late entry or a correction has a reason (3, 4). The refusals for those are tested.

**Only tested**
- Who is a manuscript's editor or reviewer, that its authors can open it, and that a stranger can't.
- A draft's order, against a list that's rearranged by hand. Which of its lines count as changed, which is marked and why, and what it drops when the slip changes.
- An edit or a set is saved once or not at all when people race, a reply is lost or the server crashes.
- The refusal of a write tells an author nothing of who reviewed them, and a reviewer nothing of the other reviews. No reply tells an author of a decision that hasn't been sent.
- The staff find anyone by their whole address, and nobody outside a short list by less (12). Members can't look anyone up.
- Nobody is refused for being busy, and a change in the figures outdates no slip (16).
- The author's copy that the office prints says no more than the author's own slip. While its switch is on, no other slip is shown or printed, even on a slow or lost connection.
- Someone can be listed as an author as soon as no line that stands assigns or sends them the paper.
- A single form never puts a repeat above the line of its day that it repeats. No repeat leaves a handing back or a decision that an editor wrote in another editor's time (6). Other changes still can (see Limits).
- The report's rows for editors, against a count of each slip's days.
- The overdue rules, the report's rows for reviewers, and everything that the page shows.

src/random_days.tests has six people write on one slip at random while its editor changes, and reads the rules off what each of them is sent. It also makes random drafts, and compares each with the slip that's saved.

## Limits

### Accounts
- **An invitation outlasts the managing editor who sent it.** If she's disabled or demoted, its link still works, and gives the role that she chose, even that of a managing editor. The office has to withdraw her invitations on People.
- Making an editor a member gives no warning of the papers that she holds. They stay on her desk, and are charged to the editor, though she can't open them. The office has to assign them to someone else.
- The five papers a day are for each account, and anyone with another address can join again. Setting `anyone_may_join` to false in share/joining.stet leaves only the people who are invited.

### How an author could learn her reviewers
An editor or a managing editor who has been an author gets a short list of people, so that a reviewer who is invited for her paper doesn't appear on it. That leaves these ways to guess.
- Trying an address shows whether it has an account, and whether that can be named. A managing editor also sees whether its invitation has been accepted.
- The reply to that try has the account's id, which begins with the time at which the account was made. The page doesn't show it, but she could match it to the day on which her paper went out.
- A new editor is visible to all the staff, even one who was invited to review.
- Someone who is already on her list is seen to be disabled or enabled, or to be invited again under another name.
- A managing editor could join under a second address and promote that account, which would see the reviewers.

There are three other ways.
- A co-author who is only typed by name isn't known to be an author, and "Submit a paper" can only take typed names. Until the office lists her account, she can be chosen as the paper's editor or reviewer, and keeps the full list of people. As an editor she sees whose figures rise when the paper goes out, and as a managing editor she reads the reviewers' names. The forms warn of this, but refuse nothing, and listing her later can't undo what she has seen.
- A paper's reviews drop out of an editor's figures when she's listed as its author, or is first sent it for review. If she remembers the earlier figures, she can tell whose they are.
- An entry can't be changed, so an old report that a reviewer signed by name, as the paper's editor, still has her name on it. **The office should make any correction to such a report.** She may correct it or strike it out herself, which reads as "Reviewer 1". But people change only their own lines, so the author could then be sure that it was her.

### What a slip can say
- A late assignment of a new editor, or one that's corrected or struck out, can leave an editor's own handing back or decision in another editor's time. That's allowed, since it's also how the office mends an assignment to the wrong person.
- Authors and reviewers can move months onto other desks, with no time limit, by backdating, correcting or striking out their own lines. The history shows it, but nobody is asked or told.
- Correcting one assignment to the day of the next can leave the paper with one editor in a single form, and with the other in a draft.
- If the server's clock is set back past a slip's last entry, that slip takes no more until the clock has caught up. So a clock that ran a month fast holds up, for a month, the slips that were written on meanwhile. A reviewer who is refused can tell from this that something was written.
- While the clock is set back, the other slips go on taking entries with its date, which changes what they said on days that had already ended.
- A reviewer whose own line is moved can tell that the slip has another line on that day, though not what it is.

### When someone's part changes
- Someone who is listed as an author by mistake can never edit or review that paper, even once they're taken off it.
- People can lose sight of a note that they typed in another part, as when a managing editor enters her own paper, or a reviewer is listed as an author.
- A managing editor who returns her own report, and is then made an editor, loses its note, and has to ask the office to correct that line.

### Choosing reviewers
- The figures leave out the reader's own papers, and the other reviews of a paper that she was ever sent and doesn't see in full, even if that sending was struck out. So she may see someone as less busy than they are.
- On a slow connection, someone who is found by their address may be offered without their figures.
- A reviewer whose address is typed, but who isn't picked from the list, is left out with no warning.
- Two reviewers of one paper who have the same name look alike in "Return the report", so a report could be put down to the wrong one.

### Drafts
- A draft is only in the open page, so a reload or a closed tab loses it. The page asks first, but a phone's browser may not. Showing a draft takes the server.
- Taking back a striking out can leave another line marked "Moved", though its move had been undone. Take that back too before saving, or the move stays in the history.

## Stet's parts
The page uses the starter's look, extra/data_table, and the dialog, toasts, tabs, menus, tooltips and combobox widgets. The slip's lines are a plain table, since they belong to a printed form, have one true order, and mustn't be split into pages. The history doesn't use extra/diff_view, since a correction replaces one short line and both have to stay readable. Nor are its dates widgets/relative_time, since the exact day is the point. A draft's lines are a plain list for the same reason as the slip's. They don't use extra/sortable, which lets any row go anywhere, since a line moves only within its day and only for someone who may change it. They don't use extra/undo, since any one change can be taken back, and not just the last. Nor is a draft kept by drafts.Autosave, since it has to leave no trace.

## Putting it online
Stet's pages are experimental, and `stet doc KNOWN.pages` lists their known bugs.

For a hosting service, run `stet release --verify --target x86_64-linux-gnu` and then `stet deploy docker`, which adds a Dockerfile and out/backup. Ship everything in out/, and give it these settings. `stet doc DEPLOY BACKUPS` has the rest.
- HOST=0.0.0.0 serves other machines, and PORT is 8080 by default. HOSTS lists the names that people call it by, separated by commas, such as notes.example.com or a router's nas.lan or nas.fritz.box. The server refuses any other, apart from an address or a local name such as localhost.
- STET_BEHIND_PROXY=https says that a proxy in front of it handles TLS. With no proxy, as on a local network, set it to `none`. Passwords and cookies then travel unencrypted.
- DATA is the folder that it saves in, which has to be on a disk that lasts. After the first start, set DATA_THERE=1, so that it won't start empty if that disk is missing. Back it up with `out/backup --from FOLDER --to NEW_FOLDER`, and never with cp.
- TZ is the journal's time zone, such as Europe/London, which decides when its day ends.
- ADMIN_EMAIL and ADMIN_PASSWORD add a managing editor, and ADMIN_NAME is what the slips will call them. Use an address that's yours, since its mail can reset the password. If none can sign in, a new address adds another. Any managing editor can demote or disable the rest.
- SMTP is the mail relay's HOST:PORT, and SMTP_LOGIN is user:password@HOST if it needs a login. MAIL_FROM is the sender's address, and SITE_URL is where a mail's links lead.
