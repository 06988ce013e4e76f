# Manuscript Custody Register

This is a web app that tells a small journal whose desk each manuscript is on, and where the months went. Every manuscript has a routing slip, on which editors, reviewers and authors record their own handovers. Each day of waiting is charged to the office, the editor, the reviewers or the author.

Nothing on a slip is ever rubbed out. A late entry or a correction keeps both the day that something happened and the day that it was written down, so a slip can be turned back to what it said on any earlier day. Authors can follow their paper without being told who reviews it. The register records only the handovers, and doesn't hold the papers or the reports.

## Running it
You need Stet, and Node 22.15 or later. Run this in the project's folder.

    ADMIN_NAME=Margaret ADMIN_EMAIL=margaret@example.com ADMIN_PASSWORD=tide-tables-2027 stet run --watch

Open http://127.0.0.1:8081, and sign in with that address and password. You are then the journal's managing editor, whom the slips call "the office". The command prints any mail that the app would send, such as an invitation.

## A first walk through it
1. **Load some papers.** Press **Load sample papers**. Your desk then shows what is waiting for the office, and what is overdue elsewhere.
2. **Follow a paper.** Open **Register**, and choose SAMPLE-03, the paper on oyster reefs. Its slip says that it's with two reviewers, since when, and where its days went. Press **Return the report**, choose Kwame Asante, and press **Record it**. The paper is now with Noor Haddad alone.
3. **Correct a line.** Press the pencil on entry 17, which sent the paper to Noor Haddad. Make its day a week earlier, choose "The day was wrong", and press **Save the correction**. The line shows both days, and **History** says who changed it and why.
4. **See what the slip said before.** Put yesterday's date in **As it read on**. Kwame Asante has the paper again, and Noor Haddad's line has its old day. Press **Back to today** to return.

To put several lines right at once, press **Make several changes**, which opens a draft that is saved as one set. **Months** adds up the waiting across all the papers. When you've finished, press **Clear the samples** on your desk.

## Finding your way in the code
The server is in src/, the page is in site/src/, and what both use is in share/. NOTES.md has the rules, and AGENTS.md says what to keep in mind when you change something.

| To see | Read |
|-|-|
| What is saved, and the rules that every write has to pass | src/slip.stet and src/state.stet |
| How days are charged, and each stage's time limit | src/route.stet and share/custody.stet |
| Who may see and write what | src/parties.stet and src/access.stet |
| How a handover is made, checked and written | src/choices.stet and src/writing.stet |
| How a draft is laid out, judged and saved | src/draft.stet, src/judging.stet and src/sets.stet |
| How busy a reviewer is | The end of src/access.stet, and src/workload.stet |

## How sure each rule is
`stet prove --thorough` checks the proofs, and `stet test --thorough --scripts` runs the tests. The numbers below are those of the rules in NOTES.md.

### What is proved
A proof covers every input. These trust Stet's store and sign-in, and say nothing of timing, of a call that panics, or of what the page does with a reply.

**The days add up (1).**
- On every slip and in every row, the days charged come to the manuscript's age, and no desk is charged less than nothing. The age runs from the first line to today, or to the line that closed the slip.
- The timeline's bars come to the age too, and so do the days beside the lines.
- The report charges each of its months once for every day that its manuscripts waited in that month. Its total is the sum of the months.

**The reviews that are out are counted rightly (15).** A review is out when a line that stands sent it, and no line below has ended it.
- A paper is with the reviewers exactly while a review is out. Its "since" is then the day on which the oldest of those was sent.
- A reviewer's figures never count a review that has ended, or whose sending was struck out.
- They count every review that's out, except perhaps on a paper that the reader was ever sent or listed as an author of.
- They count a review as overdue after 28 days, never mix samples with real papers, and are refused to members.

**Nothing is lost (2).**
- No route changes or removes an entry or a note, apart from clearing the samples.
- A history has every entry that its reader may see, and gives each handover's kind and day.
- An entry that was corrected or struck out keeps its words, is marked, and is quoted by the one that replaced it.

**The past is fixed (5),** apart from the samples, and so long as the server's clock is never set back.
- A write dates its entries today, and never before the entry above.
- The slip then has the same entries for every earlier day as it did, and a new slip has none.

**An outdated slip can't be written on (7).**
- Each write has to name the edition of the slip that its writer saw.
- Any entry that changes what they may see makes a new edition. This relies on the server's check of corrections, below. A day passing, or a change to someone's name, doesn't make one.

**A set is written in one go (14).**
- The slip gains an entry for every change, all with one writer, day and reason, or else it gains none.
- On any day, the slip reads with all of those entries or with none.

**An account can't submit a sixth paper in a day (13).** A paper counts by the writer and the day of its first entry.

**Authors aren't told who reviewed them (8),** from the time that they're listed, and whatever their role or their earlier part.
- Their slips, histories, lists, reports, drafts and figures are the same whoever "Reviewer 1" is, and whatever others typed in notes. That holds for any past day too.
- They can't tell which managing editor wrote a line about a review, or saved a set that has one.
- An editor's name on a line isn't hidden. So a single form saves her own report or declining, or her change to it, with only her number as a reviewer. It saves every other entry in its writer's name.
- Only the office and the paper's editor are shown a draft, and never one of its authors.
- Anyone who has been an author of a real paper gets the same list of people whoever its reviewers are. A new member doesn't appear on it, unless they're on a slip that she sees in full. Nor does it change when a member's invitation is withdrawn, accepted, or sent again under the same name.

**Reviewers see only their own assignments (10),** from the time that they're sent the paper, unless they're a managing editor or its editor.
- They're given only the title, and their own entries, notes and reviews, with no sign of a set or of the lines around theirs.
- Their slips, lists and figures are the same whoever the other reviewers are, and whatever others typed in notes. A new entry about another review changes none of them.

### What the compiler checks
These are in src/main.stet, and cover new code too.
- Only src/writing.stet can save a slip, a list of reviewers or a note. Changing a slip takes a `Pen`, and the server can't make up the edition that a Pen needs.
- Only four functions in src/access.stet, the store's rules and the index of authors can look inside those. A query gets its reader's `Dossier`, or each person's two figures, which have no title or number (17).
- Only src/roster.stet can list the accounts.
- Nothing removes an account or changes its address, so an address always means the same person on a slip.

Any query can still list the slips' numbers and search that index, and a mutation's Pen has the whole slip. The compiler doesn't check that they give none of this away.

### What the server checks on every write
These aren't proved. A write that breaks one saves nothing, and the tests break each on purpose.
- An entry is in its writer's name, and is one that they may write, which for an editor means in their own time as editor (3, 11). Her own report or declining has her number instead, and can be for any day that she had the paper (8).
- An entry is dated within a day of the server's clock.
- A note is only written with its entry. A correction replaces a line that stood with one of the same kind, about the same reviewer (2, 5).
- A slip's lines tell a story that could have happened (6). This doesn't look at who wrote them.
- A set has at most 50 entries, with one writer, day and reason, and no later write adds to it (14).
- No line that stands assigns or sends a paper to anyone who has been listed as its author (9).
- No write leaves a paper newly sent for review to whoever was then its editor.
- Each reviewer has one number, which never passes to someone else.

There are two more checks. An entry's type rules out a day that hasn't come, and a late entry or a correction with no reason (3, 4), and the refusals for those are tested. Saving a set checks that the slip then has the lines, days and reviewers that its draft comes to (14), which no test breaks on purpose.

### What is only tested
Everything else is only tested, including all that the page shows. Some of the tests are random: src/random_days.tests has six people write on one slip and make drafts, and reads the rules off what each of them is sent. These are the parts that lie closest to the proofs.

| Subject | What is only tested |
|-|-|
| Days | Each day goes to the right desk. "Since" is right for the other desks, and on a reviewer's own slip. Papers are overdue on the right day. |
| The report | It has the right manuscripts and months, and the right rows for editors and reviewers. |
| Figures | No review counts twice. The right people get figures for the right day, also on a paper that the reader was sent. Nobody is refused for being busy, and a change in the figures outdates no slip (16). |
| History | An entry gives the right person, decision or earlier title. Today's date follows the journal's time zone. A past day is shown rightly. |
| Saving | A refused edit saves no part. An edit or a set is saved once or not at all when people race, a reply is lost or the server crashes. |
| Drafts | The order of the lines, which count as changed, which is marked and why, and what is dropped when the slip changes. A set has the draft's changes, each with the note. An editor's draft can't touch her own report. |
| Repeats | A single form never puts a repeat above the line of its day that it repeats. No repeat leaves a handing back or a decision that an editor wrote in another editor's time (6). |
| Parts | Who is a paper's editor or reviewer. Its authors can open it, and a stranger can't. Someone can be listed as an author once no line assigns or sends it to them. |
| Authors | A refusal or a search tells them nothing of who reviewed them, and no reply tells them of a decision that hasn't been sent. The author's copy says no more than their own slip, and no other slip is shown or printed while its switch is on, even offline. |
| Reviewers | A refusal tells them nothing of the other reviews. An entry about another review leaves no trace in their later entries, or in a set that's about both. |
| Lists of people | Who is on a short list, that other staff keep the full one, and the choices that a form makes from it. The staff find anyone by their whole address, and nobody outside a short list by less (12). Members can't look anyone up. |
| Five papers | The first five are accepted, and the office's aren't counted. |

## Limits

### Accounts
- **An invitation outlasts the managing editor who sent it.** If she's disabled or demoted, its link still works, and gives the role that she chose, even that of a managing editor. The office has to withdraw her invitations on People.
- Making an editor a member gives no warning of the papers that she holds. They stay on her desk, and are charged to the editor, though she can't open them. The office has to assign them to someone else.
- The five papers a day are for each account, and anyone with another address can join again. Setting `anyone_may_join` to false in share/joining.stet leaves only the people who are invited.

### How an author could learn her reviewers
An editor or a managing editor who has been an author gets a short list of people, so that a reviewer who is invited for her paper doesn't appear on it. That leaves these ways to guess.
- Trying an address shows whether it has an account, and whether that can be named. A managing editor also sees whether its invitation has been accepted.
- The reply to that try has the account's id, which begins with the time at which the account was made. The page doesn't show it, but she could match it to the day on which her paper went out.
- A new editor is visible to all the staff, even one who was invited to review.
- Someone who is already on her list is seen to be disabled or enabled, or to be invited again under another name.
- A managing editor could join under a second address and promote that account, which would see the reviewers.

There are three other ways.
- A co-author who is only typed by name isn't known to be an author, and "Submit a paper" can only take typed names. Until the office lists her account, she can be chosen as the paper's editor or reviewer, and keeps the full list of people. As an editor she sees whose figures rise when the paper goes out, and as a managing editor she reads the reviewers' names. The forms warn of this, but refuse nothing, and listing her later can't undo what she has seen.
- A paper's reviews drop out of an editor's figures when she's listed as its author, or is first sent it for review. If she remembers the earlier figures, she can tell whose they are.
- An entry can't be changed, so an old report that a reviewer signed by name, as the paper's editor, still has her name on it. **The office should make any correction to such a report.** She may correct it or strike it out herself, which reads as "Reviewer 1". But people change only their own lines, so the author could then be sure that it was her.

### What a slip can say
- A late assignment of a new editor, or one that's corrected or struck out, can leave an editor's own handing back or decision in another editor's time. That's allowed, since it's also how the office mends an assignment to the wrong person.
- Authors and reviewers can move months onto other desks, with no time limit, by backdating, correcting or striking out their own lines. The history shows it, but nobody is asked or told.
- Correcting one assignment to the day of the next can leave the paper with one editor in a single form, and with the other in a draft.
- If the server's clock is set back past a slip's last entry, that slip takes no more until the clock has caught up. So a clock that ran a month fast holds up, for a month, the slips that were written on meanwhile. A reviewer who is refused can tell from this that something was written.
- While the clock is set back, the other slips go on taking entries with its date, which changes what they said on days that had already ended.
- A reviewer whose own line is moved can tell that the slip has another line on that day, though not what it is.

### When someone's part changes
- Someone who is listed as an author by mistake can never edit or review that paper, even once they're taken off it.
- People can lose sight of a note that they typed in another part, as when a managing editor enters her own paper, or a reviewer is listed as an author.
- A managing editor who returns her own report, and is then made an editor, loses its note, and has to ask the office to correct that line.

### Choosing reviewers
- The figures leave out the reader's own papers, and the other reviews of a paper that she was ever sent and doesn't see in full, even if that sending was struck out. So she may see someone as less busy than they are.
- On a slow connection, someone who is found by their address may be offered without their figures.
- A reviewer whose address is typed, but who isn't picked from the list, is left out with no warning.
- Two reviewers of one paper who have the same name look alike in "Return the report", so a report could be put down to the wrong one.

### Drafts
- A draft is only in the open page, so a reload or a closed tab loses it. The page asks first, but a phone's browser may not. Showing a draft takes the server.
- Taking back a striking out can leave another line marked "Moved", though its move had been undone. Take that back too before saving, or the move stays in the history.

## Stet's parts
The page has the starter's look. Its tables of papers, people and months are extra/data_table, and it uses the icons and the dialog, toasts, tabs, menus, tooltips and combobox widgets.

A slip and its draft are drawn by hand, since they're a printed form with one true order. So they do without extra/data_table and extra/sortable (a line moves only within its day), extra/undo (any change can be taken back), drafts.Autosave (a draft leaves no trace), extra/diff_view (both wordings stay readable) and widgets/relative_time (the exact day matters).

## Putting it online
Stet's pages are experimental, and `stet doc KNOWN.pages` lists their known bugs.

For a hosting service, run `stet release --verify --target x86_64-linux-gnu` and then `stet deploy docker`, which adds a Dockerfile and out/backup. Ship everything in out/, and give it these settings. `stet doc DEPLOY BACKUPS` has the rest.
- HOST=0.0.0.0 serves other machines, and PORT is 8080 by default. HOSTS lists the names that people call it by, separated by commas, such as notes.example.com or a router's nas.lan or nas.fritz.box. The server refuses any other, apart from an address or a local name such as localhost.
- STET_BEHIND_PROXY=https says that a proxy in front of it handles TLS. With no proxy, as on a local network, set it to `none`. Passwords and cookies then travel unencrypted.
- DATA is the folder that it saves in, which has to be on a disk that lasts. After the first start, set DATA_THERE=1, so that it won't start empty if that disk is missing. Back it up with `out/backup --from FOLDER --to NEW_FOLDER`, and never with cp.
- TZ is the journal's time zone, such as Europe/London, which decides when its day ends.
- ADMIN_EMAIL and ADMIN_PASSWORD add a managing editor, and ADMIN_NAME is what the slips will call them. Use an address that's yours, since its mail can reset the password. If none can sign in, a new address adds another. Any managing editor can demote or disable the rest.
- SMTP is the mail relay's HOST:PORT, and SMTP_LOGIN is user:password@HOST if it needs a login. MAIL_FROM is the sender's address, and SITE_URL is where a mail's links lead.
