# Manuscript Custody Register

A small journal's register of whose desk each manuscript is on. Every manuscript has a routing slip, on which editors, reviewers and authors record their own handovers, and each day of waiting is charged to the office, the editor, the reviewers or the author. Late entries and corrections keep both their days, so any slip, or the whole register, can be turned back to what it said on an earlier one. It records handovers, and doesn't hold the papers or the reports.

    ADMIN_NAME=Margaret ADMIN_EMAIL=you@example.com ADMIN_PASSWORD=… stet run --watch

Open http://127.0.0.1:8081, sign in as that managing editor, and press **Load sample papers**. `stet run` prints the mail that it would send. It needs Node 22.15 or later, as the tests do.

NOTES.md has the rules, and who may see and do what. To read the code, start with src/slip.stet (what's saved), src/route.stet (how days are charged) and src/access.stet (who sees it). The page is in site/src/, and the stages and their time limits are in share/custody.stet.

## How sure each rule is
Run `stet prove --thorough` and `stet test --thorough --scripts`.

**Proved**
- The days that the server charges add up to the manuscript's age, and no desk's are negative. It's on the reviewers' desk exactly while a review is out. That each day goes to the right desk is only tested, against a count of the nights.
- Whoever a paper's reviewers are, its author is sent the same slip and history, for today or any earlier day, whatever their role.
- Only two functions and the store's rules can look inside a saved slip, list of reviewers or note. The two give an author no reviewer's account, and no note but those written as that author.
- Adding entries that are dated after a day doesn't change which entries a slip had on that day.

**Checked by the server on every write,** and tested by breaking each on purpose
- No entry or note is changed or removed, apart from clearing the samples.
- An entry is in its writer's name, is one that they may write, and is dated within a day of the server's clock. That the date is exactly the journal's is only tested.
- A slip tells a story that could have happened, and nobody reviews or edits their own paper.

**Only tested**
- An edit from an outdated slip is refused whole, including when people race, a reply is lost or the server crashes.
- A late entry or a correction has a reason, and nothing is recorded for a day that hasn't come.
- Lists, search, reports and refusals tell an author nothing of who reviewed them or of a decision that hasn't been sent, and tell a reviewer nothing of the other reviews.
- The overdue rules, the report's figures, and everything that the page shows.

## Stet's parts
The page uses the starter's look, extra/data_table, and the dialog, toasts, tabs, menus, tooltips and combobox widgets. The slip's lines are a plain table, since they belong to a printed form, have one true order, and mustn't be split into pages. The history doesn't use extra/diff_view, since a correction replaces one short line and both have to stay readable. Nor are its dates widgets/relative_time, since the exact day is the point.

## Putting it online
Stet's pages are experimental, and `stet doc KNOWN.pages` lists their known bugs.

For a hosting service, run `stet release --verify --target x86_64-linux-gnu` and then `stet deploy docker`, which adds a Dockerfile and out/backup. Ship everything in out/, and give it these settings. `stet doc DEPLOY BACKUPS` has the rest.
- HOST=0.0.0.0 serves other machines, and PORT is 8080 by default. HOSTS lists the names that people call it by, separated by commas, such as notes.example.com or a router's nas.lan or nas.fritz.box. The server refuses any other, apart from an address or a local name such as localhost.
- STET_BEHIND_PROXY=https says that a proxy in front of it handles TLS. With no proxy, as on a local network, set it to `none`. Passwords and cookies then travel unencrypted.
- DATA is the folder that it saves in, which has to be on a disk that lasts. After the first start, set DATA_THERE=1, so that it won't start empty if that disk is missing. Back it up with `out/backup --from FOLDER --to NEW_FOLDER`, and never with cp.
- TZ is the journal's time zone, such as Europe/London, which decides when its day ends.
- ADMIN_EMAIL and ADMIN_PASSWORD add a managing editor, and ADMIN_NAME is what the slips will call them. Use an address that's yours, since its mail can reset the password. If none can sign in, a new address adds another. Any managing editor can demote or disable the rest.
- SMTP is the mail relay's HOST:PORT, and SMTP_LOGIN is user:password@HOST if it needs a login. MAIL_FROM is the sender's address, and SITE_URL is where a mail's links lead.
