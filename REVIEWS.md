# Reviews

## 2027-01-08, of commit 11bb7d0

Three bugs, each seen on the page. Every inventory below begins with the line `Computer,User,Program,Edition`.

### 1. An update that swaps computers like for like raises the shortfall

**Input.** In an empty register, import these lines, and add Named, one per-person seat for Draw 2024. It covers Ann's two computers, and the shortfall is 1.

    Bo-desk,Bo,Draw,2024
    Ann-desk,Ann,Draw,2024
    Ann-laptop,Ann,Draw,2024

Then choose **Update to match** with these lines, **Tick all**, and **Update register**.

    Bo-desk,Bo,Draw,2024
    Ann-desk2,Ann,Draw,2024
    Ann-laptop2,Ann,Draw,2024

**Right answer.** The shortfall stays at 1, with Named on Ann's two computers. It's the same office under other names. SPEC.md asks for the true shortfall, and README.md says that the page covers as many as it can, and falls short only for a large program.

**What it did.** The preview and the message say that the shortfall goes from 1 to 2. Named goes to Bo, both of Ann's computers are uncovered, and Overview offers a purchase for "Draw 2024 is 2 short". Overview alone adds that there are "too many ways" to try and that 1 more might be covered. After a reload the shortfall is 1 again. Two of 195 random updates that renamed computers also left too many uncovered.

### 2. An edit takes a license from an installation that it didn't touch, and gains nothing

**Input.** In an empty register, import `Ann-desk,Ann,Draw,2024` and `Lobby,,Draw,2024`. Add Named, one per-person seat, and Box, one per-machine seat, both for Draw 2024. Named covers Ann-desk, and Box covers Lobby. Remove Ann, and choose **Keep as it is, shared** for Ann-desk.

**Right answer.** Lobby keeps Box, and Ann-desk is uncovered. README.md says that assignments are left alone unless moving them covers more or frees a seat, and this move does neither.

**What it did.** Box goes to Ann-desk, and Lobby loses coverage. The preview says so, and the shortfall of 1 is right, but Uncovered now names the wrong computer.

Case 3 of the ticket for replacing does it too. Replacing Ann-laptop with Lobby moves three installations to other purchases and uncovers Lobby's own Draw 2020, where leaving just the arriving Draw 2024 uncovered gives the same shortfall with the same seats. So can changing an installation's edition. Six of about 900 random edits cost an installation its coverage needlessly, and one more only moved one.

### 3. A repeated heading line is imported as an installation

**Input.** Two inventories pasted one after the other, or the same one twice, in either mode:

    Computer,User,Program,Edition
    K1,Cy,Draw,2024
    Computer,User,Program,Edition
    K2,Di,Draw,2024

**Right answer.** Two people, two computers and two installations, or else a refusal that names line 3. Nobody has a program called Program on a computer called Computer.

**What it did.** The preview says "Adds 3 people, 3 computers and 3 installations", and the shortfall rises by 3. The heading becomes a person User, a computer Computer and an uncovered installation of Program Edition. The only hint is the preview's note that "Program will have these editions, oldest first: Edition."

### For the owner to decide

These look deliberate, or README.md names them, but each could hurt a user.

- **A fully licensed office can be shown as short.** In random offices with one program, 4 editions and overlapping purchases, the page warned that it "might cover" more in 0 of 20 offices of 50 people, 3 of 20 of 150, 5 of 20 of 300 and 11 of 20 of 1,000. The gap was real in all five that were looked into. The same records in another order took the shortfall from 3 to 0 (150 people, 15 purchases), from 5 to 0 (300, 20) and from 190 to 167 (1,000, 40). Only Overview has the warning, so forecasts, Uncovered and its export don't. Is that close enough to "the true shortfall"?
- **A user column under another heading is ignored without a word.** With `Computer,Username,Program,Edition`, every new computer is shared, so no per-person seat covers it. The preview only says that it adds 0 people. Should it say that there's no User column?
- **A user called Unknown is a person,** so one per-person seat covered three such computers, which hides a shortfall.
- **An edition such as 2021 LTSC goes after 2024,** as the newest, so a purchase of "2021 LTSC or older" counts 2024 as older. The preview lists the order.
- **An inventory that lists only one of a computer's two editions removes the other** in an update, as README.md warns. The dialog counts the removal, and doesn't repeat the warning.

### What else was tried, with nothing found

- About 900 random small offices with pins, in Chromium, each with one replacement, update, departure, change of user or change of edition, against a brute-force model written for this review. No purchase was overused or unsuited, each pinned installation had its purchase, each forecast matched its result, and each replacement kept the right editions and pins.
- Inventories with tabs, semicolons, quotes, inch marks, blank, short and long rows and a repeated column. An export with formula-like names and line breaks, read back as an update, changed nothing.
- Backups cut short or doubled, restoring over one's own work and undoing that, two tabs replacing each other's computer, full storage, a saved view of a removed program, and odd names, seats and dates.
- Size. With 40,000 installations of 2,000 programs, a reload took 10 s and an import's preview 6 s. With 1,300 purchases of one program, an edit took about 1 s. An import of 80,000 installations doesn't fit the browser's storage, and the page says that it wasn't saved.
