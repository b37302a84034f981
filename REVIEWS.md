# Reviews

## 2027-01-08, of commit 11bb7d0

Three bugs, each seen on the page. Every inventory below begins with the line `Computer,User,Program,Edition`.

### 1. An update that swaps computers like for like raises the shortfall

**Input.** In an empty register, import these lines, and add Named, one per-person seat for Draw 2024. It covers Ann's two computers, and the shortfall is 1.

    Bo-desk,Bo,Draw,2024
    Ann-desk,Ann,Draw,2024
    Ann-laptop,Ann,Draw,2024

Then choose **Update to match** with these lines, **Tick all**, and **Update register**.

    Bo-desk,Bo,Draw,2024
    Ann-desk2,Ann,Draw,2024
    Ann-laptop2,Ann,Draw,2024

**Right answer.** The shortfall stays at 1, with Named on Ann's two computers. It's the same office under other names. SPEC.md asks for the true shortfall, and README.md says that the page covers as many as it can, and falls short only for a large program.

**What it did.** The preview and the message say that the shortfall goes from 1 to 2. Named goes to Bo, both of Ann's computers are uncovered, and Overview offers a purchase for "Draw 2024 is 2 short". Overview alone adds that there are "too many ways" to try and that 1 more might be covered. After a reload the shortfall is 1 again. Two of 195 random updates that renamed computers also left too many uncovered.

### 2. An edit takes a license from an installation that it didn't touch, and gains nothing

**Input.** In an empty register, import `Ann-desk,Ann,Draw,2024` and `Lobby,,Draw,2024`. Add Named, one per-person seat, and Box, one per-machine seat, both for Draw 2024. Named covers Ann-desk, and Box covers Lobby. Remove Ann, and choose **Keep as it is, shared** for Ann-desk.

**Right answer.** Lobby keeps Box, and Ann-desk is uncovered. README.md says that assignments are left alone unless moving them covers more or frees a seat, and this move does neither.

**What it did.** Box goes to Ann-desk, and Lobby loses coverage. The preview says so, and the shortfall of 1 is right, but Uncovered now names the wrong computer.

Case 3 of the ticket for replacing does it too. Replacing Ann-laptop with Lobby moves three installations to other purchases and uncovers Lobby's own Draw 2020, where leaving just the arriving Draw 2024 uncovered gives the same shortfall with the same seats. So can changing an installation's edition. Six of about 900 random edits cost an installation its coverage needlessly, and one more only moved one.

### 3. A repeated heading line is imported as an installation

**Input.** Two inventories pasted one after the other, or the same one twice, in either mode:

    Computer,User,Program,Edition
    K1,Cy,Draw,2024
    Computer,User,Program,Edition
    K2,Di,Draw,2024

**Right answer.** Two people, two computers and two installations, or else a refusal that names line 3. Nobody has a program called Program on a computer called Computer.

**What it did.** The preview says "Adds 3 people, 3 computers and 3 installations", and the shortfall rises by 3. The heading becomes a person User, a computer Computer and an uncovered installation of Program Edition. The only hint is the preview's note that "Program will have these editions, oldest first: Edition."

### For the owner to decide

These look deliberate, or README.md names them, but each could hurt a user.

- **A fully licensed office can be shown as short.** In random offices with one program, 4 editions and overlapping purchases, the page warned that it "might cover" more in 0 of 20 offices of 50 people, 3 of 20 of 150, 5 of 20 of 300 and 11 of 20 of 1,000. The gap was real in all five that were looked into. The same records in another order took the shortfall from 3 to 0 (150 people, 15 purchases), from 5 to 0 (300, 20) and from 190 to 167 (1,000, 40). Only Overview has the warning, so forecasts, Uncovered and its export don't. Is that close enough to "the true shortfall"?
- **A user column under another heading is ignored without a word.** With `Computer,Username,Program,Edition`, every new computer is shared, so no per-person seat covers it. The preview only says that it adds 0 people. Should it say that there's no User column?
- **A user called Unknown is a person,** so one per-person seat covered three such computers, which hides a shortfall.
- **An edition such as 2021 LTSC goes after 2024,** as the newest, so a purchase of "2021 LTSC or older" counts 2024 as older. The preview lists the order.
- **An inventory that lists only one of a computer's two editions removes the other** in an update, as README.md warns. The dialog counts the removal, and doesn't repeat the warning.

### What else was tried, with nothing found

- About 900 random small offices with pins, in Chromium, each with one replacement, update, departure, change of user or change of edition, against a brute-force model written for this review. No purchase was overused or unsuited, each pinned installation had its purchase, each forecast matched its result, and each replacement kept the right editions and pins.
- Inventories with tabs, semicolons, quotes, inch marks, blank, short and long rows and a repeated column. An export with formula-like names and line breaks, read back as an update, changed nothing.
- Backups cut short or doubled, restoring over one's own work and undoing that, two tabs replacing each other's computer, full storage, a saved view of a removed program, and odd names, seats and dates.
- Size. With 40,000 installations of 2,000 programs, a reload took 10 s and an import's preview 6 s. With 1,300 purchases of one program, an edit took about 1 s. An import of 80,000 installations doesn't fit the browser's storage, and the page says that it wasn't saved.

## 2027-01-08, second review, of commit 595d05f

This one looked where the first didn't: what follows a failed save, two tabs, getting replaced work back, searches, and edits to purchases and pins. It found five bugs, each seen in the release build in Chromium. They're numbered on from the first review's, since README.md refers to those. The first three need a very large register.

The *large inventory* below has the usual heading, and then `PC-c,User c,Program p,1` for each c from 0 to 999 and each p from 0 to 79. That's 80,000 installations, which don't fit the browser's storage. 70,000 do.

### 4. Once the notice of a failed save is dismissed, later edits are lost without a word

**Input.** In an empty register, import the large inventory. The page says "Your changes couldn't be saved on this device." Press **Dismiss**. Add the purchase Order 7, with 1,000 seats for Program 0, and press **Save**. Reload.

**Right answer.** The purchase is saved, or the page says that it wasn't. The notice that she dismissed was about an earlier change.

**What it did.** The dialog closes, Order 7 is in the table, and the shortfall falls from 80,000 to 79,000. There's no notice or message, and the reload doesn't ask. Afterward Order 7 is gone. Further edits are just as silent, so she could lose a day's work. The same happens in the small office when something else has filled the storage.

### 5. After a failed save, Undo erases what another tab has saved

**Input.** In an empty register, import the large inventory, which isn't saved. In a second tab, add the person Cy, which says "Person saved." Wait 20 s, and press **Undo** in the first tab.

**Right answer.** Cy stays. README.md says that Undo lasts only until another tab's change, and the import is all that she asked to take back.

**What it did.** Undo is still offered, and removes Cy from the saved register and from the second tab, without a word. The second tab can't undo that, and a reload doesn't bring Cy back.

### 6. A slow edit overwrites what another tab saves meanwhile

**Input.** Open two windows on the small office. In one, fill in **Add person** with Cy. In the other, paste an inventory of 1,000 computers, each with 40 of 2,000 programs, and press **Add to register**, which takes about 3 s. After 2 s, press **Save** in the first.

**Right answer.** The register has both changes, or the page says which one wasn't saved. README.md lists two tabs at once as tested.

**What it did.** It says "Person saved.", and then Cy is gone, with no notice and no Undo in that window. That happened in all three tries. Once, with 20,000 installations and 0.3 s between the presses, it was the import that was lost. In the small office the presses have to be within about 20 ms, which one person couldn't do.

### 7. "Replace this register?" promises an undo that the page can take away

**Input.** In an empty register, import `K1,Cy,Draw,2024`. Choose **Data**, **Load the sample office** and **Replace**. The question says "You can undo that until you close or reload this tab." Leave that tab open, and in a second one unpin Quill Office 2019 on RECEPTION. Go back to the first.

**Right answer.** Undo brings her register back, or else the question doesn't promise that. She agrees to remove her only copy on the strength of that sentence. README.md gives the real limits, but the page doesn't.

**What it did.** Undo is disabled, and her register is gone for good. The second tab can undo only the unpinning. It's also gone after 100 edits to the sample in the same tab. Restoring a backup and starting an empty register ask the same question.

### 8. Searching for Shared finds no shared computer

**Input.** In the sample office, type `Shared` in the search of Computers or of Installations.

**Right answer.** The 3 computers, or the 7 installations, whose User column reads Shared. The search finds any other name in that column, and no filter picks out the shared ones.

**What it did.** It says "No results". So does a search of Installations for `Uncovered`, which five rows show under Covered by, though there is a filter for that.

### For the owner to decide

- **A departure's preview doesn't always say who gets a seat.** Ann's only computer is covered by Named, one per-person seat, and is handed to Bo. The preview says "1 freed, 0 spare after", and lists nothing that takes the seat. Should it say that the seat goes to Bo?
- **A difference that can't be seen makes another record in an import.** "Ann Lee" with a space, a no-break space and two spaces is three people, who need three per-person seats. A zero-width character after a listed computer's or program's name adds a second one. The preview counts them, and can't show why.
- **An inventory that's cut off in its last cell is accepted.** A file that ends `Bo-desk,Bo,Draw,20` adds the edition 20, as Draw's newest. The preview lists the editions.

### What else was tried, with nothing found

- About 2,300 steps through the page, in runs of up to 25, in 109 random offices: adding, editing and removing purchases, pinning, unpinning, installing, uninstalling, removing computers, reordering editions, imports and reloads, with 445 pairs of Undo and Redo. No purchase was overused or unsuited, no pin moved, each forecast matched, and nothing moved needlessly while the earlier assignment was still allowed. In the 88 offices of up to 6 people, the shortfall was always the least that a separate exact model found.
- Saving a view and exporting it, odd addresses, a refused change of edition, Ctrl+Z and Back with a dialog open, the keyboard in the list of computers, a departure whose heir another tab removes, and double clicks on dialogs' buttons at 15 screen sizes.
- Killing the browser a second after a save, going Back to the page after another tab's edit, and restoring a backup over an unreadable register. Files with a byte order mark are read, and those in UTF-16 or Windows-1252, or with lone CRs, are refused with a reason.
- Size, with purchases: up to 10,000 people, 900 purchases or 200 editions of a program. No edit took over 3 s.
