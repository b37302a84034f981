# License Register

License Register is a web page that tells an office's computer manager how many software licenses she is short of. She enters what was bought and what is installed. The page matches each installation to a purchase that can cover it, and moves flexible licenses around to make room. The installations that are left over are the *shortfall*.

The page has no server, and keeps the register in the browser. It's written in Stet, whose pages are experimental, and it has only been tried in Chromium.

## Find your first shortfall

Run `stet run --watch` in this folder, and open the address that it prints.

1. A first visit shows a sample office. Press **Start your own register** to empty it.
2. Under the list of first steps, press **import it**. Paste these lines, and press **Add to register**. Lobby has no user, so it's a shared computer.

   ```
   Computer,User,Program,Edition
   Ann-desk,Ann,Draw,2020
   Ann-laptop,Ann,Draw,2024
   Bo-desk,Bo,Draw,2024
   Lobby,,Draw,2020
   ```

   Nothing has been bought yet, so Overview says "4 installations have no license".
3. Go to **Purchases**. For each of these rows, press **Add purchase**, fill in the form and press **Save**.

   | Name | Program | Also covers older editions | Seats | Counted |
   |-|-|-|-|-|
   | Named | Draw 2024 | ticked | 1 | Per person |
   | Old | Draw 2020 | not ticked | 1 | Per machine |

4. Go back to **Overview**, which now says "1 installation has no license". It draws which purchases cover which editions. Below that, "Draw 2024 is 1 short" names Bo-desk, and offers to add a purchase for it.
5. Go to **Installations** to see why. Named covers both of Ann's computers, and Old covers Lobby, so nothing is left for Bo-desk.

From there, you can do these things:

- Open an installation to see which purchase covers it, or why none does. You can *pin* it to a purchase there, so that it's never moved.
- Open **Uncovered**, which is a saved view of what's left. You can save your own views, and export any as CSV.
- Press **Remove…** in a person's pane to preview the seats that their departure frees, and who gets them.
- Press **Import** on Installations, and choose **Update to match**, to bring the register up to date from a new inventory.
- Press **Replace…** in a computer's pane to move its installations to another computer.
- Download or restore a backup from the **Data** menu.

## What's proved and what's only tested

The page's rules follow, and each is under one of two labels.

- **Proved** means that Stet's prover has shown it for every register, whatever assignments were saved with it, and for every edit that's accepted.
- **Only tested** means that it held in the cases that the tests try. Those include generated imports, and updates and replacements in offices of five or six computers, which are compared with slow, plain models. Anything that isn't listed as proved is only tested.

The proofs are about the records and the coverage that's worked out from them. They don't cover reading what you ask for, or drawing the answer. So it's only tested that a spreadsheet is read rightly, that a dialog passes on just the ticks and agreements that you gave, and that the screens, previews and exports show the right things. Nor do the proofs show that a fair edit is accepted, or that the code always ends and never panics.

### Coverage

**Proved**

- **No purchase covers more people or machines than were bought.** A per-machine seat covers one installation, so two editions on one computer take two. One per-person seat can cover all of one person's computers, and never a shared one.
- **A purchase covers only its own program and edition,** and older editions if it allows that. Older goes by the order in which the program lists its editions.
- **A pinned installation is covered by the purchase that it's pinned to.**
- **No installation is uncovered while a seat that could cover it is free.** That's a spare seat of either kind, or a per-person seat that its user already has.
- **No reassignment of per-machine seats would cover more,** with the pins kept and per-person coverage left where it is.
- **The figures match the coverage.** The shortfall counts just the uncovered installations. A purchase lists just what it covers, and its used and spare seats follow from that list. An installation's pane is given every purchase that could cover it, and the truth about each that it lists: covering, spare, full or unsuited.
- **"Might cover up to N more" is never too low.** If a program has that warning on Overview, no assignment that keeps the purchases' terms and the pins covers more than N more. If it has no warning, none covers more at all, with one gap: the page also leaves the warning out when its search says that it tried every way, and that search is only tested.

**Only tested**

- **The page covers as many installations as it can,** so a per-person seat may move to someone with more computers. Pin what has to stay. After any edit, a small office's shortfall is the least possible. That's compared with an exact model in offices of up to 20 people, and through runs of edits to the sample and to offices of up to 6.
- **Otherwise, assignments stay where they are.** An edit *touches* an installation if it changes its computer, edition, user or pin, or the purchase that covered it. If just as many can be covered while every untouched installation keeps its purchase, none of those loses coverage, and none moves unless that frees a seat. The touched ones are left alone too, if that covers just as many. This is compared with a model in the sample and in offices of up to 6 people. Some other plan might still move fewer.
- **A reload never lowers the shortfall after an edit, or moves anything.** Saved assignments that might cover more are planned again when they're read.
- N isn't needlessly high, however the seats are divided into purchases. The totals for each program, the headline's sums and the reasons that a pane gives are also only tested.

**Warning: the shortfall may not be the least possible.** There's no exact solver, and the search that hands out per-person seats has limited effort. For a large program with overlapping purchases, it can cover too few, or move an installation that could have stayed. Only Overview warns that more might be covered, so look there before you buy.

It warned in 6 of 200 deliberately hard offices of 200 people, in 3 of 20 with 150 people and 15 purchases, and in 11 of 20 with 1,000 people and 40 purchases. The warning can be real. One of those offices was shown 3 short when it could all be covered, and another 190 short when 167 was possible.

### Editing

In these rules, "stays as it was" is about what you entered, and not about which purchase covers it.

**Proved**

- **No edit makes, moves or ends a pin,** unless it names that pin or removes its installation, as uninstalling does. So an edit that would break a pin is refused, unless it's a departure or an update in which you agree to lose that pin.
- **A purchase stays as it was,** unless you edit it, remove it or remove its program. None is added but the one that you enter.
- **An installation stays as it was,** unless you change its edition or remove it. It goes when it's uninstalled, when its program or computer is removed, or when its departing user's computer is wiped.
- **A computer stays as it was,** unless you edit it or remove it, or its user departs. Then it stays listed, and is handed on or shared as you asked.

Updates and replacements have their own rules for installations and computers, below. What's proved of computers, here and in an update, relies on a new computer never getting a listed one's id, which is checked as the page runs.

**Only tested**

- A refused edit says why. New records are added as entered, and edits to programs, people and views do as asked.
- **A pinned per-person seat goes with a computer that's handed on,** away from the first person's other computers.

### Importing

**Add only**, which is the default, adds what the register lacks, and its preview shows what that is. These rules don't reach back: a saved register opens with its editions and people as they were.

**Proved**

- **Add only leaves each listed computer with its user.**
- **An import or an update keeps every listed edition, in its order.** A program's years end up oldest first, unless they were already out of order. A year is an edition that's named with exactly four digits.

**Only tested**

- **A new year goes just before the program's first listed year that's greater,** and a new version just before its first listed version that's greater. Any digits but a year, or groups of digits joined by dots, are a version. Versions compare group by group, so 9, 9.0, 9.2, 9.10 and 10 are in order.
- **A new edition goes last, as the newest, if none is greater or it's neither kind.** So a name such as 365 or Pro may need moving by hand, with **Edit name and editions**. Until then, a purchase of "Pro or older" covers every edition listed before it.
- **Some names mean no user.** Shared, Administrator, Admin, Guest, None, N/A and a lone "-", in any letter case, count as a blank cell, and the preview says which it found. If the register already has a person of that name, it still means that person.
- **Any other name is a person,** even one such as Reception, so one per-person seat can cover all of its computers. Leave a shared computer's user blank.
- **A new computer whose lines name two or more people is shared,** whatever their order, and the preview says so. Nobody is added to People for that computer alone, and a blank isn't a second person. The preview also says if a line gave a listed computer another user.
- **A later line is a heading if Computer, Program and Edition are all among its cells,** as when two inventories are pasted together. It's skipped if its cells are the first line's, in the same order, and otherwise the inventory is refused with that line's number. Letter case, surrounding spaces and a byte order mark don't count.
- **A quote inside a cell is an ordinary character,** as in 27" iMac. A cell that begins with one has to be quoted as CSV requires, or the import is refused with the line's number.
- **A quoted cell after a space is refused,** as in `K1, "Shared"`. Taking the quotes as part of the name would add a person, and could hide a shortfall.

### Updating

**Update to match** reads the same lines as **Add only**, adds what that would, and then follows these rules. A computer is *scanned* if any line names it, even one with no program, and otherwise it's *missing*. A program is *reported* if any line names it.

**Warning: an inventory that lists only some editions of a program removes its other editions from the scanned computers.** So don't update from an inventory or an export that's filtered by edition, or else use **Add only**.

**Proved**

- **A scanned computer loses each installation of a reported program that its lines don't list.** That installation goes or changes edition. The computer keeps its name, and its other installations stay as they were.
- **A missing computer and its installations stay as they were, unless you tick it.** Then they all go. A tick counts only while its computer is missing.
- **An update changes no saved view, and removes no person or program.** Someone who loses their last computer stays in People.
- **A pin is listed for your agreement if it can't be kept.** That's when its installation goes, when its purchase can't cover the new edition, or when that's per person and the computer becomes shared. The only others that can be listed are per-person pins on computers that change user. Just the agreed pins end.

**Only tested**

- **A scanned computer gets each installation that its lines list.** If exactly one edition of a program goes from it and exactly one comes, that installation changes edition, and keeps a pin that still fits. Anything else is removals and additions.
- **A scanned computer goes to the one person that its lines name,** who is added if new. It becomes shared if they name several, and nobody is added for that alone.
- **If its lines name nobody, it keeps its user, unless one says Shared,** in any letter case, which makes it shared. A person who is already called Shared is still that person, and Shared beside one person's name isn't a second person.
- **If a per-person purchase's remaining pins would need more seats than were bought,** all of its pins on computers whose user changes are listed too.
- **If another pin joins the list, you have to agree again,** even if it was there earlier. One that leaves the list doesn't undo your agreement.
- **The preview counts and lists each change,** shows the shortfall before and after, and follows your ticks. It names the unreported programs that are left alone, and the people who are left with no computer. If nothing would change, there's nothing to apply.
- **Updating again from the same lines changes nothing,** in any order and with nothing ticked.

### Replacing a computer

A computer can be replaced by any other listed computer, which is its *successor*.

**Proved**

- **The old computer is gone, and its successor has each edition that either had, once, and no other.** So an edition that both had becomes one installation, and different editions of a program stay side by side.
- **Nothing else in the records changes.** The successor keeps its name and its user. The old computer's user stays in People, even with no computer left.
- **A pin goes with its installation,** so a pinned per-person seat goes to the successor's user. When two installations become one, it keeps the pin that either had.

**Only tested**

- **If only one of two that become one was covered, the one that remains counts as having had that purchase.** Coverage is then worked out again, as after any edit, and the message counts that installation if it moves or loses coverage.
- **A replacement is refused only if a computer is gone or a pin can't be kept.** A pin can't be kept when a per-person one would land on a shared computer, when a per-person purchase's pins would need more seats than were bought, or when the same edition is pinned to different purchases on the two computers. The dialog says why as soon as the successor is chosen. Unpin first, and then replace.
- **The dialog counts the old computer's installations,** as those that would move and those that the successor already has, and shows the shortfall before and after.
- **If another tab removes either computer, nothing is replaced.** If it renames the chosen successor, you choose again, and if it edits the old computer, you open the dialog again.

### Saving and undoing

Each edit, and each register that's read from storage or a backup, is checked as the page runs. Undo, Redo, the Data menu and **Start your own register** aren't edits. They replace the whole register, pins included, and the compiler checks that no other screen calls `store.replace_all`.

**Proved**

- **The check never misses** a pin that doesn't fit, an installation that's listed twice, or an installation, purchase or computer whose id could be handed out again.

**Only tested**

- **It also refuses** a record that refers to a missing one, a name that's blank or repeated, and a program or person whose id could be handed out again. A backup is refused if two editions share an id, or if an id is near overflowing.
- **Undo takes back up to 100 changes,** until the tab is closed or reloaded, or another tab makes a change. A whole update or replacement is one change. Before your own register is replaced, the page gives those limits and advises a backup.
- **If the browser can't save a change, a notice says so.** Once dismissed, it comes back with each change that can't be saved, including Undo, Redo and replacing the whole register. The next save that works keeps them all.
- **If the saved register can't be read,** the page offers it for download in place of the screens, and keeps it until you agree to replace it.

## Limits

- **Licenses don't expire.** Remove a subscription when it ends.
- **A tab can overwrite another's change** if that's saved during a slow edit, such as a very large import, or by Undo after a failed save. Neither tab says so.
- **Searches of the tables don't find Shared or Uncovered,** though rows show those words. Use the Uncovered view for the second.
- **A user column under another heading,** such as Username, **is ignored,** so the new computers are shared.
- **Names that differ only in their inner spaces or in unseen characters are different names.** In an import, they add a second person, computer or program.

## Working on the code

Run `stet prove --thorough` and `stet test --thorough --scripts` to check it all. `stet release` writes the page to site/dist, for a host that answers every path with index.html.

The code is in site/src.

- **engine/** treats licenses and installations as numbers. planner.stet proposes an assignment, and begins by saying how assignments are kept in place. The proved settle.stet then decides, by the claims in rules.stet. prices.stet proposes prices, from which the proved floor.stet works out a shortfall that can't be beaten.
- **register/** has the records, the changes to them, and what's worked out from them. Like the engine, it has no vars or views. The claims about edits start in changes.stet, and go on in departure.stet, inventory.stet, update.stet, update_pins.stet and replacement.stet. words.stet has the page's common words.
- **store.stet** has storage and undo, **ui/** the screens, and **forms/** the dialogs.
- **The tests' shared helpers** are in engine/examples.tests, ui/steps.tests, and register/'s office.tests, edits.tests, answers.tests, drawn_offices.tests and drawn_runs.tests. Keep each spec function and slow model apart from the code that it checks, however alike they look.

The page uses Stet's look, data_table, panes, sortable, undo, uploads, icons, avatar, dialog, toasts, tabs, menus, tooltips, shortcuts and MultiSelect. It leaves out SearchableSelect, which is for forms that are read when they're sent, since these forecast at each choice. It draws its own notice of a failed save, since the storage slot's doesn't come back once it's dismissed, and a toast couldn't be taken away when a save works. Nothing here is a tree, code, a diff or a picture to zoom.
