# License Register

A page for an office's computer manager. It matches each installed program to a purchase that can cover it, moves flexible licenses around to make room, and shows the shortfall that's left. It has no server, and keeps the register in the browser.

It's written in Stet, whose pages are experimental. This one has only been tried in Chromium.

    stet run --watch    # serves it locally
    stet release        # writes it to site/dist, for a host that answers every path with index.html

## Using it

A first visit shows a sample office. **Start your own register** empties it and guides you through programs, purchases, people, computers and installations. You can also import a spreadsheet of what's installed, and later update the register to match a new one.

- **Overview** draws which purchases cover which editions, and offers a purchase for each gap.
- **Installations** has a pane for each one, which names the purchase that covers it or says why none does. Pin it there.
- **Uncovered** is a saved view of what's left. You can save your own views, and export any as CSV.
- **People** has **Remove…**, which previews the seats that a departure frees and who gets them.
- **Computers** has **Replace…**, which moves a computer's installations to its successor and removes it.
- **Undo** takes back up to 100 changes, until the tab is closed or reloaded, or another tab makes a change. **Data** downloads and restores backups. Before your own register is replaced, the page gives those limits and advises a backup.
- If the browser can't save a change, a notice says so. Once dismissed, it comes back with each change that can't be saved, including Undo, Redo and replacing the whole register. The next save that works keeps them all.
- If the saved register can't be read, the page offers it for download in place of the screens, and keeps it until you agree to replace it.

## Rules of coverage

- **Two editions on one computer take two per-machine seats.**
- **A per-person seat covers all of one person's computers, and never a shared one.**
- **An edit that would break a pin is refused,** with the reason, unless it's a departure or an update in which you agree to lose that pin. A pinned per-person seat goes with a computer that's handed on, away from the first person's other computers. Uninstalling ends a pin.
- **The page covers as many installations as it can,** so a per-person seat may move to someone with more computers. Pin what has to stay. Assignments are otherwise left alone, unless moving them frees a seat.
- **An edit leaves alone what it didn't touch.** If just as many can be covered while every untouched installation keeps its purchase, none of those loses coverage, and none moves unless that frees a seat. Covering more still comes first. An edit touches an installation if it changes its computer, edition, user or pin, or the purchase that covered it. The touched ones are left alone too, if that covers just as many.
- **After any edit, a small office's shortfall is the least possible,** and no office's is higher than a reload would show.
- **Licenses don't expire.** Remove a subscription when it ends.
- **There's no exact solver.** Where a better assignment may exist, the page warns that it "might cover up to N more".

## Rules of importing

An import with **Add only**, which is the default, adds what the register lacks, and its preview shows what that is. These rules don't reach back: a saved register opens with its editions and people as they were.

- **Years and versions are placed by number.** An edition named with exactly four digits is a year. Any other digits, or groups of digits joined by dots, are a version, and compare group by group, so 9, 9.0, 9.2, 9.10 and 10 are in order. A new year goes just before the program's first listed year that's greater, and a new version just before its first listed version that's greater.
- **A new edition goes last, as the newest, if none is greater or it's neither kind.** So a name such as 365 or Pro may need moving by hand, with **Edit name and editions**. Until then, a purchase of "Pro or older" covers every edition listed before it.
- **Some names mean no user.** Shared, Administrator, Admin, Guest, None, N/A and a lone "-", in any letter case, count as a blank cell, and the preview says which it found. If the register already has a person of that name, it still means that person.
- **Any other name is a person,** even one such as Reception, so one per-person seat can cover all of its computers. Leave a shared computer's user blank.
- **A new computer whose lines name two or more people is shared,** whatever their order, and the preview says so. Nobody is added to People for that computer alone, and a blank isn't a second person. A computer that's already listed keeps its user, and the preview says if a line named another.
- **A later line is a heading if Computer, Program and Edition are all among its cells,** as when two inventories are pasted together. It's skipped if its cells are the first line's, in the same order, and otherwise the inventory is refused with that line's number. Letter case, surrounding spaces and a byte order mark don't count.
- **A quote inside a cell is an ordinary character,** as in 27" iMac. A cell that begins with one has to be quoted as CSV requires, or the import is refused with the line's number.
- **A quoted cell after a space is refused,** as in `K1, "Shared"`. Taking the quotes as part of the name would add a person, and could hide a shortfall.

## Rules of updating

**Update to match** reads the same lines as **Add only**, adds what that would, and then follows these rules. A computer is *scanned* if any line names it, even one with no program, and a program is *reported* if any line names it.

**Warning: an inventory that lists only some editions of a program removes its other editions from the scanned computers.** So don't update from an inventory or an export that's filtered by edition, or else use **Add only**. The preview lists each removal.

- **A scanned computer loses each installation of a reported program that its lines don't list.** Its unreported programs are left alone, and the preview names them.
- **If exactly one edition of a program goes from a computer and exactly one comes, that installation changes edition,** and keeps a pin that still fits. Anything else is removals and additions.
- **A scanned computer goes to the one person that its lines name,** who is added if new. It becomes shared if they name several, and nobody is added for that alone.
- **If its lines name nobody, it keeps its user, unless one says Shared,** in any letter case, which makes it shared. As in an import, a person who is already called Shared is that person, and Shared beside one person's name isn't a second person.
- **Someone who loses their last computer stays in People,** and the preview names them.
- **A computer that wasn't scanned is kept, unless you tick it** for removal with its installations. A tick counts only while its computer is listed as missing.
- **A pin ends only if the preview lists it and you agree.** It's listed if its installation goes, if its purchase can't cover the new edition, or if that's per person and the computer becomes shared. If a per-person purchase's other pins would still need more seats than were bought, all of its pins on computers whose user changes are listed too.
- **If another pin joins the list, you have to agree again,** even if it was there earlier. One that leaves the list doesn't undo your agreement.
- **The preview counts and lists each change,** shows the shortfall before and after, and follows your ticks. If nothing would change, there's nothing to apply. One Undo takes back the whole update.
- **An update never changes a purchase or a saved view,** removes a person, program or edition, or reorders listed editions. Updating again from the same lines, in any order and with nothing ticked, changes nothing.

## Rules of replacing

**Replace…** in a computer's pane moves all of its installations to a successor, which is any other listed computer, and removes it. One Undo takes back the whole replacement.

- **The successor keeps its name and its user, and has each edition that either computer had, once.** An edition that both had becomes one installation, and different editions of a program stay side by side.
- **If only one of two that become one was covered, the one that remains counts as having had that purchase.** The message afterward counts it if it then moves or loses coverage.
- **Nothing else in the records changes.** The old computer's user stays in People, even with no computer left. Coverage is worked out again, as after any edit.
- **The dialog counts the old computer's installations,** as those that would move and those that the successor already has, and shows the shortfall before and after.
- **If another tab removes either computer, nothing is replaced.** If it renames the chosen successor, you choose again, and if it edits the old computer, you open the dialog again.
- **A pin goes with its installation.** So a pinned per-person seat goes to the successor's user, as it does with a computer that's handed on.
- **When two installations become one, it keeps the pin that either had.**
- **A replacement that can't keep every pin is refused,** and the dialog says why as soon as the successor is chosen. That's when a per-person pin would land on a shared computer, when a per-person purchase's pins would need more seats than were bought, or when the same edition is pinned to different purchases on the two computers. Unpin first, and then replace.

## Limits

- **A tab can overwrite another's change** if that's saved during a slow edit, such as a very large import, or by Undo after a failed save. Neither tab says so.
- **Searches don't find Shared or Uncovered,** though rows show those words. Use the Uncovered view for the second.
- **A user column under another heading,** such as Username, **is ignored,** so the new computers are shared.
- **Names that differ only in their inner spaces or in unseen characters are different names.** In an import, they add a second person, computer or program.

## What's proved

These hold for every register, whatever assignments were saved with it, and for every edit that's accepted.

1. **No purchase covers more people or machines than were bought.** Nor does one cover another program, a newer edition, an older edition that it doesn't allow, or a shared computer if it's per person. Newer and older go by the order in which the program lists its editions.
2. **No reassignment of per-machine seats would cover more installations,** with the pins kept and per-person coverage left where it is.
3. **No installation is uncovered while a seat that could cover it is free.** That's a spare seat of either kind, or a per-person seat that its user already has.
4. **Pins are never moved.** A pinned installation is covered by the purchase that it's pinned to. An edit can't make, move or drop a pin unless it names that pin or removes its installation.
5. **An edit removes just the installations, purchases and computers that it was asked to.** The others stay as they were, except the one that's being edited, and no purchase is added but the one that's entered. Rule 9 is for updates, and rule 11 for replacements. In any other edit:
   - An installation goes when it's uninstalled, when its program or computer is removed, or when its departing user's computer is wiped.
   - A purchase goes when it or its program is removed.
   - A computer goes when it's removed. A departing person's computer stays, and is handed on or shared as asked.
6. **The figures match the coverage that's shown.** The shortfall is the number of installations that no purchase covers. A purchase lists just what it covers. It uses a seat for each of those installations, or for each of their users if it's per person, and the rest are spare. An installation's pane is given every purchase that could cover it, and the truth about each that it lists: covering, spare, full or unsuited.
7. **"Might cover up to N more" is never too low.** If a program has that warning on Overview, no assignment that keeps rule 1 and the pins covers more than N more of its installations. If it has no warning, none covers more at all, with one gap: the page also leaves the warning out when its search says that it tried every way, and that search is only tested.
8. **An import or an update keeps the listed editions in order, and puts new years in order.** The listed editions all stay. A program's years end up oldest first, unless they were already out of order. Placing versions, such as 9.2, is only tested. **Add only** also changes no pin, and no listed computer's user.
9. **An update removes just what's out of date or ticked.** An installation of a reported program on a scanned computer goes or changes edition if no line lists it. A computer is missing just when no line names it, and if it's ticked, it goes with its installations. Every other installation and missing computer stays as it was, and a scanned computer keeps its name. Purchases and saved views are unchanged, and no person is removed. What it adds, which edition an installation changes to, and who gets a scanned computer are only tested.
10. **An update never makes or moves a pin, and ends just the agreed ones.** A pin is listed for your agreement if its installation goes or its purchase can no longer cover it. The only others that can be listed are per-person pins on computers that change user, when the seats would run out. That choice is only tested.
11. **After a replacement, the old computer is gone, and its successor has each edition that either had, once, and no other.** The successor keeps its name and user. Every other computer and what's installed on it stays as it was, as does every person, program, purchase and saved view.
12. **A replacement loses no pin.** Each edition that was pinned is still pinned to the same purchase, on the successor if it was on the old computer. No pin is made.

Where the proofs stop:

- **The shortfall isn't proved to be the least possible.** Handing out the per-person seats in another way may cover more, by as much as rule 7 allows. Only Overview warns of that, so look there before you buy.
- **Only a pin is proved to keep an installation with its purchase.** "Stays as it was" is about what you entered. That an edit leaves the other installations' coverage alone where it can is only tested.
- **Reading what you ask for, and drawing the answer, are only tested.** That includes reading a spreadsheet, and that a dialog passes on just the computers that you ticked and the pins that you agreed to lose, in an update or a departure.
- **Undo, Redo, the Data menu and Start your own register aren't edits.** They replace the whole register, pins included. The compiler checks that no other screen calls `store.replace_all`.
- The proofs don't show that a fair edit is accepted, or that the code always ends and never panics.
- What rules 5 and 9 say of computers relies on a new computer never getting a listed one's id, which is checked as it runs.

The claims are in site/src. engine/rules.stet states the rules of coverage, which are a claim on the `Coverage` that every screen reads. In register/, changes.stet states those about edits, inventory.stet those about imports, update.stet and update_pins.stet those about updates, and replacement.stet those about replacing.

## What's checked as it runs

Each edit, and each register that's read from storage or a backup, is refused if a pin doesn't fit, a record refers to a missing one, an id could be handed out again, a name is blank or repeated, or an installation is listed twice. The checks of pins, of repeated installations, and of installations', purchases' and computers' ids, are proved to miss nothing. The rest are tested, as is refusing a backup in which two editions share an id or an id is near overflowing.

## What's only tested

- **Who gets the per-person seats.** A search chooses that. Its shortfall equals the least that an exact model finds, in generated offices of up to 20 people, and after runs of every kind of edit to the sample and to offices of up to 6. Its effort is limited, so it can fall short for a large program with overlapping purchases, and the page then warns as in rule 7. It warned in 6 of 200 deliberately hard offices of 200 people. With many purchases it warns more often: in 3 of 20 offices with 150 people and 15 purchases, and in 11 of 20 with 1,000 people and 40 purchases. The warning can be real. One of those offices was shown 3 short when it could all be covered, and another 190 short when 167 was possible.
- That a search which says it tried every way has found the best, that its answer is forgotten when the program changes, and that N isn't needlessly high, however the seats are divided into purchases.
- **That a reload never lowers the shortfall,** or moves anything. That's checked after each edit of those runs, and in three offices of 200 people whose search is cut short.
- That saved assignments which might cover more are planned again when they're read.
- That assignments stay where they are when there's no reason to move them. In generated offices of up to 6 people, putting any of those who were moved back as they were would break rule 1, cover fewer or use more seats, and nobody loses coverage just to free a seat. Some other plan might still move fewer.
- **That an edit leaves alone what it didn't touch.** After each edit in runs of every kind, to the sample and to offices of up to 6 people, an exact model says whether that was possible, and with how few seats. The same limited search decides it on the page, so a large program with overlapping purchases could miss a way to leave them alone.
- That fair edits are accepted, that new records are added as entered, and what edits do to programs, people and views.
- The totals for each program, the headline's sums of spare seats and of N, and the reasons that a pane gives.
- All that the page draws, including the diagram, forecasts, the departure preview and saved views.
- That an import adds what it lists, and just where each new edition goes, which is compared with a model.
- That two inventories pasted together read as they do apart, or are refused at the second's heading.
- That the names for no user import just as a blank does.
- **Who gets an imported computer,** and that reordering the lines doesn't change it. Shuffled inventories are compared with a model. One step is proved: it blanks the user of just those computers whose lines name several people, and leaves no two lines that disagree. Adding computers and people from those lines is only tested.
- **That after an update each scanned computer has exactly the listed installations of the reported programs,** when one keeps its identity through a change of edition, who gets each computer, and each ended pin's reason. These are compared with a model, on generated offices of up to 6 computers that are full of pins. So is that an agreed update is accepted, and that a second from the same lines, shuffled and in other letter cases, changes nothing.
- An update's preview: its counts, lists and notes, the ticks, the agreement, and that hundreds of changes fit a phone.
- **That a replacement is refused only if a computer is gone or a pin can't be kept,** and the reason that's given. Every pair of computers is compared with a model, in generated offices of up to 5 computers that are full of pins.
- The dialog for replacing: its list, counts and forecast, what it does after another tab's change, and that it fits a phone.
- That each change that the browser couldn't save brings the notice, in generated runs of changes and dismissals.
- Saving, undo, two tabs at once, backups, reading a spreadsheet and export.

To check it all, run `stet prove --thorough` and `stet test --thorough --scripts`.

## The code

| In site/src/ | |
|-|-|
| engine/ | Licenses and installations as numbers. planner.stet proposes an assignment, holds.stet says who should stay put, moves.stet takes back needless moves, and the proved settle.stet decides. prices.stet proposes prices, from which the proved floor.stet works out a shortfall that can't be beaten. |
| register/ | The records, the changes to them, and what's worked out from them. Like the engine, it has no vars or views. |
| store.stet | Storage and undo. |
| ui/, forms/ | The screens and the dialogs. |

It uses Stet's look, data_table, panes, sortable, undo, uploads, icons, avatar, dialog, toasts, tabs, menus, tooltips, shortcuts and MultiSelect. It leaves out SearchableSelect, which is for forms that are read when they're sent, since these forecast at each choice. It draws its own notice of a failed save, since the storage slot's doesn't come back once it's dismissed, and a toast couldn't be taken away when a save works. Nothing here is a tree, code, a diff or a picture to zoom.
