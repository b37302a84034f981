# License Register

A page for an office's computer manager. It matches each installed program to a purchase that can cover it, moves flexible licenses around to make room, and shows the shortfall that's left. It has no server, and keeps the register in the browser.

It's written in Stet, whose pages are experimental. This one has only been tried in Chromium.

    stet run --watch    # serves it locally
    stet release        # writes it to site/dist, for a host that answers every path with index.html

## Using it

A first visit shows a sample office. **Start your own register** empties it and guides you through programs, purchases, people, computers and installations. You can also import a spreadsheet of what's installed.

- **Overview** draws which purchases cover which editions, and offers a purchase for each gap.
- **Installations** has a pane for each one, which names the purchase that covers it or says why none does. Pin it there.
- **Uncovered** is a saved view of what's left. You can save your own views, and export any as CSV.
- **People** has **Remove…**, which previews the seats that a departure frees and who gets them.
- **Undo** takes back up to 100 changes, until a reload or another tab's change. **Data** downloads and restores backups.

## Questions that the spec leaves open

- **Does one per-machine seat cover two editions on the same computer?** Here it doesn't, since some licenses forbid that. Each installation takes a seat, which may overstate the shortfall.
- **What does a per-person seat cover?** All of one person's computers, and never a shared one.
- **What if an edit would break a pin?** It's refused, with the reason. A pin goes with its installation, so handing a computer to someone else takes a pinned per-person seat along, and uninstalling ends the pin.
- **Who goes without?** The page covers as many installations as it can, so a per-person seat may move to someone with more computers. Pin what has to stay. Assignments are otherwise left alone, unless moving them frees a seat.
- **Do licenses expire?** Not here. Remove a subscription when it ends.

## What's proved

These hold for every register. site/src/engine/rules.stet states them, and they're a claim on `Coverage`, which every screen reads.

1. **No purchase covers more people or machines than were bought.** Nor does one cover another program, a newer edition, an older edition that it doesn't allow, or a shared computer if it's per person.
2. **No reassignment of per-machine seats would cover more installations,** with the pins kept and per-person coverage left where it is.
3. **Pins are never moved.** A pinned installation is covered by the purchase that it's pinned to. An edit can't alter a pin unless it names that pin or removes its installation. Undo, Redo and the Data menu replace the whole register, pins included.

The proofs are about calls that return. They don't show that the code always ends, or never panics.

## What's only tested

- **Who gets the per-person seats.** A search chooses that, and in generated small offices its shortfall equals the least that brute force finds. Its effort is limited, so it can fall short for a large program with many overlapping purchases. The page then says how many more might be covered, which is also only tested.
- That assignments stay where they are when there's no reason to move them.
- That fair edits are accepted, and do what they say.
- All that the page shows: counts, explanations, the diagram, forecasts, the departure preview and saved views.
- Saving, undo, two tabs at once, backups, import and export.

To check it all, run `stet prove --thorough` and `stet test --thorough --scripts`.

## The code

| In site/src/ | |
|-|-|
| engine/ | Licenses and installations as numbers. planner.stet proposes an assignment, and the proved settle.stet decides. |
| register/ | The records, the changes to them, and what's worked out from them. Like the engine, it has no vars or views. |
| store.stet | Storage and undo. |
| ui/, forms/ | The screens and the dialogs. |

It uses Stet's look, data_table, panes, sortable, undo, uploads, icons, avatar, dialog, toasts, tabs, menus, tooltips, shortcuts and MultiSelect. It leaves out SearchableSelect, which is for forms that are read when they're sent, since these forecast at each choice. Nothing here is a tree, code, a diff or a picture to zoom.
