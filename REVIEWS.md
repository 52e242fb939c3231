# Reviews

## 2027-01-09, at 3885778

One bug, in dragging. I found none in the spec's three rules, or in merging.

### What I tried

All of it was done on the built site, in Chromium.

- 300 random sketches with plans, pins, ties and cards, against a model written for this review. It compared the four figures, cards' totals and overlaps, the moves offered, the order, 163 circles' suggestions, 282 merges (48 refused) and Undo. All agreed.
- 1,200 random clicks, drags and keys, with no panic. Double clicks, keys in dialogs and menus, and a merge by touch.
- Two tabs, full storage, an unreadable saved sketch, files that were cut short or edited, and the same file twice.
- Odd pasted lines, Markdown in names, one boundary inside another, and sketches of up to 1,000 boxes.

### Bug: a box can't be dragged into a service that lies inside its own

- **Input.** In the example, click Checkout, and then "Circle it alone". The new service's boundary lies inside Ordering's. Drag Inventory, and drop it inside the new boundary, even right on Checkout.
- **Right answer.** Inventory joins the service Checkout. README.md says to "drag a box from one service to another", and that dropping a box inside a boundary "puts it in that service". Emails, dragged from the monolith to the same spot, does join it.
- **What it did.** Inventory is drawn there, but stays in Ordering, with no notice. The figures stay at 7,673, 2, 2 and 3, and still count `Checkout calls Inventory` as crossing. All five spots that I tried did the same. The Service field in a box's details is another way to move it.
- **Also seen** with a box from the monolith, if the outer service is the newer. Inner has modules at (300, 220) and (500, 380), and Outer has them at the four corners from (0, 0) to (800, 600). A module dropped at (400, 300), in the middle of Inner, joins Outer.

### For the owner to decide

I saw each of these. Any may be what you want, but could hurt a user.

1. **Should a file with a misspelled inner key be refused?** Only the five outer keys are required. Save the example, and change every `home` to `hom`: it says "Opened the file", and all four figures are 0. A misspelled `is_pinned` or `plan` drops the pin or the event in the same way.
2. **Should a pasted line with a blank rate cell be refused?** In the example, `Cart calls Pricing 2`, a tab and `40` makes a box "Pricing 2". With nothing after the tab, it changes `Cart calls Pricing` from 700 to 2, and says "Read 1 wire."
3. **Should Enter merge when nothing has been typed?** Click Pricing, click "Merge into", and press Enter: Pricing is merged into Accounts, the first in the list. There's a notice, but Undo doesn't outlast a reload or another tab's change.
4. **Should a merge say that it splits an operation?** Merging Checkout into Payments splits "Place an order". The figure goes from 1 to 2, but the notice says only what was merged.
5. **Should a merge turn an event into a direct wire, or be refused?** The ticket has wires keep their plans. But if Desk calls Mailer as an event, and an operation ties Desk and Mail, merging Mailer into Mail makes it direct, with a notice. README.md records this choice.
6. **Should an arrow key in the Service field move the box at once?** Circle Emails alone, and name the service Comms. In Emails' Service field, press Up and then Down. Comms is gone, with no notice, and is no longer in the list.
7. **Should a rate be editable in place?** The field shows `3,200`, and adding a 0 gives `3,2000`. That's refused as not "a whole number from 0 to 1,000,000,000", and Enter puts 3,200 back.
8. **Should a large circle's suggestion prefer a quiet wire?** In a ring of 10 services, with one wire at 1/min and the rest at 90,000, it suggests the quiet one. In a ring of 11 it suggests one at 90,000, and says that the set may not be the smallest.
9. **How large a sketch should the Moves tab handle?** These are single runs with random wires, where nearly every box has a move. The page is frozen meanwhile.

   | Boxes | Wires | Services | Opening the tab | One Apply |
   |-|-|-|-|-|
   | 400 | 1,400 | 40 | 2 s | 5 s |
   | 1,000 | 3,000 | 100 | 27 s | 36 s |
   | 1,000 | 3,000 | 200 | 57 s | 69 s |

10. **Should a saved sketch that can't be read stay downloadable?** Any change to the example, even Tidy, ends its notice, and Undo doesn't bring that back. The text is still in the browser's storage, but the page has no way to get it out.
