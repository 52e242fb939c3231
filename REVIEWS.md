# Reviews

## 2027-01-09, at 3885778

One bug, in dragging. I found none in the spec's three rules, or in merging.

### What I tried

All of it was done on the built site, in Chromium.

- 300 random sketches with plans, pins, ties and cards, against a model written for this review. It compared the four figures, cards' totals and overlaps, the moves offered, the order, 163 circles' suggestions, 282 merges (48 refused) and Undo. All agreed.
- 1,200 random clicks, drags and keys, with no panic. Double clicks, keys in dialogs and menus, and a merge by touch.
- Two tabs, full storage, an unreadable saved sketch, files that were cut short or edited, and the same file twice.
- Odd pasted lines, Markdown in names, one boundary inside another, and sketches of up to 1,000 boxes.

### Bug: a box can't be dragged into a service that lies inside its own

- **Input.** In the example, click Checkout, and then "Circle it alone". The new service's boundary lies inside Ordering's. Drag Inventory, and drop it inside the new boundary, even right on Checkout.
- **Right answer.** Inventory joins the service Checkout. README.md says to "drag a box from one service to another", and that dropping a box inside a boundary "puts it in that service". Emails, dragged from the monolith to the same spot, does join it.
- **What it did.** Inventory is drawn there, but stays in Ordering, with no notice. The figures stay at 7,673, 2, 2 and 3, and still count `Checkout calls Inventory` as crossing. All five spots that I tried did the same. The Service field in a box's details is another way to move it.
- **Also seen** with a box from the monolith, if the outer service is the newer. Inner has modules at (300, 220) and (500, 380), and Outer has them at the four corners from (0, 0) to (800, 600). A module dropped at (400, 300), in the middle of Inner, joins Outer.

### For the owner to decide

I saw each of these. Any may be what you want, but could hurt a user.

1. **Should a file with a misspelled inner key be refused?** Only the five outer keys are required. Save the example, and change every `home` to `hom`: it says "Opened the file", and all four figures are 0. A misspelled `is_pinned` or `plan` drops the pin or the event in the same way.
2. **Should a pasted line with a blank rate cell be refused?** In the example, `Cart calls Pricing 2`, a tab and `40` makes a box "Pricing 2". With nothing after the tab, it changes `Cart calls Pricing` from 700 to 2, and says "Read 1 wire."
3. **Should Enter merge when nothing has been typed?** Click Pricing, click "Merge into", and press Enter: Pricing is merged into Accounts, the first in the list. There's a notice, but Undo doesn't outlast a reload or another tab's change.
4. **Should a merge say that it splits an operation?** Merging Checkout into Payments splits "Place an order". The figure goes from 1 to 2, but the notice says only what was merged.
5. **Should a merge turn an event into a direct wire, or be refused?** The ticket has wires keep their plans. But if Desk calls Mailer as an event, and an operation ties Desk and Mail, merging Mailer into Mail makes it direct, with a notice. README.md records this choice.
6. **Should an arrow key in the Service field move the box at once?** Circle Emails alone, and name the service Comms. In Emails' Service field, press Up and then Down. Comms is gone, with no notice, and is no longer in the list.
7. **Should a rate be editable in place?** The field shows `3,200`, and adding a 0 gives `3,2000`. That's refused as not "a whole number from 0 to 1,000,000,000", and Enter puts 3,200 back.
8. **Should a large circle's suggestion prefer a quiet wire?** In a ring of 10 services, with one wire at 1/min and the rest at 90,000, it suggests the quiet one. In a ring of 11 it suggests one at 90,000, and says that the set may not be the smallest.
9. **How large a sketch should the Moves tab handle?** These are single runs with random wires, where nearly every box has a move. The page is frozen meanwhile.

   | Boxes | Wires | Services | Opening the tab | One Apply |
   |-|-|-|-|-|
   | 400 | 1,400 | 40 | 2 s | 5 s |
   | 1,000 | 3,000 | 100 | 27 s | 36 s |
   | 1,000 | 3,000 | 200 | 57 s | 69 s |

10. **Should a saved sketch that can't be read stay downloadable?** Any change to the example, even Tidy, ends its notice, and Undo doesn't bring that back. The text is still in the browser's storage, but the page has no way to get it out.

## 2027-01-09, second review, at 5240071

Three bugs: in "Add a wire", in the order of two circles, and in typing tabs. The code hasn't changed since the review above, so its bug and questions are still open.

### What I tried

All of it was done on the built site, in Chromium, where the first review hadn't looked.

- 200 random sketches, against a model of the printed text that's only tested. It compared 906 moves' gains, costs and warnings, 548 steps' counts and rates, the same steps in the Markdown, badges, circles' lists and marks, and 370 services' own lists. All agreed.
- Tidy, a paste and 114 Applies on 40 sketches. No two boxes overlapped, no pinned box moved, and each saved file matched its sketch.
- The search fields, the list of all wires, typing after each gesture, and odd names across a reload. Also 205 changes and Undo, Back after another tab's change, a pinch during a drag, and a phone on its side.
- Large pastes. 1,000 boxes and 3,000 lines took 2 s, and 2,000 boxes and 8,000 lines took 18 s.

### Bug 1: "Add a wire" adds a different wire from the one typed, and can't find some at all

- **Input.** In the example, click Payments. In "Add a wire", type `Payments reads payments`, and press Enter.
- **Right answer.** It adds that wire, which was typed in full, and the figures don't change. A module and its table often share a name, as these do.
- **What it did.** It listed a read of all eight tables, and added the first, `Payments reads users`. The traffic went from 7,188 to 7,288, and the services in a circle from 2 to 3. In the same field, `Emails calls Payments` adds `Payments calls Emails`, which is the opposite dependency.
- **In a larger sketch, the wire isn't listed.** In a blank one, paste the 30 lines from `Mod1 writes tab1 1` to `Mod30 writes tab30 1`, and then `Orders reads orders 5`. Type `Orders writes orders` in the details of either box. It offers 30 other wires, and not that one. Nor did any shorter text that I tried find it. The Wire tool and pasting are other ways to add it.

### Bug 2: of two circles that are ready, the far busier can go first

- **Input.** In a blank sketch, paste these lines. Circle each of C, D, A and B alone, and open the Order tab.

      A calls B 1
      B calls A 1
      Web calls B 90000
      C calls D 10
      D calls C 10

- **Right answer.** C and D go first. The tab says that where there's a choice, "smaller and quieter steps go first". Both steps have two services and two boxes, and neither depends on anything.
- **What it did.** Step 1 is A and B, which "Cuts 3 wires, 90,002/min". Step 2 is C and D, which "Cuts 2 wires, 20/min". The Markdown has the same order. Each circle is still listed together.

### Bug 3: the paste dialog asks for tabs, but its Tab key types spaces

- **Input.** In "Paste wires", type `Meter reads calls Billing 5`. It's refused, with "Put tabs between the four parts". Type it again, and press Tab between the four parts.
- **Right answer.** It adds a call from "Meter reads" to Billing, as README.md says, and as it does if the tabs come from elsewhere.
- **What it did.** Each Tab typed two spaces, and the line was refused with the same advice. Shift, Ctrl or Alt with Tab gave no tab either. It can also misread a line with no warning: `Cart calls Tax`, Tab, `1 200` makes a box "Tax 1".

### For the owner to decide

I saw each of these in the example.

11. **Should the Boxes field put first the name that was typed?** In Catalog's details, type `Payments` and press Enter. The table payments moves, and not the module, which splits "Take a payment". One Backspace in the empty field sends stock to the monolith.
12. **Should a read that's drawn beside a write ask for its rate?** With Wire, drag from orders to Checkout. Unlike a lone wire's, its rate field doesn't take the focus. So typing `250` leaves it at 100, and Backspace deletes both the read and the write.
13. **Should a new service's Name take the focus, as a new box's or operation's does?** After a loop with Circle, the letters are shortcuts. Typing `Fulfilment` names nothing, and its `l` runs Tidy on the whole sketch.
14. **Should opening one wire let Delete take others?** Collapse Ordering, and open `Cart calls Pricing` from "List all wires". The details are of "Ordering → Ordering", and Delete removes all six wires inside it, with no notice.
15. **Should a box that's dropped on a card get a free spot?** Collapse Billing, drop Emails and then Shipping on the middle of its card, and expand it. One box hides the other.
