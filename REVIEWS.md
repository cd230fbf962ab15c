# Reviews

## 2027-01-08, of f5d9dd8

### One bug: the notebook's sort buttons do nothing

- **Input:** In week 1, swallow the first three retorts, and open the *Notebook*. Under “Every retort”, press the heading “Units”.
- **Right answer:** The rows go in order of units, 2, 3, 4 or the reverse. “For”, “Subject”, “Units” and “Fate” are each a button with sort arrows, unlike “Day” and “Retort”, so the page offers to sort by them.
- **What it did:** The rows stayed 3, 2, 4, and the arrows didn't change. It's the same for all four headings, by a click, a second click, Enter or Space, and in a whole week's notebook. Nothing is lost, and the game isn't affected.

### For the owner to decide

README.md names each of these gaps, and each was seen on the page.

1. **A tab can go on unsaved with no warning in sight.** Fill the browser's storage, and make a move. Then free some room, and make a move in a second tab. The first tab never saves again, and once its warning is dismissed, later moves don't bring that back. A reload lost them all. Should the warning return?
2. **The line for the listener leaves out slights that have been aired,** though the ticket says “this week”. In week 35, swallowing everything, Pim hears about the dry towel (2 units) on Friday, and not the wet pans (4). That follows SPEC.md, and is README.md's open question.
3. **A ticket marked “Promised” can still bring its slight.** In week 19, say only the retorts to the magazine and the four o’clock start, and go home each evening. Wednesday's soufflé is marked, but sets off Credit first. The verdict of −1 hurts Bastien and cancels his promise. *How to play* warns of this, but the ticket on the rail doesn't.

### What was tried

All of it was on the built site, in Chromium, and nothing else went wrong.

- **The proved rules:** 200 weeks of random play, including 1 and 1000001, against a separate model in Python. That compared goodwill, filling, promises and hurt on 14,374 cards, every price, 454 speeches and all the endings. Each week was then reloaded, its notebook's speeches compared with their cards, and the first of them copied.
- **The ticket:** the line in each of its seven cases. At 1280 by 800, the longest wording of every two-accusation filling was put into the speech's card, and the éclairs' labels stayed in sight. That was in Liberation Serif, and wider fonts weren't tried.
- **Doing things twice:** double clicks and double taps through week 1, double clicks on the questions, held Enter and Space, modifier keys, and keys under each dialog.
- **Saves:** cut short, empty, outdated, with an unknown or refused move, and with 200,000 moves; storage that's full, blocked, or cleared or garbled under an open tab; a second tab that moves while a dialog is open; and leaving the page and coming back. A save that's edited by hand to week 0 or −5 just plays that week.
- **The rest:** fifteen entries in the week box, and two weeks played at each of six window sizes, from 320 by 568 up.
