# Reviews

## 2027-01-08, of f5d9dd8

### One bug: the notebook's sort buttons do nothing

- **Input:** In week 1, swallow the first three retorts, and open the *Notebook*. Under “Every retort”, press the heading “Units”.
- **Right answer:** The rows go in order of units, 2, 3, 4 or the reverse. “For”, “Subject”, “Units” and “Fate” are each a button with sort arrows, unlike “Day” and “Retort”, so the page offers to sort by them.
- **What it did:** The rows stayed 3, 2, 4, and the arrows didn't change. It's the same for all four headings, by a click, a second click, Enter or Space, and in a whole week's notebook. Nothing is lost, and the game isn't affected.

### For the owner to decide

README.md names each of these gaps, and each was seen on the page.

1. **A tab can go on unsaved with no warning in sight.** Fill the browser's storage, and make a move. Then free some room, and make a move in a second tab. The first tab never saves again, and once its warning is dismissed, later moves don't bring that back. A reload lost them all. Should the warning return?
2. **The line for the listener leaves out slights that have been aired,** though the ticket says “this week”. In week 35, swallowing everything, Pim hears about the dry towel (2 units) on Friday, and not the wet pans (4). That follows SPEC.md, and is README.md's open question.
3. **A ticket marked “Promised” can still bring its slight.** In week 19, say only the retorts to the magazine and the four o’clock start, and go home each evening. Wednesday's soufflé is marked, but sets off Credit first. The verdict of −1 hurts Bastien and cancels his promise. *How to play* warns of this, but the ticket on the rail doesn't.

### What was tried

All of it was on the built site, in Chromium, and nothing else went wrong.

- **The proved rules:** 200 weeks of random play, including 1 and 1000001, against a separate model in Python. That compared goodwill, filling, promises and hurt on 14,374 cards, every price, 454 speeches and all the endings. Each week was then reloaded, its notebook's speeches compared with their cards, and the first of them copied.
- **The ticket:** the line in each of its seven cases. At 1280 by 800, the longest wording of every two-accusation filling was put into the speech's card, and the éclairs' labels stayed in sight. That was in Liberation Serif, and wider fonts weren't tried.
- **Doing things twice:** double clicks and double taps through week 1, double clicks on the questions, held Enter and Space, modifier keys, and keys under each dialog.
- **Saves:** cut short, empty, outdated, with an unknown or refused move, and with 200,000 moves; storage that's full, blocked, or cleared or garbled under an open tab; a second tab that moves while a dialog is open; and leaving the page and coming back. A save that's edited by hand to week 0 or −5 just plays that week.
- **The rest:** fifteen entries in the week box, and two weeks played at each of six window sizes, from 320 by 568 up.

## 2027-01-08, of 286757a: a second look

This looked where the review above didn't. The code hasn't changed, so the sort buttons still do nothing.

### One small bug: in a wider font, a busy evening hides the éclairs' amounts

- **Input:** Use a computer whose only fonts are DejaVu, so that the page falls back to its plain `serif` and `sans-serif`. (Here, `FONTCONFIG_FILE` gave Chromium just those.) At 1280 by 800, play week 24 to Thursday evening, swallowing every retort and going home each night.
- **Right answer:** README.md says, “However many topics and apologies there are, the éclairs’ names and amounts stay in sight at 1280 by 800.” It names no font.
- **What it did:** All four names and amounts were cut off by the bottom of the window, and ended at 815 pixels. Only the tops of their letters showed until the page was scrolled. They overran on 177 of 2,219 evenings, and on none of them in the Liberation fonts. The page's first choices, for Macs and Windows, aren't on this machine, and weren't tried.

### For the owner to decide

1. **Mimi can say “I’m hurt” when she isn't.** In week 167, swallow everything and go home each evening. On Thursday she answers, “Well, that’s just a fib, and I’m hurt.” The same card gives +1 and her promise, and that evening offers no apology to her. The rules are followed, but “hurt” is the game's own word, and somebody who's hurt can't hold a promise. It's rare: 3 of the 178 times that she said it. Should the line change?
2. **Typing in the week box adds to the suggested number.** The box opened with 316895 and the cursor at its end, so typing 15 and Enter was refused, as 31689515. Should typing replace the suggestion?

### What was tried

All of it was on the built site, in Chromium.

- **The drawing and the closing tally,** which the tests only sample: weeks 1 to 400 of random play, or 29,669 cards, against a separate model. Each dollop's culprit and order, the empty places, each lump's hardness, the splats, the number of “Hardened overnight” lines and the tally all matched.
- **Fonts:** the tests' three long speeches and 150 others leave the éclairs' labels in sight in DejaVu, and with the browser's text size at 20 pixels. At 24 the page has to be scrolled. Week numbers of six and seven digits fit.
- **A card that's replaced under the player:** 780 saves from a second tab, most with the same week and number of moves as the one before, but different choices. Each page read just as it did in ordinary play. An open notebook also followed another tab's fresh start.
- **Keys:** after a click on the wall or the counter, after closing each dialog, and on the number pad. On a French layout, 1 and 2 need Shift.
- **Short windows:** two weeks at each of five sizes, checking that each new card's top is in sight. At 844 by 340, three of 135 cards began 20 to 44 pixels above the window. At the other sizes, none was more than 20 above.
- **The rest:** dark mode, forced colors, the notebook on a phone and in print layout, and a clipboard that refuses.
