# Reviews

## January 8, 2027, at de90993

**No bug found.** I drove the released page in Chromium, with its clock at March 3, 2027.

- **Cover:** 40 random sets of marks, stand-ins and plans, against a separate model. All 11,000 boxes
  agreed on who to call, the day to try and the call that can't wait. So did the tree's "No cover"
  counts, and the forecast and offers for 40 edits of a plan.
- **Search:** every name, in both orders and with "'s"; every title and duty; some 150 nicknames,
  slips, sentences and odd characters; and a paste of 3,000 words, which took 4 seconds.
- **Doing things twice or changing them:** double clicks on Save and Remove, editing a plan twice,
  editing it in two tabs, Back and Escape in the form, and discarding changes.
- **Edges:** full and damaged storage, dates typed key by key, the years 1 and 9999, midnight with
  the form open, far time zones, and a 366-day plan at a phone's size.

### For the owner to decide

Each of these follows a rule in README.md, but could hurt a user. The worst comes first.

1. **A call that can't wait often has no number.** On March 10, "seagrass" says only that the head
   of Science is away too, and has no cover. Over 2027, 494 of the 1,120 "No cover" boxes give
   nobody to call, on 132 days. Should the call go on to someone else? README.md asks this too.
2. **A polite word can drop a person, with no notice.** "A keeper called Kenji or Zoe" lists both.
   "A keeper called Kenji or Zoe, thanks" lists only Kenji Watanabe, since "Zoe, thanks" becomes a
   whole guess. Should the page say when a word that it doesn't know has spoiled a guess?
3. **A profile can hide the warning about unreadable changes.** Save a plan, cut the last character
   off the saved text, and reload with the profile open, in a window 390 wide. The profile covers
   the notice, and says "Nothing is planned." Flip its Away switch, and the old changes are replaced
   and the notice goes, without ever having been seen. Should the profile warn too?
4. **A hyphen hides a duty.** "Wi-Fi" lists William Okafor and Wilhelmina de Vries, and not
   Oluwaseun Bello, who looks after "wifi". "e-mail" finds nobody. Should the joined word be tried?
5. **"Head of operations" lists only Catherine Ashby,** the Head of Purchasing, while the new line
   says that Chukwuemeka Eze heads Operations. The ticket kept searches as they were. Should a head
   be found as one?
6. **Removing a plan asks nothing and can't be undone,** and the next plan's Remove moves under the
   pointer. A double click or tap removes one plan, but two separate clicks remove two.

I also tried the limits of "or" and of accidental matches that the owner has settled, such as "Bill
Hartley or Priya" and "who will fix the printer". They're as README.md says.

### What's called proved

In a scratch copy, each of these slips in the search left all 197 claims proved. README.md now calls
those two steps only tested.

- `matches_for` in loosening.stet searches for just the first whole guess.
- `Word.is_beside_or` in query.stet forgets the word before "or", so that it can be left out.

## January 8, 2027, a second review, at 6e41ed5

**One small bug, in the layout on narrow phones.** I found no wrong answer about who to call. I drove
the released page in Chromium, with its clock at March 3, 2027, and looked where the first review
didn't. Phones were emulated, with touch.

- **Stale answers:** 1,500 random clicks, edits and presses of Back and Forward. After every third,
  the list, counts, bars and profile were just those of a fresh tab at the same address.
- **Storage:** blocked, full and then freed, and cleared by another tab. A tab that was frozen, or
  left and brought back by Back, caught up with another tab's change.
- **Addresses and keys:** 23 odd addresses, the tree and the stand-in by keyboard, composed accents,
  300 quick presses of "A week later", opening a profile straight after typing, and double taps on
  "Plan time away".
- **Screens:** widths from 280 to 1280, a phone on its side, dark mode, high contrast and six locales.
- **Search:** some 110 more lists of names, initials, misspelled nicknames and sentences.

### The bug

**On a narrow phone the list is wider than the screen, and the profile opens partly off it.**

- **Input:** on a phone 320 wide and 700 high, type "payslips" and open Anne-Marie Dubois.
- **Right answer:** the card and the profile fit the screen. The page has a layout for phones, and
  its own test is called "on a small phone everything fits", but searches only for "bill".
- **What it did:** the page is 372 wide. The profile begins 52 pixels in, and its Close button and
  most of the calendar's Sundays are off the right edge.
- **Elsewhere:** at 360 wide, the list with nothing typed runs up to 17 pixels off the edge, on 349
  of the 365 days that can be chosen in 2027. At 390 it fits on all of them, but is 407 wide when
  today is December 31, 2026. The figures depend on the font.
- **In a test:** after `open_tab("/?q=payslips&date=2027-03-03")` and `tab.resize(340, 700)`,
  `tab.overflows_horizontally(css("html"))` is true.

### For the owner to decide

The first review's six questions are still open. These are new, and the worst comes first.

1. **A failed save is reported only once.** With the browser's storage full, flip an Away switch,
   and a notice says that the changes couldn't be saved. Dismiss it and save a plan. The plan is
   listed, with no new notice, and is gone after a reload. At 390 by 800 the notice covers "Save
   plan" and "Cancel", so it has to be dismissed to reach them. Should the page go on saying that
   changes aren't being kept?
2. **A list of three names loses its department.** "Bill, Will or Phil in purchasing" puts Bill
   Hartley and Will Abernathy above William Okafor, with no notice, though only he is in Purchasing.
   "Bill, Will" is read as one whole guess. "Kenji, Zoe or Siobhan" finds nobody. Should commas
   before an "or" count as "or"?
3. **A nickname has to be spelled as it's listed.** "Lizzy", "Debby", "Vickie" and "Maggy" find
   nobody, and nor does "Bil Okafor". Should a nickname be allowed a slip, or be half typed?
4. **In high contrast, the calendar doesn't show cover.** With forced colors, Robert Müller's days
   with no cover look just like his days at work, apart from today and the chosen day. The other
   days' bars go, and the chosen day's number is white on pale blue. Should that mode be supported?
