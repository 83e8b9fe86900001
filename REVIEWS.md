# Reviews

## January 8, 2027, at de90993

**No bug found.** I drove the released page in Chromium, with its clock at March 3, 2027.

- **Cover:** 40 random sets of marks, stand-ins and plans, against a separate model. All 11,000 boxes
  agreed on who to call, the day to try and the call that can't wait. So did the tree's "No cover"
  counts, and the forecast and offers for 40 edits of a plan.
- **Search:** every name, in both orders and with "'s"; every title and duty; some 150 nicknames,
  slips, sentences and odd characters; and a paste of 3,000 words, which took 4 seconds.
- **Doing things twice or changing them:** double clicks on Save and Remove, editing a plan twice,
  editing it in two tabs, Back and Escape in the form, and discarding changes.
- **Edges:** full and damaged storage, dates typed key by key, the years 1 and 9999, midnight with
  the form open, far time zones, and a 366-day plan at a phone's size.

### For the owner to decide

Each of these follows a rule in README.md, but could hurt a user. The worst comes first.

1. **A call that can't wait often has no number.** On March 10, "seagrass" says only that the head
   of Science is away too, and has no cover. Over 2027, 494 of the 1,120 "No cover" boxes give
   nobody to call, on 132 days. Should the call go on to someone else? README.md asks this too.
2. **A polite word can drop a person, with no notice.** "A keeper called Kenji or Zoe" lists both.
   "A keeper called Kenji or Zoe, thanks" lists only Kenji Watanabe, since "Zoe, thanks" becomes a
   whole guess. Should the page say when a word that it doesn't know has spoiled a guess?
3. **A profile can hide the warning about unreadable changes.** Save a plan, cut the last character
   off the saved text, and reload with the profile open, in a window 390 wide. The profile covers
   the notice, and says "Nothing is planned." Flip its Away switch, and the old changes are replaced
   and the notice goes, without ever having been seen. Should the profile warn too?
4. **A hyphen hides a duty.** "Wi-Fi" lists William Okafor and Wilhelmina de Vries, and not
   Oluwaseun Bello, who looks after "wifi". "e-mail" finds nobody. Should the joined word be tried?
5. **"Head of operations" lists only Catherine Ashby,** the Head of Purchasing, while the new line
   says that Chukwuemeka Eze heads Operations. The ticket kept searches as they were. Should a head
   be found as one?
6. **Removing a plan asks nothing and can't be undone,** and the next plan's Remove moves under the
   pointer. A double click or tap removes one plan, but two separate clicks remove two.

I also tried the limits of "or" and of accidental matches that the owner has settled, such as "Bill
Hartley or Priya" and "who will fix the printer". They're as README.md says.

### What's called proved

In a scratch copy, each of these slips in the search left all 197 claims proved. README.md now calls
those two steps only tested.

- `matches_for` in loosening.stet searches for just the first whole guess.
- `Word.is_beside_or` in query.stet forgets the word before "or", so that it can be left out.
