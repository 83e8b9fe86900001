# Who Can Help Today

This is a staff directory for the made-up Saltmarsh Aquarium. You type what you remember of a
colleague, and it tells you who to call. It forgives half-remembered names, narrows by department,
and follows stand-ins until it finds somebody who is at work. It's a web page with no server,
written in Stet, whose pages are experimental.

## Find the Bill in Purchasing

Start the page from this folder, with Node 22.15 or later:

    stet run --watch

Say that you need someone in purchasing called Bill, or possibly Will. Open
<http://127.0.0.1:8080/?date=2025-12-10>, and type this in the search box:

    someone in purchasing called Bill, or possibly Will

The page lists one person, with a box beside him that says who to call:

    William Okafor
    On holiday, back on Mon, Dec 22, 2025
    Senior Buyer: purchase orders, new suppliers, frozen fish
    “bill” and William can be the same name

    Covering on Wed, Dec 10, 2025
    Tomás Ibáñez Buyer
    Ext. 250 Email
    Passed on by Priya Raman (also away).

The address chooses the day, so you get this answer whatever today is. Click "Back to today" to
see who can help now.

From there you can choose a department, another day, or just the people who are in, covered or
without cover. The bar under each day shows how those three divide. Click a name for a profile,
which has the whole chain of stand-ins and four weeks of cover. In it you can mark someone as away,
give them another stand-in, or plan their time away.

## The rules

### Searching

You can type parts of a name, a team or a responsibility in any order, or a whole sentence. Every
word has to match, apart from filler such as "someone", "called" or "do".

- A name is exact whatever its case, accents or apostrophes, and "Bill's" is read as "Bill".
- A nickname has to be spelled as it's listed, so "Lizzy" finds nobody.
- A near spelling is one slip in four to seven letters, or two in more. From five letters on, it can
  also be one slip from the start of a word.
- Two typed words may match one word of a name. "Bill Hill" shows Bill Hartley as almost exact, and
  his card says that "hill" is close to Bill.
- A head is searched for as if "Head of" their department were among their duties. Their card and
  profile add that to their title, unless the title says just that.
- A hyphen separates words, unless the typed word without its hyphens is a whole word of anyone's
  title, duties or teams. So "Wi-Fi" is "wifi", and "first-aid" is two words. A word whose parts are
  all names is never joined.
- A filler word that's typed alone is searched for, since "the" may be the start of Theodore.
- A name that's also filler is always the name, so with an Or on the staff, "Bill or Will" would
  find nobody. A test keeps such names out of the sample.

**The list goes by tier:** an exact name, an almost exact one, a nickname, part of a name, a team or
responsibility, and a near spelling. Within a tier the closer fit comes first, and ties go from A to
Z. Being away doesn't lower anyone's rank.

**"Or" offers several guesses.** A slash does the same, though a slash alone lists everyone. Filler
never counts as a word here.

- When every side has two or more words, each is a whole guess, as in "Bill Hartley or Anne-Marie
  Dubois". A person is listed if they match every word of a side. They appear once, ranked and
  explained by the side that fits them best, or by the first of two that fit equally well.
- Whole guesses share no words. "A buyer called Bill or Will Abernathy" lists Will Abernathy too,
  though he isn't a buyer.
- If any side has a single word, only the words next to "or" are alternatives, and every other word
  has to match, as in "purchasing, Bill or Will". So "Bill Hartley or Priya" looks for a Bill who is
  also a Hartley or a Priya, and omits Priya with no notice. A hyphenated name counts as two words,
  so "Al-Farsi or Okafor" omits Okafor.
- A side with no words isn't a side. "Bill Smith or something" answers as "Bill Smith" does, and
  "Bill or something or Priya" as "Bill or Priya" does.
- A comma is never an "or". "Bill, Will or Phil in purchasing" is two whole guesses, so it lists
  Bills and Wills from any department.

**Unknown words are left out only when a search finds nobody** in the whole company, whatever the
chosen department, day and availability. Each word that matches nobody by itself is dropped, unless
it's next to "or", and the search is made again as if it hadn't been typed. That can leave a side of
"or" with a single word.

- If that finds people, they're listed below a notice of the words that were left out, and every
  count and bar goes by this list. The notice stays even if the filters hide them all.
- If only filler is left, or there's still nobody, the page says that nobody matches, and offers
  each word that finds somebody by itself.
- An unknown word that stays spoils its guess, with no notice, even if it's just a polite one. "Mr
  Okafor or Mr Hartley" finds nobody, "Mr Bill Hartley or Will Okafor" finds only William Okafor,
  and "A keeper called Kenji or Zoe, thanks" finds only Kenji.
- A word that matches anyone, even by accident, stays. "My laptop is broken, ask Bill" finds nobody,
  since no Bill looks after laptops. Nor do "who will fix the printer" and "is it Bill", because of
  Will and IT.
- What a word means plays no part. "Not Bill" lists the Bills, and says that "not" was left out.

### Who is away, and who to call

"Today" is the visitor's own date, and a page that's left open follows it. What the page says about
a day never depends on when you ask.

- Leave, a day off, a mark and a plan all count as away. The aquarium opens every day, and everyone
  has two days off a week.
- The sample's leave has fixed dates, in leave.csv. The two parental leaves happen once. All the
  rest repeats every 56 days, earlier and later and without end, so there's always something to see.
- Each person has at most one stand-in on a day, who may be outside the chosen department. The page
  follows that day's chain of stand-ins to the first person who is at work.
- A chain that just stops, or goes in a circle, has no cover. Two people who name each other are
  only a circle on a day when both are away.
- Under "No cover", the box says why, gives the first later day when the person is in or covered,
  and names who to call then.

**If it can't wait,** a line under "No cover", in the box and in the profile, says who to call, with
their extension and email link. That's the head of the top department above the first team in the
person's profile, whichever department is chosen. Only top departments have heads.

- It goes by the chosen day, and by your changes and plans, as a chain does.
- If the head is away, the line names whoever covers for them, and says so.
- If the head has no cover, which is common in the sample, the line says that and names nobody. A
  head's own box has no line then, since it says "No cover" already.
- Whoever is named isn't covering for the person, who still has no cover in every count, bar,
  calendar and forecast.

### Planning time away

A plan has a first and a last day, a reason, and a stand-in for those days, or "As usual". It never
repeats, and counts as one change.

- It's refused if a date is missing or has a year before 1000, if it ends before it begins, if it's
  longer than 366 days, or if it shares a day with another of that person's plans. It may overlap
  their leave, marks and days off.
- The form gives the reason for a refusal as soon as the dates are typed, and has no forecast or
  offers until they're mended. "Save plan" and "Cancel" stay in view while the rest scrolls.
- On its days the person is away for its reason, and their Away switch is locked. Its stand-in takes
  the place of their own in every chain. An earlier day's "back on" and "Try … on" look ahead, so a
  plan can move those dates too.
- The forecast compares saving with what's saved now. It lists who loses cover, who gains it, and
  the plan's days on which the person has none either way. It never prevents saving.
- "Who to ask" offers up to three colleagues who share a department with the person and are at work
  on one of the days. They go by the deepest department shared, then the fewest days with no cover,
  then the most days at work, and then from A to Z. A department's depth is the number of
  departments above it, and the company itself isn't one.
- Removing a plan asks no question, and a mark that was under it shows again.
- If another tab changes or removes the plan that you're editing, the form says so, and saving adds
  a new plan. So an edit never overwrites something that you haven't seen.

### Saved changes

Your marks, stand-ins and plans are one value in the browser's ordinary storage. A killed browser
can lose its last minute, and one of two tabs that save at the same instant can lose its change.

- A mark on a past day still counts as a change, since past days can be chosen.
- A change under a name that nobody has is taken to be about someone who has left. It's counted, but
  changes nothing. A stand-in who has left is nobody, and editing a plan that names one begins with
  "As usual".

There are two warnings. Each is above the list, and at the top of a profile and of the form, whose
contents scroll below it. Neither can be dismissed.

- **While a change is unsaved,** as when the storage is full, the page says that closing or
  reloading will lose it. That goes when a later change is saved, which saves the earlier ones too,
  or when the unsaved ones are undone. If another tab saves meanwhile, this one won't overwrite
  that. It keeps its answers and its warning, and saves nothing until it's reloaded or its changes
  are discarded.
- **If any part of the saved text can't be read,** none of it is included. The page says so, and
  that a new change will replace it all, until you save one or discard your changes. A tab that's
  open when the damage is done warns at once, but goes on including the changes that it had read,
  and its next change saves them again.
- Text is unreadable even if it just has a field that the page doesn't know, or a plan that the form
  would refuse or couldn't make, such as one with another reason or with the person as their own
  stand-in. A plan whose only fault is a year before 1000 still opens.

### The address and the screen

- The address holds the search, the filters, the day and the open profile. /index.html leads to /,
  and keeps all of those. A date that can't be read means today.
- Opening a profile and closing it are each a step that Back undoes. `/` goes to the search box.
- The list, a profile and the form fit any screen from 320 wide, with no text cut off.
- High-contrast mode isn't supported.

## What's proved, and what's only tested

    stet prove --thorough    # proves the claims
    stet test --thorough     # runs the tests, which need Chromium

The proofs are about the functions in site/src/rules, and hold for any company. They don't rule out
a panic: what the compiler can't prove safe, such as that a person is in the company, is checked as
the page runs.

**The page around those functions is only tested.** That takes in what it draws and passes to them,
its buttons, its address, its date, its storage and warnings, and the loading of the sample. The
tests compare it with answers worked out by hand, run random changes while the storage fills, frees
and is damaged, and measure its fit in Chromium, for every person on a few days. The sample's leave
is checked on every day from 2026 to 2036, and three days are asked about before, on and after them.

**What counts as a match is only tested** too. That's cutting text into words, ignoring case,
accents and "'s", gathering a person's words, and recognizing a nickname, part of a name, a near
spelling or a word of someone's work. The proofs about searching all start from those.

**These are proved of reading a search** (query, hyphens, filler, guessing, loosening):

- A hyphenated word gives its joined form when the rule says so, and otherwise each of its parts.
  Any word that wasn't typed is a word of someone's work or teams. A search that's all names, or in
  which no hyphen hides such a word, has just the typed words.
- A sentence then loses just the filler that isn't anybody's name, unless it's a single word. The
  rest is divided into guesses as the rules for "or" say.
- Nothing is left out of a search that finds somebody. Any other is made again without the unknown
  words that may go, and each that's left out is reported, was typed and matches nobody.

Only tests check that a joined word's parts are dropped, what's on the filler list, that the words
which stay are those next to "or", and the words that are offered when nobody matches.

**These are proved of the list** (matching, search, listing, branches):

- It has everyone who matches all of a guess that the search is given, nobody else and nobody twice,
  each by the guess that fits them best.
- If you type just words of someone's name, in any order, they're listed, and anyone above them
  answers to all of those words too.
- People whose name has every word of a guess come first, and then those whose name has some word of
  a guess that they match. Of two alternatives, either will do. An exact word of a name, with no
  nickname or slip in the rest, comes before any name that needed one.
- It goes by tier, then by fit, and then by the company's order. Filters and headings keep that
  order, each person is under their own tier's heading, and no heading comes twice.
- A word fits someone who has all of it in their work or teams more closely than someone who hasn't,
  unless it's that other person's name, nickname or part of their name. A head's own work has every
  word of "Head of" their department.
- A department lists and counts, once each, just the matches in it or in a team at any depth below
  it who pass the availability filter. A day's bar counts those that choosing the day would list,
  and its three parts add up to the count under "All".

Only tests check that the search is given all of a sentence's guesses, that the first of two equal
ones counts, and that people answer only to their own name and to joined forms such as "devries".
Only tests check that the sample is from A to Z, and that those in it who have every word of a
title, a duty or a department lead their tier.

**These are proved of who to call** (schedule, cover, urgent):

- Whoever is suggested is the first along the day's chain who is at work, and so is never away. "In"
  is for just those at work, and a person covers for just the others whose chain ends at them.
- Following a chain always ends. A group who are all away and name only each other have no cover,
  and "No cover" is never the answer while the chain leads to someone who is in.
- Leave takes in just its own dates and their repeats, and someone is back on their next working
  day, if they have one. The day to try, and who to call then, are as the rule says. With no plans,
  that's whoever in the chain is back first.
- A call that can't wait is for just those with no cover who have a head. It goes to the one that
  the rule says, and never to someone who is away or to the person themselves.

Only tests check the reason for an absence on a day with no plan, and who the sample's heads are.

**These are proved of changes and plans** (changes, plans, forecast, offers):

- A person is away on just their usual days and those of their marks and plans. Their own stand-in
  is the usual one unless you chose another, and nobody if that one has left. A change touches no
  other change, and nobody's name, teams or place in the company's order.
- Two sets of changes count as the same just when they have the same marks, stand-ins and plans, in
  any order. That's how the page tells that nothing is unsaved.
- A plan is accepted just when the rule allows, counting no clash with the one that it replaces, and
  is saved as it was filled in. Nobody ever has two plans for one day. A missing date or a short
  year is reported just when it's the first fault.
- On a plan's days its person has its reason, and its stand-in or else their own, as changed.
  Saving, editing or removing it changes nobody else's days or stand-in, and no absence or chain
  outside its days, old and new. Removing a plan that was just added undoes it exactly.
- Every plan that can be saved has a forecast, with just the people and days that the rule says. The
  people are in the company's order, each once, and their days go by date, in ranges that couldn't
  be joined.
- Those who are offered are the best three by the rule, or all who qualify if there are fewer, and
  their days at work are counted rightly.

Only tests check the writing and reading of the saved text, which other reason a refusal gives, and
that everyone in the sample is saved under a name of their own, which is never the empty one that
stands for Nobody. A department's depth and an offer's days with no cover are only tested too,
though the offers' order goes by them. Random plans are compared with a slow model for those, and
for their forecasts and chains.

## The code

`stet release` writes the site to site/dist. Each file's styles and tests are beside it.

| In site/src | What it has |
|-|-|
| rules/ | Plain functions and their claims, with no vars or views |
| sample/ | The company, as three CSV files |
| state.stet | Today's date, and the company as the visitor has changed it |
| saving.stet | The changes in the browser's storage, and whether they're being kept |
| app.stet, views/ | The page and its parts |
| visits.tests, screens.tests | What the page's tests share, to use it and to check its fit |
| rules/fixtures.tests, rules/saved_text.tests | What tests use to make a company or saved text |

A test has 30 seconds for each run. The few that need longer say why, beside `set_time_limit`.

The page uses Stet's look, tree_view, dialog, tooltips, shortcuts, avatar and icons, but not these:

- data_table would let a column be sorted, which would break the ranking. Plans, offers and
  forecasts are short lists in a fixed order.
- combobox needs a list of options, but the results are the page itself and hold links. A stand-in
  is one of 54 names, for which the browser's own select is enough.
- panes would add nothing, since the tree needs no resizing, and folds away on a phone.
- tabs switch between panels, but the availability buttons filter one list.
- toasts come and go, but each change shows at once where it's made, and a warning has to stay and
  cover nothing.
