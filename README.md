# Who Can Help Today

A staff directory for the made-up Saltmarsh Aquarium. It forgives half-remembered names, narrows by
department, and follows stand-ins until it finds somebody who is at work. It's a web page with no
server, written in Stet, whose pages are experimental.

    stet run --watch    # serves it at http://127.0.0.1:8080 (needs Node 22.15 or later)
    stet test           # the page's tests need Chromium
    stet prove
    stet release        # writes the site to site/dist

## Using it

- **Type what you remember** of a name, a team or a responsibility, in any order. A sentence works
  too: "someone in purchasing called Bill, or possibly Will". `/` goes to the search box.
- **The box beside each person says who to call,** or why there's no cover, and then the first later
  day when they're in or covered, who to call on it, and who to call if it can't wait.
- **Choose a department,** a day, or just the people who are in, covered or without cover. The bar
  under each day shows how those three divide on that day.
- **Click a name** for the whole chain of stand-ins and four weeks of cover. There you can mark
  someone as away, give them another stand-in, or plan their time away. Those changes stay in your
  browser.

The address holds the search, the filters, the day and the open profile. /index.html leads to /,
and keeps all of those. Opening a profile and closing it are each a step that Back undoes.

## When it can't wait

Under "No cover", in the box and under the chain in a profile, a line says who to call if it can't
wait, with their extension and email link. That's the head of the top department above the first
team that the person's profile lists, whichever department is chosen in the tree. Only top
departments have heads, and they're in departments.csv.

- It goes by the chosen day, and by your changes and plans, as a chain does.
- If the head is away, the line names whoever covers for them, and says so.
- If the head has no cover, the line says that, and the call goes no further. A head's own box has
  no line then, since it says "No cover" already.
- Whoever is named isn't covering for the person. They still have no cover in every count, bar,
  calendar and forecast.
- A head is searched for as if "Head of" their department were among their duties. Their card and
  profile add that to their title, unless the title says just that.

## The sample's leave

Leave has fixed dates, which are in leave.csv. The two parental leaves happen once. All the rest
also repeats every 56 days, earlier and later and without end, so there's something to see whenever
the page is opened. The Bill in Purchasing is away in the week of March 1, 2027, but is at work in
most weeks.

## Planning time away

A plan has a first and a last day, a reason, and a stand-in for those days, or "As usual". It's
refused if a date is missing or has a year before 1000, if it ends before it begins, if it's longer
than 366 days, or if it shares a day with another of that person's plans. It may overlap their
leave, marks and days off.

- **On its days** the person is away for its reason, and their Away switch is locked. Its stand-in
  takes the place of their own in every chain. It never repeats, and counts as one change.
- **The forecast** compares saving with what's saved now. It lists who loses cover and who gains it,
  and the plan's days on which the person still has none. It never prevents saving.
- **Who to ask** offers up to three colleagues who share a department with the person and are at
  work on one of the days. They go by the deepest department shared, then the fewest days with no
  cover, then the most days at work, and then from A to Z.
- **"Save plan" and "Cancel"** stay in view while the rest of the form scrolls.

Where the ticket was silent:

- The form says why it would refuse the dates as soon as they're typed. Until they're mended it has
  no forecast and no offers, even if all that's wrong is a day shared with another plan.
- A department's depth is the number of departments above it. The company itself isn't one.
- Removing a plan asks no question. A mark that was under it shows again.
- If another tab changes or removes the plan that you're editing, the form says so, and saving adds
  a new plan. So an edit never overwrites something that you haven't seen.
- If a plan's stand-in has left, the person has none on its days. Editing it begins with "As usual".

## When changes aren't kept

While any change is unsaved, as when the browser's storage is full, a warning says so, and that
closing or reloading the page will lose it. It's above the list, and at the top of a profile and of
the form, whose contents scroll below it. It can't be dismissed. It goes when a later change is
saved, which saves the earlier ones too, or when the unsaved ones are undone.

## The limits of saved changes

- They're one value in the browser's ordinary storage. A killed browser can lose its last minute,
  and one of two tabs that save at the same instant can lose its change.
- If another tab saves after this one has failed to, this one won't overwrite that. It keeps its own
  answers and its warning, and saves nothing until it's reloaded or its changes are discarded.
- If the saved text is damaged while a tab is open, that tab warns at once, but goes on including
  the changes that it had read. Its next change saves them again.
- A mark on a past day still counts as a change, since past days can be chosen.
- A change that's saved under a name that nobody has is taken to be about someone who has left, and
  not to be damaged. It's counted, but changes nothing.
- A saved plan that the form would refuse makes all the changes unreadable, unless it just has a
  year before 1000. So does one with a reason that the form doesn't offer, or with the person as
  their own stand-in.

## How a sentence is read

No rule can read every sentence as it was meant, so these are simple. Every word has to match, apart
from filler such as "someone", "called" or "do".

**"Or"**, for which a slash will do too:

- When every side has two or more words, not counting filler, each side is a whole guess, whatever
  its length: "Bill Hartley or Anne-Marie Dubois". A person is listed if they match every word of at
  least one side. They appear once, ranked and explained by the side that fits them best, or by the
  first of two that fit equally well.
- Otherwise only the words next to "or" are alternatives, and every other word has to match:
  "purchasing, Bill or Will".
- An "or" with nothing but filler before it, or nothing but filler after it, joins nothing, and is
  plain filler. So "Bill Smith or something" answers as "Bill Smith" does.

**A hyphen** separates words, unless the typed word without its hyphens is a whole word of anyone's
title, duties or teams. So "Wi-Fi" is "wifi", and "first-aid" is two words. A word whose parts are
all names is never joined.

**Words that the directory doesn't know:**

- When a search finds nobody in the whole company, each word that matches nobody by itself is left
  out, and the search is made again as if it hadn't been typed. A word next to "or", not counting
  filler, is a guess, and stays.
- If that finds people, they're listed below a notice of the words that were left out. The
  department counts, the day bars and the availability counts go by this list.
- If only filler is left, or there's still nobody, the page says that nobody matches, and offers
  each word that finds somebody by itself.
- The chosen department, day and availability never decide which words are left out.

**The limits:**

- Whole guesses share no words. "A buyer called Bill or Will Abernathy" lists Will Abernathy too,
  though he isn't a buyer.
- One side with a single word changes how all are read. "Bill Hartley or Priya" looks for a Bill who
  is also a Hartley or a Priya, so it omits Priya, with no notice. Leaving a word out can shorten a
  side in this way.
- "Anne-Marie" counts as two words, so "Al-Farsi or Okafor" omits Okafor.
- An unknown word that stays spoils its guess. "Mr Okafor or Mr Hartley" finds nobody, and "Mr Bill
  Hartley or Will Okafor" finds only William Okafor.
- A word that matches anyone, even by accident, stays. "My laptop is broken, ask Bill" finds nobody,
  since no Bill looks after laptops. Nor do "who will fix the printer" and "is it Bill", because of
  Will and IT.
- Two typed words may match one word of a name. "Bill Hill" shows Bill Hartley as almost exact, and
  his card says that "hill" is close to Bill.
- A name that's also filler is always the name, so with an Or on the staff, "Bill or Will" would
  find nobody. A test keeps such names out of the sample.
- A comma is never an "or". "Bill, Will or Phil in purchasing" is two whole guesses, so it lists
  Bills and Wills from any department. A polite word that isn't filler, such as "thanks", is a word
  like any other.
- A nickname has to be spelled as it's listed, so "Lizzy" finds nobody.
- What a word means plays no part: "not Bill" lists the Bills, and says that "not" was left out.

## The rules that it keeps

The proofs are about the functions in site/src/rules, and hold for any company. Three gaps apply to
all of the rules below:

- The page around those functions is only tested: what it draws, what it passes to them, its
  buttons, its storage, the days that it offers and the loading of the sample. The page tests
  compare its lists, counts, chains and bars with answers worked out by hand.
- What counts as a match is only tested. That's cutting text into words, ignoring case, accents and
  a typed "'s", and recognizing a nickname, part of a name, a near spelling or a word of someone's
  work.
- The proofs don't rule out a panic. What the compiler can't prove safe, such as that a person is in
  the company, is checked as the page runs.

**An exact name ranks above a nickname or a near spelling** (search.stet, listing.stet).

- Proved, from the typed text to the list: if you type just words of someone's name, in any order,
  they're listed, and anyone above them has all of those words in their name too.
- Proved, among those who are listed: people whose name has every word of a guess come first, then
  those whose name has some word of a guess that they match, and then the rest. A search with no
  "or" is one guess, and of two alternatives such as "Bill or Will", either will do.
- Proved: someone with an exact word of their name, and no nickname or slip in the rest of it, comes
  before anyone whose name needed a nickname or a near spelling.
- Only tested: that a name has no words but its own, and joined forms such as "devries".

**The closest match comes first, and ties go from A to Z** (search.stet, listing.stet).

- Proved: the list goes by tier: an exact name, an almost exact one, a nickname, part of a name, a
  team or responsibility, and a near spelling. Within a tier, the closer fit comes first, and ties
  go from A to Z if the company's own list does. Filters and headings keep that order. Each person
  is under their own tier's heading, and no heading comes twice.
- Proved: a word fits someone who has all of it in their work or teams more closely than someone who
  hasn't, unless it's that other person's name, nickname or part of their name.
- Proved: a head's own work has every word of "Head of" their department.
- Only tested: gathering the other words from titles, duties and departments; that for each of those
  in the sample, the people who have every word lead their tier; and that the sample is from A to Z.

**Whole guesses list just the people who match all of one, each once** (query.stet, search.stet).

- Proved: the words are divided into guesses as "How a sentence is read" says. None is lost, added
  or put on the wrong side of "or".
- Proved: the search lists everyone who matches every word of a guess that it's given, nobody else,
  and nobody twice. So half of one guess and half of another is never enough. A person is ranked and
  explained by the guess that fits them best.
- Only tested: that the search is given all of a sentence's guesses, and that the first of two
  equally good ones explains a person.

**A search that finds somebody is never loosened, and no word but filler is left out silently**
(query.stet, loosening.stet, listing.stet).

- Proved: once its hyphens are read, a sentence loses just the filler words that aren't anybody's
  name. A word that's typed alone is kept.
- Proved: a hyphenated word is joined if that makes it a word of someone's work or teams, unless
  its parts are all names. Otherwise each part is kept. A search with no word to join is unchanged.
- Proved: if the words as typed find somebody, nothing is left out. Otherwise the search is made
  again without the words that match nobody, apart from those that have to stay. Each word that's
  left out is reported, was typed, and matches nobody. The day and the filters play no part.
- Only tested: that the words which have to stay are those next to "or"; what's on the filler list;
  and the words that are offered when nobody matches.
- An unknown word that stays gets no notice, and can still hide someone. "A keeper called Kenji or
  Zoe, thanks" lists only Kenji.

**The suggested stand-in is never away on the chosen day, and a circle has no cover** (cover.stet,
schedule.stet).

- Proved: whoever is suggested is the first person along that day's chain of stand-ins who is at
  work. Leave, a day off, a mark and a plan all count as away.
- Proved: following a chain always ends. If a group are all away and name only each other, none of
  them has cover. "No cover" is never the answer while the chain leads to someone who is in.
- Proved: "In" is the answer for just those who are at work, and a person is said to cover for just
  the others whose chain ends at them.
- Proved: the date when someone is back is their first working day after the chosen one, and is only
  missing if they have none.
- Proved: under "No cover", the day to try is the first later one when the person is in or covered,
  and whoever is named is the one to call on it. If there are no plans, that's whoever in the chain
  is back first.
- Proved: leave takes in just its own dates and, if it repeats, those dates moved by any multiple of
  56 days. So all of the above holds for repeated leave too.
- Only tested: the reason that's given for an absence, on a day with no plan.

**A call that can't wait goes to the person's head, and never to someone who is away** (urgent.stet,
branches.stet).

- Proved: this is for everyone with no cover who has a head, and for nobody else. Their head is that
  of the top department above their first team.
- Proved: the one to call is the head if they're at work, and otherwise whoever covers for them.
  It's never someone who is away that day, or the person themselves.
- There isn't always someone to call. If the head has no cover either, nobody is named, which is
  common in the sample.
- Only tested: who the sample's heads are; that the box and the profile, which draw the same view,
  name the same person; and that the counts, bars, calendars and forecasts are as they were.

**Who is away on a day, who covers and when each is back never depend on when you ask**
(state.stet).

- The sample is a constant, and the rules about cover are given the chosen day, and not today's
  date.
- Only tested: that the page gives the same answers before, on and after a day, for three days; and
  that all of the sample's leave but the parental repeats, on every day from 2026 to 2036.

**Your changes reach the right person, and nobody else** (changes.stet).

- Proved: once the changes are applied, a person is away on just their usual days and those that
  they're marked for or have a plan for. Their own stand-in is the usual one unless you chose
  another, and none if the one that you chose has left. Names, teams and the company's order stay as
  they were. Making one change leaves the others alone.
- Only tested: that no two people in the sample share the short name that a change is saved under.

**A plan does what it says on its own days, and nothing on any other** (plans.stet, changes.stet).

- Proved: a plan is accepted just when it has both dates, with full years and in order, has at most
  366 days, and shares none with another of that person's plans, apart from the one that it
  replaces. What's saved is what was filled in. Nobody ever has two plans for one day.
- Proved: a refusal says that a date is missing, or that its year is short, just when that's the
  first fault in the dates.
- Proved: on its days, the person is away for its reason, and their stand-in is the one that it
  names, or else their own, as changed. Nobody else's days or stand-in change.
- Proved: saving, editing or removing a plan changes nobody's absence or chain outside its days, old
  and new. Removing a plan that was just added leaves the changes exactly as they were.
- An earlier day's "back on" and "Try … on" look ahead, so a plan can move those dates.
- Only tested: reading the dates from the form, the other reasons for a refusal, the words for each
  kind of time away, and what happens when two tabs make or edit plans together.

**The forecast lists just the people and days whose cover saving takes away or brings**
(forecast.stet).

- Proved, for every person and date: they're listed as losing cover just if they're in or covered
  now, and wouldn't be after saving. They're listed as gaining it in just the reverse case.
- Proved: "Still has no cover" lists just the plan's days on which its person has none, whether it's
  saved or not. Every plan that can be saved has a forecast.
- Proved: the people are in the company's order, each once, and their days go by date. The ranges
  have just those days, and no range could be joined to the next.

**The best three colleagues are offered** (offers.stet, branches.stet).

- Proved: each is someone else who shares a department and is at work on one of the plan's days, and
  their days at work are counted rightly. They're in the order that "Planning time away" gives, and
  someone who could be offered is only left out for three who come before them.
- Only tested: a department's depth, and the count of days with no cover, both of which that order
  goes by. Random plans are compared with a slow model, as are their forecasts and chains.

**Saved changes that can't be read are never ignored silently** (changes.stet, state.stet).

- If any part of the saved text can't be read, even a field that the page doesn't know, none of it
  is included. A warning says so above the list, and above the controls of a profile and the form,
  until a new change is saved or you discard the old ones.
- Only tested: all of that, with damage to each part of a mark and a stand-in, and with each kind of
  plan that can't be read.
- A new change replaces all of the unreadable ones, and the warning says that too.

**Wherever you can make a change, you're told if your changes aren't being kept** (state.stet).

- Only tested: random runs of changes, with the storage filling, freeing and being damaged. After
  each step the warnings are compared with what's really stored.
- Proved: two sets of changes count as the same just when they have the same marks, stand-ins and
  plans, in any order. That's how the page tells that nothing is unsaved.

**Department counts include subteams and count each person once** (branches.stet, listing.stet).

- Proved: a department lists just those matches who are in it or in a team at any depth below it,
  and who pass the availability filter. It keeps their order and has nobody twice. Its count is the
  length of that list.
- Proved: a day's bar counts the people that choosing that day would list, and its three parts add
  up to the department's count under "All".

## Where the brief was silent

- A name is exact whatever its case, accents or apostrophes, and "Bill's" is read as "Bill". Ties go
  from A to Z, and being away doesn't lower anyone's rank.
- A side of "or" that's empty, or has only filler, doesn't count as a side, so "Bill or something
  or Priya" answers as "Bill or Priya" does.
- A filler word that's typed alone is searched for, since "the" may be the start of Theodore. A
  slash alone lists everyone.
- The notice of words that were left out stays when the filters hide everyone who was found.
- A near spelling is one slip in four to seven letters, or two in more. From five letters on, it can
  also be one slip from the start of a word.
- The aquarium opens every day. Everyone has two days off a week, which count as away.
- Each person has at most one stand-in on a day. Two people who name each other are only a circle on
  a day when both are away. A chain that just stops has no cover either.
- A stand-in may come from outside the chosen department.
- The list, a profile and the form fit any screen from 320 wide, with no text cut off. That's only
  tested, in Chromium, for every person on a few days.
- High-contrast mode isn't supported.
- "Today" is the visitor's own date, and a page that's left open follows it.

## The code

| In site/src | |
|-|-|
| rules/ | Plain functions and their claims, with no vars or views |
| sample/ | The company, as three CSV files |
| state.stet | Today's date, and the saved changes |
| app.stet, views/ | The page, with each part's styles and tests beside it |

It uses Stet's look, tree_view, dialog, tooltips, shortcuts, avatar and icons. It leaves out:

- data_table, since the results are ranked cards, and sorting by a column would break the first
  rule. Plans, offers and forecasts are short lists in a fixed order.
- combobox, since the results are the page itself and hold links, so they can't be a list of
  options. A stand-in is one of 54 names, for which the browser's own select is enough.
- panes, since the tree needs no resizing, and folds away on a phone.
- tabs, since the availability buttons filter one list and don't switch between panels.
- toasts, since each change shows at once in the profile where it's made, and a warning has to stay
  and cover nothing.
