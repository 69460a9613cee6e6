# The Ever Renewed Island

This web page draws a club as a floating island of reeds, to show how it lasts while its people are replaced. It's for a secretary who has everyone's joining and leaving dates, and an anniversary coming. Each reed is a member. Every year's newcomers are laid on top, and those who leave drift away from underneath.

The club is kept in your browser and sent nowhere, so download it for a lasting copy. The page is written in Stet, whose pages are experimental, and has been tried only in Chromium.

## Try it

    stet run --watch    # serves the page, and needs Node 22.15 or later
    stet test           # runs the tests, which need Chromium
    stet prove          # proves the claims
    stet release        # writes the site to site/dist

The page opens on a made-up rowing club. Choose **Start your own** and then **Import**, paste these rows, and choose **Add 6 rows**. Cy has two rows, one for each *spell*, or unbroken time as a member.

    Name,Joined,Left
    Ann,1980-03-01,1988-06-30
    Bo,1980-03-01,2001
    Cy,1984-01-15,1985-07-15
    Di,1984-09-01,
    Ed,May 1986,1993
    Cy,1987-02-01,1989-02-01

**Members** now has the roll, where you can also type people in, correct them and download the club.

**Island** lets you play the years, pick a date, follow one person and save a picture. On March 1, 2027, it marks these days:

| Marked day | When | The words under it |
|-|-|-|
| The first layer is laid | March 1, 1980 | 2 founders begin the club. |
| Founders become a minority | February 1, 1987 | 2 founders to 3 later arrivals. |
| The last founder leaves | In 2001 | Farewell to Bo. |
| Today | March 1, 2027 | 1 still here, of 5 who ever joined. |

**How long they stayed** slides the layers to a common beginning, overlays their staying curves, and compares any two. A bud on a curve is someone who's still here. Its table has these figures, of which only Di's 42.5 years will grow:

| Layer | Joined | Still here | Over 1 year | Over 5 years | Over 10 years | Half gone after | Longest stay |
|-|-|-|-|-|-|-|-|
| Founders | 2 | 0 | 100% | 100% | 50% | 8.3 years | 21.3 years |
| 1984 | 2 | 1 | 100% | 50% | 50% | 3.5 years | 42.5 years |
| 1986 | 1 | 0 | 100% | 100% | All left | 7.1 years | 7.1 years |

## What is proved

The proofs begin once the text has been read. They end at the calls that paint each reed and bud, for which they rely on Stet's experimental model of a page. A rough date, such as "1980", stands for the day that it counts as, unless a sentence speaks of the real dates. Nothing proves that the page can't stop with an error.

**The reeds equal the members.** On any date, each member has exactly one reed, in their own layer, and nobody else has one, even in mid-movement. Each reed is sent to be painted exactly once. No member drifts away, and everyone who has lately left does.

**Someone who rejoins is never doubled.** The roll has one record for each name. A person keeps their earlier spells, their spells never overlap, and they never have two reeds, on the island or adrift.

**Current members never count as departures.** A curve counts each of its people once, and as a departure only if they aren't a member today. It drops just where someone left. As many buds are sent to be painted on the layers as there are unfinished stays.

**A curve ends where its observations end.** It's as long as its longest stay, and gives a share up to there and none beyond. The line that's worked out for it ends there too.

**Each layer's figures are its own,** by year or by decade.
- The layers are listed from the oldest, with the founders first. None is empty, and everyone who has joined is in exactly one. A decade has just those, other than founders, who first joined in its ten years.
- Each counts who joined and who is still here. Its curve has all of its people but those with an unknown leaving, and a stay is the number of days spent as a member.
- Each drop is the Kaplan–Meier step, rounded down to a billionth. A share is what the latest drop left, and is 100% just until someone leaves. Its whole percent is the nearest to the exact fraction, with a half going up.
- "Half gone after" is "Not yet" just while more than half are still here. Otherwise it's the curve's first length with a half or less, and there always is one if nobody is left out.
- On switching, a year becomes a decade that has all of its people, and a decade becomes the first year in which any of its people joined.

**What's typed is what's recorded.** An entry adds exactly the dates that were read. A correction puts them in place of the person's old ones, and keeps those of anyone they're merged with. Nobody else is changed, lost or added. A blank name or a missing or invalid date is refused, as is correcting or erasing a record that has changed since it was shown. Otherwise, someone whose dates are all full is refused just for an overlap. A refusal changes nothing.

**An import loses nothing in silence.**
- Each member's row is reported, or listed as a heading, or is on the roll with the dates in its second and third cells. A row with a digit in either of those is never a heading. The counts of rows add up, and the roll loses no spell.
- If a later cell of any row but a heading is taken for a date, its column is listed as unread, unless a later title is reported.
- Nobody gains a spell with a joining that the roll already had for them.
- Just those who gain a spell, and then have more than one, are listed as rejoining. So two rows with one name and different dates are always pointed out, unless the roll had both.
- The rows for the club's name and founders' date never become members, and each is read or reported. A club with no members takes what was read, and any other keeps its own.

**The founders' days are right.** The founders are those who joined first, or by the chosen date. The minority day is the first day, up to today, on which they were outnumbered. A founder was a member the day before the last one left, and none has been since. Each day is found whenever there is one.

**Rough dates allow for the real ones.**
- Each counted day is within its year or month, and the dates as given are never changed or lost. An unknown leaving counts as today or earlier, unless the clock has since been put back.
- Someone who's taken to be surely a member on a day, or surely not, really was.
- The real founding, minority day and last founder's leaving are each within their range, provided that those counted as founders really joined first.
- Until a founders' date is chosen, the warning counts at least as many others as really joined no later than every founder.

A saved club is checked each time that it's read. It's refused if someone is on it twice, has spells that overlap, or has a counted day outside its year or month. A club from the first two versions is filed afresh instead.

## What is only tested

Everything else is only tested, including all of the words and pixels, and that the page hands the right values to the rules.

- **Reading text.** No proof says which date was meant, whether its day comes first, or which spellings are one name.
- **Importing.** Tests cover splitting the text, which rows are blanks, headings, repeats or about the club, which titles are accepted, and which later cells are dates. They check that a good row isn't reported, that a reported row stops the import, that nothing else is added or listed, and that any download reads back the same.
- **Days and layers.** Tests cover that a spell has its first day and not its last, that today is the secretary's own date, which layer a joining means, and the order of the island's layers. They also cover the headcount that the minority day rests on, and that a tie isn't a minority.
- **Curves.** They're compared with a published example and a second method, and a decade with its years put together. Turning years into days, ">99%" and "<1%", the reason given for having no share, and the buds of a compared curve are only tested.
- **Rough dates.** Tests cover which days a year or a month has, which of them is counted as today changes, that the order of entry doesn't matter, and that dates are refused only if no real days fit. They check that full dates fix each marked day, and that a chosen date ends the founders' warning. That ranges are no wider than needed is tested in clubs of two, that the warning counts no more than needed for people with one spell, and both in worked examples.
- **The page.** Tests read back the figures, tables and canvases of small clubs that were worked out by hand, and count the painted reeds and buds. They cover the forms, the notices, saving, Undo, two tabs at once, full storage, earlier versions' clubs, a phone's width and a club of 5,000. A yellow button's contrast is worked out from the style sheet.
- **The saved picture.** It shares the page's painting, and nothing more is proved. Tests count its reeds, read its caption as it's sent to be painted, and check that it's the same a day later. They check that the caption changes with the date and stays inside the margins, and that the waterline breaks around a label, as it does on the page.

## The rules

### People and their names

- A member counts on the day that they join, and not on the day that they leave, so those can't be the same day. A leaving may be in the future, but a joining may not.
- A name is a person, whatever its capitals, its invisible marks, and the kind and number of spaces between its words. The apostrophes ' ’ ‘ ʼ are one character, as are the dashes - ‐ ‑ –. The spelling first entered is kept. Two people who share a name need an initial or a nickname.
- Entering a name again records a return. Someone who rejoins goes back to their first layer, and is only in that year or decade. Their stay is their spells added up.
- Before a name gets another spell, the page says that it will count as rejoining, and blocks nothing. The form and the editor name whoever has the name, and an import lists them all.

### Dates

- A year has four digits. The form and the editor have a calendar beside each date. They also read 3/4/1987 or 03041987, and say which day that is.
- The day comes first in the form, the editor and the import's first choice if the browser's first language writes it before the month. That goes by its dates in figures, or in words if the figures begin with the year, as Swedish ones do.
- A rough date is a year, or a month such as `May 1981` or `5/1981`. `2004-05` is refused, since it may be a season, and so is a rough leaving whose year or month isn't over.
- An unknown leaving is `?`, `unknown`, `died` or `deceased`, and means any day up to the person's return or today. It's refused after a joining in the current year. A joining can't be unknown.
- Dates are shown, searched and downloaded as roughly as they were given: "1980", "May 1981" or "Unknown", which within a sentence is "an unknown day".

### The day that a rough date counts as

- The reeds, layers, founders, stays and sorting go by counted days. A year counts as July 1, and a month as the 15th.
- If the leaving then wouldn't follow the joining, a rough leaving counts as its last day. If that isn't enough, a rough joining counts as its first.
- So does a rough joining that would be after today. A joining of this year therefore counts as January 1 until July 1 has come.
- An unknown leaving counts as the January 1 after the joining, or as the return if that's sooner.
- If a leaving and the next return would overlap, a rough one moves just far enough, in whatever order they were entered. If both are rough, the leaving moves if that's enough, and otherwise the return does. If the leaving has to come before its own joining's usual day, a rough joining counts as its first.
- One person's spells are refused only if no real days could fit them, or if they repeat the same dates.

### Founders, marked days and the headcount

- The founders are those who joined on the first day, or by a later date that you choose, which has to be a full one. They have a layer of their own.
- They became a minority on the first day that the others outnumbered them, even if they later recovered. A tie isn't a minority. The last one left only if no founder is a member today.
- A marked day is given in full if the records fix it, taking the founders to have joined before anyone else. Otherwise it reads "In 1990", "Between 1985 and 1991", or "Not before 1985" if it may not have happened, and its label on the island gives those years too. The words under it state no guess, and its mark on the timeline is on the counted day.
- If anyone else's dates allow that they joined no later than every founder, a warning above the marked days says how many more people may be founders. It leads to the founders' date, and choosing any date ends it. The founders and the marked days stay as they're counted meanwhile.
- The headcount begins with "About" on a day when anyone's membership is in doubt, even as "About 0 members".

### Staying curves

- The curves are Kaplan–Meier estimates as of today, whatever date the island shows. One falls to 0% if its longest stay has ended, even while someone with a shorter stay is still here.
- "Half gone after" is read from the curve, but says "Not yet" until at least half of all the layer's people aren't members today.
- A share is rounded to a whole percent, with a half going up. It reads ">99%" or "<1%" if it would round to 100% or 0% without being exactly that.
- Anyone with an unknown leaving is left out of the curves, and their "Years in all" is "Not known". They count as having joined, and as still here if they're back. The table says how many of each layer are left out, and such a layer reads "Not known" wherever its curve has no figure. A layer with no curve has no row in the chart.
- As they were laid, each row of the chart starts on the day that the first of its people joined.
- If a compared layer has been edited away, "Everyone" stands in for it.

### By year or by decade

- The choice governs the chart, both comparison lists and the table, and changes only the grouping. The founders' figures, "Everyone", the island, the roll and the download are the same either way.
- The "1980s" take in everyone who first joined from 1980 to 1989, and their figures come from those people's stays, just as a year's do. A decade with nobody in it has no row. The founders keep their own row, before the oldest decade, and are in no other.
- On switching, a compared year becomes its decade, and a compared decade becomes its earliest year that has a layer, even one with no curve. "Founders", the arrangement and the years at which the curves are read all stay. So does "Everyone", even as a stand-in.
- The page opens by year, and keeps the choice until it's reloaded. The choice isn't saved with the club, and Undo ignores it.

### Importing

- An import reads three columns: name, joined and left. It replaces the sample, and adds to any other club. Files that are dropped together are read as one sheet.
- It adds nothing until every row can be read. It skips blank rows, headings, which it lists, and rows that repeat a name and its dates, which it only counts.
- Broken quotes are reported, as is a quoted cell that seems to have swallowed a row. The rows after those aren't read until they're mended.
- An updated row is reported, with advice to correct the person's record instead. That's a row for someone whom the roll already had with the same joining, but not with that leaving. `May 1981` and `5/1981` are the same joining, but `1981` is another. Two rows with one joining that's new to the roll are a return if they fit, as they are in the form and the editor.
- A heading has no digit in its date columns, and its second cell tells of joining. It also needs a usual title, such as "Name", over the names, or usual titles, such as "From" and "To", over both dates.
- The third title is reported unless it's blank, or all of its words are usual for a leaving date and one tells of leaving, as in "Left", "Until" or "Date of leaving". A hint in round or square brackets is ignored.
- A column after the third is never read. Its title is reported if all of its words are usual for a joining or a leaving, as in "Year rejoined", "Came back" or "Retired". Any other that holds a date is pointed out by its number and the nearest title above, which blocks nothing.
- A date in such a column is a day, a month or a year that the import could read in either order, one with a short year such as 3/4/87 or May-87, or any text with a year from 1800 to 2099.

### Keeping a club

- A download has the people and their dates, and two rows under its heading whose name is blank: `,Club name,…` and `,Founders joined by,…`. Importing it into the sample, or into a club with no members, restores both, even where they're blank. A club with members keeps its own, as does any club if the sheet has neither row.
- An unreadable founders' date is reported, as are two different names or dates for the club in one import. A blank isn't a second name or date.
- Replacing a club needs a yes, unless it has no members or is the untouched sample.
- With two tabs open, a dialog's change is refused if the other tab has since changed what the dialog showed. Replacing a club is the exception, under Known limits.
- If the saved club can't be read, the page says so and shows the sample. It isn't offered as a download.
- If a club that an earlier version saved has two records of one name, they become one, spelled as whichever was saved first in it. A spell that would overlap is kept under the name with a * after it. In an import, such a spell is reported like any overlap.

## Known limits

These are all left as they are. Each input is for a new club, and is a row to import unless it says otherwise.

### Names

- A missing space, an accent or other punctuation makes another person, with no notice. `A. J. Smith,1980,1985` and `A.J. Smith,1990,` are two people, as are `山田 太郎` and `山田太郎`, `Zoë` and `Zoe`, or `İPEK` and `ipek`.
- Namesakes with the same dates become one person. `John Smith,1980,` twice says only "Skipping 1 row already entered."
- Someone can rejoin after dying. `Ann,1950,died` and `Ann,1990,` get only the usual notice.
- A name that's only an invisible mark, such as U+200B, is accepted. The empty form then offers "Add their return".

### Dates and figures

- The page and the months' names stay in English, so a German browser can't read `3. März 1987`. A change of language, as from en-US to en-GB, needs a reload. A language that the browser has no dates for, such as `tlh`, gets the browser's default order.
- Moving in a date's calendar and then pressing Escape blanks a rough or unknown date. Import `Ann,1980,1990` and edit her, open the calendar beside "Left on", and press Page Up and Escape. Once that's saved, she's "Still here".
- A mistyped year makes a new founder, with no warning, as `Cy,1085-05-01,` does beside `Ann,1980-01-01,`.
- Founders who count as joining on the same day, such as `Ann,1980,` and `Bo,1980,`, raise no warning, though their order is unknown. With `Cy,1980-03-01,` as well there's a warning, but a saved picture doesn't carry it.
- A range can be too wide if it takes two brief members together to make the minority certain. Someone who came and went within one year or month, or who has a rough joining and an unknown leaving, isn't sure to have been there on any one day, and each is weighed alone. `Ann,1980-01-01,` and 30 people with `Feb 1990,Feb 1990` give "Not before 1990", though two must have shared a day.
- If one person has several spells that began in one year, each is only weighed against one other at a time. That can widen a range, add an "About" or count one too many as a possible founder. With `Al,1980,1980`, `Al,1980,Jan 1980` and `Al,1980-01-03,`, Al must have joined on January 1. But the founding reads "In 1980", that day has "About 1 member", and `Bo,1980-01-02,` raises the warning.
- A length in years is rounded up to whole days, so `Ann,2021-01-01,2022-01-02` doesn't count as staying over 1 year.
- The slider that reads the curves can stop short of the club's own anniversary. With `Ann,1977-03-01,` on March 1, 2027, it stops at 49 years.

### Imports

- A title's words come from a short English list in rules/sheet/titles.stet, and are judged one at a time. So `Name,Joined,Moved away` has to be renamed, while "On leave until" and "Until (subs paid)" are read as leavings. So is any third column with no title, as in `Ann,1980,2026`.
- A later column's dates are guessed at. After `Ann,1980,,`, the membership number `4711` is pointed out, while `19870403`, a spreadsheet's day number such as `31870`, and `last spring` aren't.
- A cell of several lines is reported as broken quotes if it begins with a line break, or if the next column has a number or a date. One is `Ann,1980,,"12 High St↵Leeds",01132345678`, with a line break for the ↵.
- Stray quotes can hide a row that has no readable joining. `Ann,1980,,"moved` and `Bo,?,,away"` add Ann, and say nothing of Bo.
- One tab anywhere in a CSV file gets every line refused, for reasons that don't point to it. Try `Ann,1980,,"Treasurer→and cox"` and `Bo,1981,1990,`, with a tab for the →.
- The dialog forgets its date order. In en-US, paste `Ann,1/9/1987,`, choose "3 April 1987", cancel and open it again, and Ann joins on January 9.

### Saved clubs and speed

- "Replace it" replaces whichever club is saved by then. With a club open in two tabs, choose "Start a new club" in one, replace the club in the other, and then answer the first. The second tab's club is erased, and only the first tab's Undo brings it back.
- A saved club that can't be read, such as one cut short by hand, is replaced without a question by "Start your own". The browser keeps a copy under `club.unread`, but the page doesn't say so.
- A release from before rough dates can't read any club that this one has saved, even one with only `Ann,1980-01-01,`.
- With 1,000 members on the island at once, it played at about 13 frames a second without a GPU.

## The code

Everything is in site/src, and each file's tests are beside it. The top folder's saved/ records the types that clubs are saved as, and proofs/ keeps the slower proofs.

- **rules/** has the calculations and their claims. A club (club, roll, person, names, when) is changed through entry, and old_rolls reads what earlier versions saved. history gives each person a layer, for the island (island, founders, tide) and for the curves (stays, curve, rounding, cohorts). written_date reads and writes dates, days counts them, and sample is the made-up club.
- **rules/rough/** deals with rough dates. counted_days picks the day that each counts as. evidence has what the records settle without any guess, and day_ranges and possible_founders are worked out from that. real_lives and day_range_proofs are only for proofs.
- **rules/sheet/** deals with spreadsheets. download writes one. rows splits one, titles judges its headings, later_dates spots dates in its other columns, and reading puts its rows on the roll.
- **picture/** lays out and paints the canvases, and **views/** has the markup.
- **The files beside those folders** hold the page's state and its wording. app is the page itself, and records keeps the club and its Undo steps.

The tests share rules/helpers.tests, views/fixtures.tests and views/paints.tests.

The page uses Stet's look, icons, tabs, menus, dialogs, toasts, combobox, uploads, data tables and undo. It leaves out these parts:

- Tooltips attach to elements, and a reed is only paint, so a name tag shows beside the island.
- extra/zoomable isn't needed, since the island is always fitted to the window and the finder picks out even a thin reed.
- extra/typed_date isn't in this copy of Stet, so typed dates are read by the import's own rules.
- The data table's grid edits one cell at a time, but a person may have several spells that have to be checked together.
- There are no shortcuts, since each action is an ordinary control that the keyboard reaches.
