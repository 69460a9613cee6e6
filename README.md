# The Ever Renewed Island

A web page that draws a club as a floating island of reeds, to show how it lasts while its people are replaced. Each reed is a member. Every year's newcomers are laid on top, and those who leave drift away from underneath. It's written in Stet, whose pages are experimental, and it has been tried only in Chromium.

    stet run --watch    # serves the page, and needs Node 22.15 or later
    stet test           # runs the tests, which need Chromium
    stet prove          # proves the claims
    stet release        # writes the site to site/dist

The page opens on a made-up rowing club. Choose **Start your own** to enter yours.

- **Island.** Play the years, or pick any date. The day when the founders became a minority and the day the last one left are marked. Pick a reed or find a name to follow one person, and save a picture for the invitation.
- **How long they stayed.** Slide the layers to a common beginning, overlay their staying curves, and compare any two, by year or by decade.
- **Members.** Type people in, or import three columns from a spreadsheet: name, joined and left. A date can be a year or a month, and a leaving can be unknown. Enter a name again to record a return.

The club is kept in your browser and sent nowhere, so download it for a lasting copy. That file has the people and their dates, the club's name and any chosen founders' date.

## Where the brief was silent

The owner has confirmed these answers. How a download holds the club's details, what a blank one does, and the limits on titles, later dates and languages are our own choices.

- **Founders** are those who joined on the first day, or by a later date that you choose. They have a layer of their own.
- **They became a minority** on the first day that the others outnumbered them, even if they later recovered. A tie isn't a minority. **The last one left** only if no founder is a member today.
- **A member** counts on the day that they join, and not on the day that they leave, so those can't be the same day. A leaving date may be in the future, but a joining date may not. A year has four digits.
- **The day comes first** in the form, the editor and the import's first choice if the browser's first language writes it before the month. That goes by its dates in figures, or by its dates in words if the figures begin with the year, as Swedish ones do. That's the limit: a language that the browser has no dates for gets the browser's own default, a change of language needs a reload, and the page and the months' names stay in English.
- **A name is a person,** whatever its capitals, spacing and invisible marks. Spacing means only the kind and number of spaces between its words, so `A. J.` and `A.J.` differ. The apostrophes ' ’ ‘ ʼ are one character, as are the hyphens and dashes - ‐ ‑ –, and the spelling first entered is kept. That's the limit: accents and other punctuation count, and İPEK and ipek are two people. Two people who share a name need an initial or a nickname.
- **If a club that an earlier version saved has two records of one name,** they become one, spelled as whichever comes first in what was saved. Any spell that would overlap is kept under the name with a * after it. In an import, such a spell is reported like any overlap.
- **Someone who rejoins** goes back to their first layer. Their stay is their spells added up, and is a departure only if they aren't a member today.
- **Before a name is given another spell,** the page says that it will count as rejoining, and blocks nothing. An import lists everyone who gains a spell by it and then has more than one, and the form and the editor name whoever already has the name. A row that repeats both another's name and its dates is only counted as skipped.
- **Staying curves** are Kaplan–Meier estimates as of today, whatever date the island shows. As with any such curve, one falls to 0% if its longest stay has ended, even while someone with a shorter stay is still there. "Half gone after" is read from the curve, but says "Not yet" until at least half of the layer's people aren't members today.
- **A share** is rounded to a whole percent, with a half going up, but reads ">99%" or "<1%" if it would round to 100% or 0% without being exactly that.
- **An import** adds nothing until every row can be read. It skips blank rows, rows that are already on the roll, and headings, which it lists. Files that are dropped together are read as one sheet. Broken quotes are reported, as is a quoted cell that seems to have swallowed a row, and the rows after those aren't read until they're mended.
- **An updated row** is reported, with advice to correct the person's record instead. That's a row for someone whom the roll already had with the same joining, but not with that leaving. `May 1981` and `5/1981` are the same joining, but `1981` is another. Two rows with one joining that's new to the roll are a return if they fit, as they are in the form and the editor.
- **A heading** has no digit in its date columns, and its second cell tells of joining. It also needs a usual title, such as "Name", over the names, or usual titles, such as "From" and "To", over both dates.
- **The third title** is reported unless it's blank, or all of its words are usual for a leaving date and one of them tells of leaving, as in "Left", "Until" or "Date of leaving". A hint in round or square brackets is ignored. That's the limit: the words come from a short English list in rules/sheet/titles.stet, and are judged one at a time. So "Moved away" has to be renamed, while "On leave until" and "Until (subs paid)" are read as leavings. So is any third column with no title.
- **A column after the third** is never read. Its heading is reported if all of its words are usual for a joining or a leaving, as in "Year rejoined", "Came back" or "Retired". Any other that holds a day, a month or a year is pointed out by its number and the nearest title above, which blocks nothing.
- **A date in such a column** is one that the import could read in either order, one with a short year such as 3/4/87 or May-87, or any text with a year from 1800 to 2099. So a membership number of four digits is pointed out too, while 19870403, a spreadsheet's own day number and "last spring" aren't.
- **A download** has two rows under its heading whose name is blank: `,Club name,…` and `,Founders joined by,…`. Importing it into the sample, or into a club with no members, restores both, even where they're blank. A club with members keeps its own, as does any club if the sheet has neither row. An unreadable founders' date is reported, as are two different names or dates in one import. A blank isn't counted as a second name or date.
- **An unreadable saved club** isn't offered as a download. The page says that it couldn't be read, and shows the sample.
- **Replacing a club** needs a yes, unless it has no members or is the untouched sample. An import replaces the sample, and adds to any other club.
- **With two tabs open,** a dialog's change is refused if the other tab has since changed what the dialog showed. Replacing a club is the exception, under Known limits.

## Rough dates and unknown leavings

The import, the form and the editor take dates as an old club's books have them. They're shown and downloaded as roughly as they were given: "1980", "May 1981" or "Unknown", which within a sentence is "an unknown day". The founders' date has to be a full one.

- **A rough date** is a year, or a month such as `May 1981` or `5/1981`. `2004-05` is refused, since it may be a season, and so is a rough leaving whose year or month isn't over.
- **It counts as** July 1 or the 15th, and the reeds, layers, founders, stays and sorting go by that day. If the leaving then wouldn't follow the joining, a rough leaving counts as its last day. If that isn't enough, a rough joining counts as its first, as does one that would be after today. If a leaving and the next return would overlap, a rough one moves just far enough, in whatever order they were entered. Dates that still don't fit are refused.
- **An unknown leaving** is `?`, `unknown`, `died` or `deceased`, and means any day up to the person's return or today. It counts as the January 1 after they joined, or as their return if that's sooner. It's refused after a joining in the current year. A joining can't be unknown.
- **Anyone with an unknown leaving is left out of the staying curves,** but counts as having joined, and as still here if they're back. The table says how many of each layer are left out. Such a layer reads "Not known" wherever it has no curve or the curve has no figure, though "Not yet" goes by the whole layer.
- **The headcount** begins with "About" on a day when anyone's membership is in doubt.
- **A marked day** is given in full if the records fix it, taking the founders to have joined before anyone else. Otherwise it reads "In 1990", "Between 1985 and 1991", or "Not before 1985" if it may not have happened. The words under it state no guess, and its mark on the timeline is on the counted day.
- **Who the founders are** is in doubt if anyone else's dates allow that they joined no later than every founder. The founders and the marked days stay as they're counted, but a warning above the marked days says how many more people may be founders, and leads to the founders' date. Choosing any date ends it. Founders who count as joining on the same day, such as two of "1980", raise no warning by themselves. A saved picture doesn't carry it.

**A range is never too narrow if the founders did join first, but can be too wide in two rare cases.** Someone who joined and left within one year or month, or who has a rough joining and an unknown leaving, isn't sure to have been there on any one day. Such people are weighed one at a time, so if it takes two of them together to make the minority certain, its range ends late or reads "Not before". And if one person has several spells that began in the same year, each is only weighed against one other at a time, which can widen a range, add an "About" or count one too many as a possible founder.

The owner has confirmed these choices:

- **If a leaving and a return are both rough,** the leaving moves if that's enough, and otherwise the return does. If the leaving has to come before its own joining's usual day, a rough joining counts as its first. So one person's spells are refused only if no real days could fit them, or if they repeat the same dates.
- **Counted days follow today.** A joining of this year counts as January 1 until July 1 has come, and as July 1 from then on.
- **"Years in all"** reads "Not known" for someone with an unknown leaving, and a layer with no curve has no row in the chart.
- **A marked day's label on the island** gives its years too, unless the day is fixed. An empty island that's in doubt has "About 0 members".
- **The form and the editor** have a calendar beside each date. They read 3/4/1987 or 03041987 in the order of the browser's first language, and say which day that is.

## By year or by decade

The choice in "How long they stayed" governs its chart, both comparison lists and its table, and changes only the grouping. The founders' figures, "Everyone", the island, the roll and the download are the same either way.

- **A decade** such as "1980s" takes in everyone who first joined from 1980 to 1989, by their counted days. Its figures and curve come from their stays, just as a year's do. A decade with nobody in it has no row.
- **The founders** keep their own row, before the oldest decade, and are in no other.
- **On switching,** a compared year becomes its decade, and a compared decade becomes its earliest year that has a layer. "Founders", "Everyone", the arrangement and the years at which the curves are read all stay.
- **The page opens by year,** and keeps the choice until it's reloaded. The choice isn't saved with the club, and Undo ignores it.

The owner has confirmed these choices:

- **Someone who rejoins** is only in the decade that they first joined in, as they're only in their first layer.
- **As they were laid,** a decade's row starts on the day that the first of its people joined, as a year's does.
- **A decade's earliest year** may be one that has no curve, since it still has a layer.
- **If a compared layer has been edited away,** "Everyone" stands in for it, and so stays on switching.

## Known limits

The reviews found these bugs, and the owner has chosen to leave them. REVIEWS.md has their inputs.

- **"Replace it" replaces whichever club is saved by then,** even if another tab has put in a different one since the question was asked. Undo brings it back, but only in the tab that replaced it.
- **Moving in a date's calendar and then pressing Escape** blanks a rough or unknown date. If a blanked leaving is saved, that person is "Still here".
- **A cell of several lines,** such as an address, is reported as broken quotes if the next column has a number or a date, or if it begins with a line break.
- **One tab character anywhere in a CSV file** gets every line refused, for reasons that don't point to it.
- **A name that's only an invisible mark** is accepted, and the empty form then offers "Add their return".
- **A space that's missing altogether makes another person,** with no notice, as with `A. J. Smith` and `A.J. Smith`, or `山田 太郎` and `山田太郎`.

## The rules, and how they're checked

Here, a spell is one unbroken time as a member, and a bud is the chart's mark for someone who's still here. These limits apply to every rule below:

- **The proofs begin once the text has been read.** Which date was meant, including whether its day or its month comes first, is only tested. So is which spellings count as one name.
- **They end at the calls that paint each reed and bud.** No proof covers the pixels, the words, or that the page hands the right values to the rules. The proofs about painting rely on Stet's experimental model of a page.
- **A rough date stands for the day that it counts as.** Only the rules about a marked day's range and the founders' warning speak of what really happened.
- **Nothing proves that the page can't stop with an error.**

| Rule | Proved | Only tested |
|-|-|-|
| The reeds on any date equal the members on that date | The island has exactly one reed for each member, in that member's own layer, and none for anyone else, even in mid-movement. Each reed is sent to be painted exactly once, however many there are | That a spell has its first day and not its last, which layer a joining date means, the order of the island's layers, and each reed's place and pixels |
| Someone who rejoins is never doubled | The roll has one record for each name, a person's spells never overlap, and nobody has two reeds, whether on the island or adrift. Someone who rejoins keeps their earlier spells | That two records of one name, saved by an earlier version, become one |
| Current members never count as departures | No member drifts away, and everyone who has lately left does. A curve counts each of its people once, as a departure just if they aren't a member today, and drops just where someone left. As many buds are sent to be painted on the layers as there are unfinished stays | That today is the date in the secretary's time zone, each bud's place and pixels, and the buds of a compared curve |
| A staying curve ends where its observations end | A curve is as long as its longest stay, and gives a share up to there and none beyond. The line that's worked out for it ends at that length | That the chart paints that line, and its scale |
| Each layer's figures are its own | The layers are listed from the oldest. Each counts how many joined and how many are still here. Its curve is made of all its people but those with an unknown leaving. A stay is the number of days spent as a member. Each drop is the Kaplan–Meier step, rounded down to a billionth. The share at a length is what the latest drop left, and is 100% just until someone leaves. Its whole percent is the nearest to the exact Kaplan–Meier fraction, with a half going up. "Half gone" is "Not yet" just while more than half of the layer's people are here. Otherwise it's the curve's first length with a half or less, and there always is one if nobody is left out | That those steps agree with a published example and with a second method, turning years into days, ">99%" and "<1%", and the wording |
| A decade is grouped like a year | The row above holds for decades too. A decade's people are just those, other than founders, who first joined in its ten years. Everyone who has joined is in exactly one row, no row is empty, and the founders' comes first. On switching, a year becomes a decade that has all of its people, and a decade becomes the first year in which any of its people joined | That a decade is its years put together, its label, that the chart, the lists and the table follow the choice, that nothing else changes with it, and that it's neither saved nor undone |
| What's typed is what's recorded | An entry or a correction with a blank name, or with dates that are missing or invalid, is refused, and a refusal changes nothing. A correction or an erasure is also refused if the person's record has changed since it was shown. Otherwise, someone whose dates are all full is refused just for an overlap. An entry adds exactly the dates that were read. A correction puts them in place of the person's old ones, and keeps those of anyone they're merged with. Nobody else is changed, lost or added | That a person's rough dates are refused only if no real days fit them, the forms, which mistake is named, saving, Undo, and asking before a club is replaced |
| An import loses no row | Once the text is split into rows, each member's row is reported, or listed as a heading, or is on the roll with the dates in its second and third cells. A row with a digit in either of those is never a heading. The counts of rows add up, and the roll loses no spell that it had | Which third titles are accepted. Also splitting the text, which rows are blanks or headings, that a good row isn't reported, that a reported row stops the import, telling a repeat from a new row, and that nothing else is added |
| An import never passes over a date in a later column without saying so | If a later cell of any row but a heading is taken for a date, its column is listed as unread, unless the import reports a later title | Which cells are taken for dates, which later titles are reported, which title a column is given, that no other column is listed, and showing the notice |
| An updated row never becomes a return | An import gives nobody a new spell with a joining that the roll already had for them. So such a row is reported, unless it repeats the leaving too | Its advice, that repeats are still skipped, and that other returns are still accepted |
| An import never makes one person of two rows without saying so | Those who are listed as rejoining are just those who gain a spell and then have more than one. So two rows with one name and different dates are always pointed out, unless the roll already had both | That a row with the same name and the same dates is counted as skipped, though it isn't named. Also showing the list, and the notices in the form and the editor |
| A download brings the club back | The rows for the club's name and founders' date never become members. A name or a date in one is either read or reported. A club with no members takes what was read from such rows, and any other keeps its own | Writing the file, that any club reads back the same, which rows are about the club, and that one Undo takes an import back |
| The founders' days are right | The founders are those who joined first, or by the chosen date. The minority day is the first day, up to today, on which they were outnumbered. A founder was a member the day before the last one left, and none has been since. Each is found whenever there is one | The headcount of members and founders that the minority day rests on, that a tie isn't a minority, and showing the days |
| The page warns when more people may be founders | Whatever the real dates were, the count is at least the number of others who really joined no later than every founder | That it's no more than the dates allow, for people with one spell and in worked examples. Also showing the warning, the way from it to the founders' date, and that it goes once that's chosen |
| A rough date counts as a day within it | Each counted day is within its year or month, and the dates as given are never changed or lost. An unknown leaving counts as today or earlier, unless the clock has since been put back | Which days a year or a month has, which of them is chosen, counting them afresh as today changes, that the order of entry doesn't matter, and that only the dates as given are shown, searched and downloaded |
| A marked day's range holds the real day | The real founding, minority day and last founder's leaving are each within their range, provided that those counted as founders really were the first to join. With rough dates, they may not have been, and the warning above says so until the founders' date is chosen. Someone who's taken to be surely a member on a day, or surely not, really was | That a range is no wider than it has to be, in clubs of two and in worked examples, that full dates fix each day, turning a range into words, the words under it, and showing "About" |
| The saved picture is of the day shown | Nothing but the painting that it shares with the page | The reeds in the PNG are counted, and it's the same when saved a day later. The caption's name, day and headcount are read as they're sent to be painted. Its pixels are only checked to change with the date, and to keep a long name inside the margins |

A saved club is checked at run time, as it's read. It's refused if someone is on it twice, has spells that overlap, or has a counted day outside its year or month. A club from the first two versions is filed afresh instead. That an earlier version's club keeps all its spells is only tested. An earlier release can't read a club that this one has saved.

Page tests read back the figures, the tables and the pixels of each canvas for a small club that was worked out by hand. They count its painted reeds and buds, and look at every reed of a club on each side of the size where painting gets simpler. They also cover the forms, importing, Undo, two tabs at once, full storage, a phone's width and a club of 5,000. They check that the waterline breaks around a label, on the page and in the saved picture. A yellow button's contrast under the pointer is worked out from the style sheet, since a test can't read a button's pixels. With 1,000 members on the island at once, it played at about 13 frames a second without a GPU.

## The code

In site/src, rules/ has the calculations, picture/ lays out and paints the canvases, and views/ has the markup. The files beside them hold the page's state and its wording.

The page uses Stet's look, icons, tabs, menus, dialogs, toasts, combobox, uploads, data tables and undo. It leaves out these parts:

- Tooltips attach to elements, and a reed is only paint, so a name tag shows beside the island.
- extra/zoomable isn't needed, since the island is always fitted to the window and the finder picks out even a thin reed.
- extra/typed_date isn't in this copy of Stet, so typed dates are read by the import's own rules.
- The data table's grid edits one cell at a time, but a person may have several spells that have to be checked together.
- There are no shortcuts, since each action is an ordinary control that the keyboard reaches.
