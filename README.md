# The Ever Renewed Island

A web page that draws a club as a floating island of reeds, to show how it lasts while its people are replaced. Each reed is a member. Every year's newcomers are laid on top, and those who leave drift away from underneath. It's written in Stet, whose pages are experimental, and it has been tried only in Chromium.

    stet run --watch    # serves the page, and needs Node 22.15 or later
    stet test           # runs the tests, which need Chromium
    stet prove          # proves the claims
    stet release        # writes the site to site/dist

The page opens on a made-up rowing club. Choose **Start your own** to enter yours.

- **Island.** Play the years, or pick any date. The day when the founders became a minority and the day the last one left are marked. Pick a reed or find a name to follow one person, and save a picture for the invitation.
- **How long they stayed.** Slide the layers to a common beginning, overlay their staying curves, and compare any two.
- **Members.** Type people in, or import three columns from a spreadsheet: name, joined and left. Enter a name again to record a return.

The club is kept in your browser and sent nowhere, so download the roll for a lasting copy. That file has the people and their dates, but not the club's name or a chosen founders' date.

## Where the brief was silent

These are our answers, for the owner to confirm.

- **Founders** are those who joined on the first day, or by a later date that you choose. They have a layer of their own.
- **They became a minority** on the first day that the others outnumbered them, even if they later recovered. A tie isn't a minority. **The last one left** only if no founder is a member today.
- **A member** counts on the day that they join, and not on the day that they leave, so those can't be the same day. A leaving date may be in the future, but a joining date may not. Dates have to be complete, with a four-digit year.
- **A name is a person,** whatever its capitals and spacing. Two people who share one need an initial or a nickname.
- **Someone who rejoins** goes back to their first layer. Their stay is their spells added up, and is a departure only if they aren't a member today.
- **Staying curves** are Kaplan–Meier estimates as of today, whatever date the island shows. As with any such curve, one falls to 0% if its longest stay has ended, even while someone with a shorter stay is still there.
- **An import** adds nothing until every row can be read, and skips rows that are already on the roll. It passes over wholly blank rows and headings. A heading has no digit in its date columns, and its second cell tells of joining. It also needs a usual title, such as "Name", over the names, or usual titles, such as "From" and "To", over both dates. A doubtful row is reported.

## The rules, and how they're checked

The proofs are about the calculations, nearly all in site/src/rules. No proof covers what is painted or written on the page.

| Rule | Proved | Only tested |
|-|-|-|
| The reeds on any date equal the members on that date | The layers hold exactly one reed for each member, in that member's own layer, and none for anyone else | Which year a date is in, the layers' order, and placing and painting the reeds |
| Someone who rejoins is never doubled | The roll has one record for each name, a person's spells never overlap, and nobody is both on the island and adrift, or adrift twice | Which spellings count as one name |
| Current members never count as departures | No member drifts away. A curve counts each of its people once, as a departure just if they aren't a member today, and drops just where someone left | The length of each stay, and the size of each drop, which is compared with a published example and with a second method |
| A staying curve ends where its observations end | A curve is as long as its longest stay, and gives a share up to there and none beyond | That the drawn line stops there |
| The founders' days are right | The minority day is the first day, up to today, on which they were outnumbered. A founder was a member the day before the last one left, and none has been since. Each is found whenever there is one | Finding the club's first day, and showing the days |

Page tests read back the figures, the tables and some pixels of each canvas for a small club that was worked out by hand. They also cover the forms, importing, Undo, two tabs at once, full storage, a phone's width and a club of 5,000. With 1,000 members on the island at once, it played at about 13 frames a second without a GPU.

## The code

In site/src, rules/ has the calculations, picture/ lays out and paints the canvases, and views/ has the markup. The files beside them hold the page's state and its wording.

The page uses Stet's look, icons, tabs, menus, dialogs, toasts, combobox, uploads, data tables and undo. It leaves out these parts:

- Tooltips attach to elements, and a reed is only paint, so a name tag shows beside the island.
- extra/zoomable isn't needed, since the island is always fitted to the window and the finder picks out even a thin reed.
- The data table's grid edits one cell at a time, but a person may have several spells that have to be checked together.
- There are no shortcuts, since each action is an ordinary control that the keyboard reaches.
