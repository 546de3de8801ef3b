# Closing Credits Builder

A web page that fits closing credits into a fixed running time, as cards or a steady roll, and keeps them clear of the captions that are still playing. It has no server. It's written in Stet, whose pages are experimental, and has been tried only in Chromium.

    stet run --watch    # serves it at http://127.0.0.1:8080
    stet test           # needs Node 22.15 or later, and Chromium
    stet prove
    stet release        # writes the site to site/dist

## Using it

It opens with a sample, and refits at every key.

1. Under **Credits**, stack cast lists, departments and single cards, and drag them into order. In a list, each line is `Name` or `Role | Name`, and two columns can be pasted from a spreadsheet. In a single card, each line is a name, and gets a card of its own. Open a block to give it a contract's [terms](#terms).
2. Type the **Slot**, and choose **Cards** or **Roll**. A time can be written as `12.5`, `1:30`, `00:00:12:12` or `312f`.
3. Under **Captions**, enter their times, or import an SRT or WebVTT file of up to 2 MB. A [damaged timing](#caption-files) refuses the whole file. Set **Credits start at** under **Settings**, which also has the reading time, the frame rate and the [card fade](#fades). If the file has a clock of its own, line it up beside the captions, as in **Caption time** `0` **is timecode** `10:00:00:00`.
4. Play or scrub the preview, and **export the cue sheet** as CSV. If the credits don't fit, the page says how many frames off the slot is and offers one that fits, or says that none would. It also offers another arrangement, if one fits.

The project is saved in the browser, and can be saved to a file. The last 200 changes can be undone, until the page is reloaded. Press `?` for the keys. Those for Undo and Redo do just what the buttons do, wherever the focus is, so they never undo what's typed in the search box. Limit: Undo in the browser's own menus is still the browser's, and takes back a key from the last field that was typed in.

## The rules that it keeps

1. The durations add up to the slot exactly, in whole frames.
2. Every name appears, in its given order, for at least the minimum reading time at full strength, or the fit is refused.
3. A card that's promised to one person is never shared. It stays a still card even in a roll.
4. No text is in a caption's area while that caption is up, by the clock that's set and on either side of midnight. The area is deep enough for all the lines that are shown in it.
5. There's no preview or cue sheet while a line is in doubt, or a caption that isn't over has no edge.
6. Every preview and cue sheet keeps every term, to the frame.
7. A slot or an arrangement that's offered fits, and no slot is refused that the builder's layouts could fill.
8. The preview fades each card by just the frames that the cue sheet gives, whether it's played or scrubbed.
9. An import takes in every caption of its file, with all its lines, or refuses the file and changes nothing. [Some damage can't be seen.](#caption-files)
10. Undo and Redo do the same by key as by button.
11. Every credited name has something visible in it.

### What's proved

A *plan* is a finished fit: the cues, with their text and their frames. The preview and the cue sheet are made from it. The proofs stop at the plan and its rows, so drawing the preview, showing the tables and writing the CSV are only tested. So is whether a refusal is right: nothing here says that a project is ever fitted.

**From what's typed to what's fitted.** Every plan, and every refusal of a slot, is made from the project as it was typed:

- It has a credit for each line that has a name, in the typed order, with that line's role and its block's heading and kind. There's no plan while any line is in doubt.
- Every name in it has a character that the builder counts as visible. Which characters those are is only tested.
- It has every caption in the page's list that isn't over before the credits start, and no other. Each is at its edge, and at its typed times by the captions' clock. There's no plan while that clock or any caption's times can't be read, or while one of those captions has no edge.
- Each block that has a name has its typed terms, and no others. There's no plan while one of those can't be read, is a hold of zero, or starts before the credits.
- It has the typed slot, minimum, start, frame rate, reading speed and card fade. There's no plan while one of those can't be read.
- At every frame of the slot, the caption area is deep enough for all the lines that are shown there. It's never shallower than was asked, and it's only deeper if that many lines are shown together, in the slot or the frame after it.

Reading each line or field is only tested. That's splitting a block into lines, finding a line's cells, role and name, telling whether it has a name at all, reading a time, and breaking a caption into lines. Importing is only tested too, so it isn't proved that the list has every caption in a file.

**Of every plan.** The search for a fit isn't proved. Its answer is **checked against the rules on every call**, by `approve` in [plan.stet](site/src/rules/plan.stet), and the preview and the cue sheet can only be made from a plan that passed. It's proved that in any such plan:

- The cues follow one another with no gap, and their frames add up to the slot. The cue sheet's rows do the same.
- Every name is in the picture, whole and at full strength, for a run of frames that's at least the minimum. If it has a role, that's on the same row all the while.
- Nobody's reading time begins before that of the person who's listed just ahead of them.
- A promised card is still and has one name. From its In to its Out, the picture has no text but that person's own, so nobody else's name, role or heading.
- A name with a hold is on a still card, and is at full strength for at least, or for exactly, that time. A held list's card has nobody from another block, and the list doesn't run on before or after it.
- All the names with equal time can be read for the same number of frames, on cards of the same length.
- A block with a start begins a cue, and that cue comes in on just that frame.
- Every still card has all its text from its In to its Out. Its row of the cue sheet has the project's fade, and a roll's has none. Its strength rises and falls in even steps over just that many frames, and is full between them.
- At every frame, each line of text is outside the area of every caption that's up, and inside the safe area, going by the builder's table of letters' widths. It's also at least 40 pixels from every line of the captions, as the preview places them. A caption's own file may place it [further in](#clocks-cells-and-edges).

The check also sees that a cue's names run in order, across and then down, that each block has its heading, that each role comes just before its own name, and that each cue has time for its reading load, besides any card's fades. Nothing further is proved from those.

**Of the code itself,** with no check behind them:

- A name's reading time in a cue counts every frame in which it's whole and unfaded, and no other.
- The length that's worked out for one roll gives each of its names the minimum, as does any longer one, and a frame less doesn't. The time for one cue's reading load is also the least that's enough.
- Sharing out the spare frames loses none, cuts no cue short, stretches no exact one, and moves none out of the time that was found to be clear for it. Choosing the equal cards' length comes before that, and is only tested.
- A roll's move from one frame to the next is always within a pixel of its average speed.
- A caption's time is rounded outward just once, by less than a frame from where its clock puts it.
- Whatever day of timecode a caption's times are written for, it has each frame of the credits in which it's up. That's for the first twelve hours of the credits, and a caption that has some length and is shorter than twelve hours.
- A caption of no length is over if it's at the credits' start or less than twelve hours before it, to the frame, and is a mistake in the twelve hours after. So is any that goes out up to twelve hours before it comes in.
- Each frame's timecode, drop-frame included, is a real one under 24 hours that names that frame of the day. Writing it as text is only tested.

The proofs cover calls that return. A number too large for 64 bits would panic.

### What's only tested

- That a sound project with no terms is fitted, or is offered a slot that fits, in the format and columns that were asked for.
- That a project with terms is refused only if no layout keeps them, that it gets the right answer of the three, with the right frames and block, and that what's offered fits. [Generated projects](site/src/rules/terms.tests) are compared with the slow model, with and without a fade. It tries every length for the equal cards.
- Finding an exact hold that's too short or that clashes, and the wording of the Terms column.
- That the extra time it asks for is the least that would do. That's compared, on generated projects, with [a slow model](site/src/rules/slow_fit.tests) that works out its own layouts and counts a roll's frames one by one. Allowing for a taller caption that the extra time takes in is tested apart from that. That time is the least among the layouts that are described below, and not among all that a person might devise.
- That frames are shared in proportion to reading load or a hold, with any fades, that equal cards get their share rounded down, that with no terms the most hurried card gets the most time it can, and the counting of that load.
- Reading a typed line, time or caption, and importing a caption file, which is tried on generated files in several layouts, with escapes, sizes and no-break spaces, and with their timings cut or damaged at every place. That includes reading UTF-16, finding which captions aren't at an edge, and counting those that play during the credits.
- Writing the CSV. It's [read back](site/src/rules/cue_sheet.tests) on generated projects, and its times, names, roles, headings, fades and room for captions are compared with what was typed.
- That text doesn't touch other text, and the table of widths, which is compared with what Chromium draws for the Latin, Greek and Cyrillic letters up to U+FFFF, apart from accented ASCII letters past U+017F.
- That the page draws what the plan says, at the plan's strength, whether it's played or scrubbed, that captions don't fade, that an opened block is at full strength, that the ruler's labels are whole or left out, and saving and undo. The keys for Undo and Redo are compared with the buttons in Chromium, at each Tab stop from the title to the reports' last row.

## Terms

A block can have any of these together. No term gives a card less than the minimum or its reading load, or lets it cover a caption. A block with no names is left out with its terms, even mistaken ones.

- **A hold** is **At least** or **Exactly** a time, which is written like the minimum and rounded up. With no time, there's no hold. On a single card it applies to each name's card. A list with a hold is one still card of its own, even in a roll, and is never cut. "At least" raises the card's need, also for sharing spare frames, and "Exactly" takes none of them.
- **Equal time** gives all the single cards that have it the same number of frames. Each counts as needing the most that any of them needs. They get their share rounded down, as far as captions and terms allow, and an exact hold on one sets them all. If a start or a caption puts them at different paces, they all get the smallest of their shares, so that no other card is hurried for them.
- **Starts at** is the In of the block's first cue, on the day nearest the credits' start. So the block begins a new card or roll, which later blocks may join. It's a timecode, or a count of the programme's frames such as `900150f`, and never seconds or a clock.

**These mistakes stop the fit:** a term that can't be read, a hold of zero, a start before the credits', an exact hold that's less than its card or an equal one needs, and equal cards with different exact holds.

**If the terms don't fit the slot,** the page gives the first of these answers that applies, and offers another arrangement if one fits. If none does, Auto prefers the earliest answer, and then the fewest frames off.

1. A longer slot would keep them, and it asks for the least extra time.
2. A shorter one would, and it offers the longest.
3. No slot would help, and it names the first block whose terms can't be kept with those before it. It says how many frames too early that block starts if those before it can't be over by then, and it could start as soon as they are. If a later equal card makes an earlier one too long for a start between them, the block with the start is the one that's named.

Each of those slots has its own depth of caption area, so a shorter one may be offered because it leaves out a tall caption. Between two answers that no slot would help, Auto prefers a start that's only too early, and then the later block. The layout is chosen afresh from each start to the next, so a tight spot doesn't hurry the rest.

Limit: a block with no terms can be the one that's named, if it takes the credits into a caption that's too tall for an earlier block's terms. A roll is judged whole, and named by its first block. With terms, 1,500 names and 720 captions refit in 0.1 to 0.9 seconds in Chromium. The slowest project that was tried took a second, with 100 held lists that fill the picture and an equal card before each. A release from before terms would drop them from a saved project.

## Fades

**Card fade** is one time for the whole project, which is written like the minimum and rounded up. Blank or zero is a cut, as in a new project or an older one. A fade that can't be read stops the fit.

- With a fade of N frames, every still card fades up over its first N frames and down over its last N, between its own In and Out. Its first frame is at 1/(N+1) of full strength, its second at 2/(N+1), and its last frames mirror those. All its text fades together, and it's gone before the next cue begins.
- A roll dims only at the ends of its window, and captions never fade.
- **A fade is no part of the reading time.** Only the frames between the fades count for the minimum, the reading load and **Time per name**. So a card's need is 2N frames more, also for sharing spare frames: 58 frames, for a minimum of 50 and a fade of 4. A tight slot that fits with cuts can be refused with a fade.
- **A fade is no part of a hold.** With a fade of 4, `Exactly 80f` is 80 frames at full strength, and 88 from In to Out.
- A start is still the card's In, where its fade up begins. A fading card keeps clear of the captions, and a promised one isn't shared.
- Opening a block, or choosing a cue or a name in a report, goes to its card's first frame at full strength. **Next cue** and **Previous cue** go to the In.
- The cue sheet's last column, `Fade (frames)`, has N for a still card and is empty for a roll.

Limit: a release from before fades would drop the setting from a saved project.

## Caption files

A file is read as UTF-8, or as UTF-16 if it begins with a byte order mark, in either order. Limit: one in UTF-16 with no mark "has no SRT or WebVTT captions in it". One in an older encoding gives its times, and loses its accents.

**A damaged timing refuses the file,** by its line number, and nothing changes. That's a line that can't be read as a timing, and that:

- has `-->` in it, or opens with one of two exact times such as `00:14.000`, wherever it is;
- begins with digits and a colon where a timing belongs. In WebVTT that's after an empty line, or after a label there that isn't `NOTE`. In SRT it's after a caption's number, or after a blank line if the file has no numbers. A number is a caption's if it's the next in order, or has a blank line above it and none below;
- or opens with an exact time, after any other blank line or SRT number.

A WebVTT label that has a timing under it may begin with a time.

Limit: some damage can't be seen. Check the number of captions that the import reports.

- A file that's cut between captions, in a caption's words, or before a timing's first colon, passes for a shorter file.
- A timing that has gone, or has lost both its arrow and its opening digits or colon, loses its caption. So can a damaged one that has also lost the blank line or the number above it. What's left may become words of the caption before.
- A slip that leaves another time, as `00:16` for `00:16.500`, is read as that time.
- WebVTT words that come after an empty line belong to no caption, as in a player.

Limit: words that look like a timing by those rules refuse a sound file, as `EXIT --> this way` does, with "a time that can't be read".

**Escapes** are each read once, as their character, in SRT too. Those are the numbered ones, such as `&#39;` and `&#x27;`, and `&amp;`, `&lt;`, `&gt;`, `&quot;`, `&apos;`, `&nbsp;`, `&lrm;` and `&rlm;`. Anything else stays as it's written, as does a number that's no character's. Marks of direction take no room, so a line with nothing else is empty.

**A line of only no-break spaces counts as one line,** however they're written, for the caption area and in the preview. An empty line doesn't count, and nor does one of other spaces.

**A WebVTT caption with `size:N%`** breaks at 0.7 × N characters, rounded down, and from 1 to 42. Its row says so, and it keeps that length when its words are edited.

Limit: players differ, so one may break a narrow caption into more lines than that rule does. A player may also give a line to spaces or marks that aren't counted here. Captions that were imported before sizes, escapes and no-break spaces were read stay as they were, until they're imported again. A release from before sizes would drop them from a saved project.

## Clocks, cells and edges

**The captions' clock** is real time. "Caption time ___ is timecode ___" says what it reads at one frame of the programme, and both begin at zero.

- It moves every caption time that's written as a clock or in seconds, and never one in timecode or frames. The times stay as they were written.
- The caption time has to be a clock or seconds, and the timecode has to come to a whole frame. Anything else stops the fit.
- An import leaves it alone, and says how many of its captions play during the credits. If none does, it points to this setting.
- Limit: the page can't tell that the setting is wrong, and gives no warning if any caption plays. One that should play may then be left out as over. At 23.976 fps, real time and timecode drift apart by 3.6 seconds an hour from the moment that's set. There's no 29.97 non-drop.

**A caption of no length** is over if it's at or before the start of the credits' first frame. A later one stops the fit, as does any caption that goes out before it comes in. That goes by its times before they're rounded to frames.

**Timecode wraps at 24 hours,** wherever it's shown or exported. Hours of 24 and more can still be typed, and an offered slot is a length, so it doesn't wrap.

- A caption is taken on the day that puts its in time's frame nearest the credits' start, or the later day on a tie. But one that's up when the credits start keeps its room, even if it's been up for twelve hours. An out time that's over twelve hours before its in time is the next day's.
- A day is 24 hours of timecode. But a caption time that's over twelve hours before the one that's set is a real day later, since its own clock has passed midnight.
- Limit: credits that run for over twelve hours leave no room for captions after that. At 23.976, 29.97 and 59.94 fps the two kinds of day differ, by up to 86 seconds. So if a file's own clock starts again at midnight, set a caption time from shortly before then.

**A line, a cell or a heading with nothing visible in it is empty.** That's one with only spaces, control characters, the characters that Unicode says to ignore, such as a zero-width space, a blank Braille cell, or accents with no letter. A real name keeps all its characters, though its spaces are tidied. Limit: a character that's blank only in some font counts as visible.

**Tabs and bars divide a line into cells.** A line is in doubt, and stops the fit, if:

- it's in a single card, and has more than one filled cell;
- it's in a list, and has more than two, or two on one side of its first bar;
- it's in a list, with only its first cell filled and a tab after that, and another line of that list has both a role and a name.

Limits:

- Two names in one cell are one name, so `Ann Lee & Bo Wu` share a promised card. Two cells in a list are never two people.
- A list of only roles, each with a tab after it, credits them as people. So does a paste with an empty first column, for a role that has no name.
- A spare bar is credited. `Cook | Al Ng |` names `Al Ng |`, `Maid | |` names `|`, and a single card keeps its bars.
- A spreadsheet's cell with a line break in it is pasted in quotes, and becomes two credits.

**A caption is imported with no edge** if its file places it by a region, by coordinates (`X1:`, `\pos`, `\move`), by a code for mid-screen, or on a line that's more than 25% and less than 75% of the way down. Unless it's over before the credits start, it stops the fit until Top or Bottom is chosen, even if it comes after the slot.

Limit: the choice doesn't change the file, so the caption has to be moved there too. One that's within a quarter of an edge gets that edge's area, though it may play further in and be covered, as at `line:75%`. A WebVTT line number is taken as one of 16 rows, and vertical text is treated like any other. A project that was saved with a guessed edge keeps it, until its captions are imported again.

## What the brief left open

- **Reading load** is the number of characters, with headings and roles. A cue needs the minimum time, or its load at the fastest reading speed, whichever is longer, and a card needs its fades too. Spare frames are shared in proportion to that need, as far as the captions allow.
- **Columns.** It tries one, two and three, and Auto takes the fewest that fit. A block with long names gets fewer. Names run across and then down, so that they come into a roll in order.
- **Cards** cut or fade from one to the next, with no blank between. A block that's too tall is cut into even parts, each with the heading, to suit the whole safe area or what the captions leave of it. Whole departments may share a card, unless that's turned off, and a cast list never does. Of the ways to do this, it picks the one that gives the most hurried card the most time, to the nearest 1%. Uneven parts aren't tried, so eight long names and eight short ones, in one column, are asked for 154 frames where cards of four and twelve would take 120.
- **A roll** begins and ends empty, and keeps one window and one speed throughout. A single card divides it into two rolls, whose speeds may differ by half, as 7.4 and 4.8 pixels a frame. Time spent fading at the window's ends doesn't count as reading time. A roll needs the least length from which every longer one also gives each name its minimum. A slightly shorter one may pass by the luck of how its frames fall, and isn't looked for.
- **The caption area** is a strip along the bottom or the top. It's two lines deep unless that's changed, and grows to four if a caption in the slot needs it, at 42 characters to a line or [fewer](#caption-files), with a longer word cut to that. It's 42 in Chinese or Japanese too, though such a line is wider than the picture. That one depth holds for both edges and the whole slot. Captions that are shown at one edge in the same frame are stacked, even for one frame. One that comes in partway through a frame has its area from that frame and its words from the next, unless it's gone by then. So two that only meet aren't stacked.
- **Rounding** goes the safe way: the slot down, the minimum up, and a caption outward. A cue's Out is the first frame after it.
- **A mistake stops the fit,** such as a time that can't be read, more than four lines of captions at once (even after the slot), or a name that's wider than the picture. So does a block whose longest role and longest name can't go side by side. No time can reach 100 hours, so a slot that would isn't offered. A block or a role that has no name yet is left out, and says so.
- **The browser keeps one project.** Nothing asks before it's replaced. One that's been replaced is gone after a reload, or a change in another tab, unless it was saved to a file. One that can't be read gives way to the sample without a word, though its text is kept in the browser's storage as `project.unread`. A browser that's killed can lose its last minute.
- **The picture** is 1920 by 1080, set in Arial or a font with the same widths.
- **Widths** come from a table, so that a project fits in the same way on every machine. ASCII has Arial's, an accented letter has about its plain letter's, and the Latin, Greek and Cyrillic letters that are wider than a square, such as `Ǆ`, have been measured. Limit: these widths are still a guess.
  - Every other character is taken to be square. Most letters are narrower, so `Заместитель директора | Александра Константинова` is refused as too wide, though it would fit. Some characters are wider, and can run out of the safe area: emoji, signs such as `№` and `‱`, and letters of other scripts, such as Arabic, Indian scripts and Canadian syllabics.
  - A combining mark is taken to have no width, though some have, as do many Indian vowel signs.
  - A letter that the font lacks is drawn in another, which may be wider. That can add a fifth to an accented letter past U+017F, as in Vietnamese. The wide letters that Arial lacks were measured in DejaVu Sans.

## Other limits

- **The reports can hide rows.** If **Rows per page** is lowered and the list then becomes short, the pager goes while some rows are still on a later page. Going to the other report and back shows them. The export has them all.
- **Credits start at** takes a clock as real time. At 23.976 fps, `01:00:00` starts the cue sheet at 00:59:56:09, so type a timecode.
- **The export can change a name.** A line of a cue's text that begins with `@`, `-` or `=` gets an apostrophe, as a guard against formulas.
- **A roll is one cell of the export,** and one of 1,000 names with roles can pass the 32,767 characters that Excel's cells hold.
- **Headings are always put in capitals,** in the export too, and by no language's own rules. `McFly` becomes `MCFLY`, and the Turkish `Çeviri` becomes `ÇEVIRI`.
- **A name that's too wide for a single card's large letters** is set at 46 pixels in place of 96, with no warning.

## The code

site/src/rules has the rules, with no page in them. A typed `project` is read into a `job`, with `caption_clock` to place its captions, and `characters` for those that don't show. `subtitles` reads a caption file. `typeset`, `roll` and `pieces` list the possible cards and rolls, with `needs` for what holds and equal time come to. `route` finds a way through them, with `lengths` to search for the equal cards' one length. `timing` divides the frames, and `plan` checks the result, with `notes` for its roles and headings and `terms` for its terms. `fit` tries each arrangement at each `depth` of caption area, and `obstacle` finds the block to blame. `desk`, `player`, `files` and `commands` hold the page's state, and site/src/views draws it.

It uses Stet's look, sortable list, data table, undo, tabs, menus, dialog, toasts, tooltips, shortcuts, file button and icons. It leaves these:

- extra/panes, since the editor and the preview have to stack on a phone, and the preview takes its size from the window.
- extra/data_table for the captions, which are a form of several lines to a row, in a narrow column.
- extra/zoomable, since the preview is there to show the whole frame.
- uploads' queue and drop zone, since nothing is sent, and the whole page takes a dropped file.
