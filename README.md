# Closing Credits Builder

This web page fits a programme's closing credits into a fixed running time, as still cards or a steady roll, and keeps them clear of the captions that are still playing. It's for operators in a broadcaster's captioning unit. You type the names, the time that's available and the captions' times. The page plays a preview and exports a cue sheet, or tells you how much more time you need.

It has no server. It's written in Stet, whose pages are experimental, and it has been tried only in Chromium.

## Making your first credits

Run `stet run --watch` in this folder, and open http://127.0.0.1:8080. That needs Node 22.15 or later. The page opens with a sample, and fits the credits again at every key.

1. Open the **More** menu (…) at the top, and choose **Start a new project**.
2. Click **Cast list**, and type these two lines under **Names**:

       Nurse | Ann Lee
       Cook | Bo Wu

3. Click **Single card**. Type `Directed by` as its **Heading**, and `Cy Roe` as its **Name**.
4. Type `10` as the **Slot**, which is the running time, here in seconds.
5. Under **Captions**, click **Add at playhead**. Type `1` and `3` as its in and out times, and `Goodnight.` as its words.
6. Press play to see the preview, and click **Export cue sheet**. You get this file:

       Cue,In,Out,Frames,Frame rate,Type,Columns,Top (px),Bottom (px),Speed (px/frame),Captions,Text,Terms,Fade (frames)
       "1","00:00:00:00","00:00:05:00","125","25","Card","1","438","642","","1","CAST
       Nurse | Ann Lee
       Cook | Bo Wu","","0"
       "2","00:00:05:00","00:00:10:00","125","25","Single card","1","430","650","","0","DIRECTED BY
       Cy Roe","","0"

Each row is a *cue*, which is one card or one roll. It runs from its In to its Out, which is the first frame after it. Each of these cards needs the *minimum* of three seconds, so they share the slot equally. If you type `5` as the slot, the page says "Needs 1.00 s more", and offers a slot that fits.

A real programme may need more:

- A *block* is a cast list, a department or a single card, and you drag the blocks into order. A single card is promised to one person.
- A block can have a contract's [*terms*](#terms). A *hold* keeps its card up for a set time, *equal time* makes single cards last as long as one another, and a *start* brings it in at a set timecode.
- You can [import captions](#caption-files) from an SRT or WebVTT file. The *caption area* is the strip of the picture that's kept clear for them.
- **Settings** has the minimum, the reading speed, the frame rate and the timecode at which the credits start. It also has the [*fade*](#fades), which is the time that each card takes to appear and to go. Between its fades, a card is at *full strength*.
- You can choose **Roll** in place of **Cards**, and you can press `?` to see the keys.

## The rules that always hold

The search for a fit isn't proved. Its answer is checked against the rules on every call, and only a fit that passes gets a preview or a cue sheet. Below, "proved" means that it's true of every fit that passes. The proofs stop at the fit and its rows, so drawing the preview, showing the tables and writing the file are only tested. They cover calls that return, and a number too large for 64 bits would panic.

1. **The durations add up to the slot exactly, in whole frames.** It's proved that the cues, and the cue sheet's rows, follow one another with no gap and fill the typed slot. Reading a typed time is only tested.
2. **Every name appears, in its given order, for at least the minimum at full strength, or the fit is refused.** This is proved for each line that has a name, and so is its role being on the same row all the while. Dividing a block into lines, roles and names is only tested.
3. **A card that's promised to one person is never shared, and stays still even in a roll.** It's proved that from its In to its Out, the picture has nobody else's name, role or heading.
4. **No text is in a caption's area while that caption is up, and the area is deep enough for all its lines.** This is proved for every caption in the list, by the clock that's set and on either side of midnight, for credits and captions of under twelve hours. It's also proved that the area only grows when that many lines are shown together, and that text stays 40 pixels from the captions as the preview places them. So is its staying inside the *safe area*, the middle nine tenths of the picture, by a table of letters' widths. That table, and breaking a caption into lines, are only tested.
5. **There's no preview or cue sheet while a line is [in doubt](#names), or a caption that isn't over has [no edge](#caption-files).** This is proved. It's proved too that there's none while a setting, a caption's time or a credited block's term can't be read. Finding a line's cells and a file's edges is only tested.
6. **Every preview and cue sheet keeps every term, to the frame.** This is proved for the holds, equal time and starts as they were typed. Finding an exact hold that's too short or that clashes is only tested.
7. **A slot or an arrangement that's offered fits, and no slot is refused that the builder's layouts could fill.** This is only tested, against a slow model on generated projects. So are the frames that it asks for and the block that it blames. Nothing proves that a project is ever fitted.
8. **The preview fades each card by just the frames that the cue sheet gives, whether it's played or scrubbed.** It's proved that each card has all its text throughout, and rises and falls in even steps over the typed fade. Drawing that is only tested.
9. **An import takes in every caption of its file, with all its lines, or refuses the file and changes nothing.** This is only tested, on generated files with their timings damaged at every place. [Some damage can't be seen.](#caption-files)
10. **Undo and Redo do the same by key as by button.** This is only tested, in Chromium at each Tab stop.
11. **Every credited name has something visible in it.** This is proved, but which characters count as visible is only tested.

The check on every call also sees that names run across and then down, that each block has its heading, and that each cue has time for all its characters to be read. Some of the arithmetic is proved too: a roll's least length and steady speed, the rounding of captions, what becomes of a caption of no length, and each frame's timecode. Sharing spare frames is proved to lose none and cut no cue short, but its proportions are only tested, as is that no text touches other text.

## The rules in detail

Each subject ends with its limits, if it has any.

### Names

In a list, each line is `Name` or `Role | Name`, and you can paste two columns from a spreadsheet. In a single card, each line is a name, and gets a card of its own. A block or a role that has no name yet is left out, and says so.

A line, a cell or a heading with nothing visible in it is empty. It's one with only spaces, control characters, a blank Braille cell, accents with no letter, or characters that Unicode says to ignore, such as a zero-width space. A real name keeps all its characters, though its spaces are tidied.

Tabs and bars divide a line into cells. A line is *in doubt*, and stops the fit, if:

- it's in a single card, and has more than one filled cell;
- it's in a list, and has more than two, or two on one side of its first bar;
- or it's in a list, with only its first cell filled and a tab after that, and another line of that list has both a role and a name.

**Limits**

- Two names in one cell are one name, so `Ann Lee & Bo Wu` share a promised card. Two cells in a list are never two people.
- A list of only roles, each with a tab after it, credits them as people. So does a paste with an empty first column, for a role that has no name.
- A spare bar is credited. `Cook | Al Ng |` names `Al Ng |`, `Maid | |` names `|`, and a single card keeps its bars.
- A spreadsheet's cell with a line break in it is pasted in quotes, and becomes two credits.
- A character that's blank only in some font counts as visible.
- Headings are always put in capitals, in the export too, and by no language's own rules. `McFly` becomes `MCFLY`, and the Turkish `Çeviri` becomes `ÇEVIRI`.

### Times

You can write a time as seconds (`12.5`), a clock (`1:30`), a timecode (`00:00:12:12`) or frames (`312f`). A time that can't be read stops the fit. Rounding goes the safe way: the slot goes down, the minimum, a hold and a fade go up, and a caption goes outward.

Timecode wraps at 24 hours, wherever it's shown or exported. You can still type hours of 24 and more, and an offered slot is a length, so it doesn't wrap.

**Limits**

- No time can reach 100 hours, so a slot that would isn't offered.
- **Credits start at** takes a clock as real time. At 23.976 fps, `01:00:00` starts the cue sheet at 00:59:56:09, so type a timecode.
- There's no 29.97 non-drop.

### Cards, rolls and their frames

A cue's *reading load* is its number of characters, with headings and roles. It *needs* the minimum, or its load at the fastest reading speed, whichever is longer. Spare frames are shared in proportion to need, as far as the captions allow.

The builder tries one, two and three columns, and **Auto** takes the fewest that fit. A block with long names gets fewer. Names run across and then down, so that they come into a roll in order.

Cards follow one another with no blank between. A block that's too tall is cut into even parts, each with the heading, to suit the whole safe area or what the captions leave of it. After each card, what's left of the block is cut afresh for the room that the next one has, so eleven names can become cards of four and seven. Whole departments may share a card, unless that's turned off, and a cast list never does. Of these layouts, the builder picks the one that gives the most hurried card the most time, to the nearest 1%.

A roll begins and ends empty, and keeps one window and one speed throughout, to within a pixel a frame. Its text dims at the ends of the window, and that doesn't count as reading time. A roll needs the least length from which every longer one also gives each name its minimum.

**Limits**

- No other uneven cuts are tried. Eight long names and eight short ones, in one column, are asked for 154 frames where cards of four and twelve would take 120.
- A single card divides a roll in two, and their speeds may differ by half, as 7.4 and 4.8 pixels a frame.
- A slightly shorter roll may pass by the luck of how its frames fall, and isn't looked for.

### Fades

**Card fade** is one time for the whole project. Blank or zero is a cut, as in a new project or one that was saved before there were fades. Rolls and captions don't take this fade.

With a fade of N frames, every still card fades up over its first N frames and down over its last N, between its own In and Out. Its first frame is at 1/(N+1) of full strength, its second is at 2/(N+1), and its last frames mirror those. All its text fades together, and it keeps clear of the captions as it does.

Only the frames between the fades count for the minimum, the reading load, a hold and **Time per name**. So a card needs 2N frames more, also when spare frames are shared, and a tight slot that fits with cuts can be refused. With a fade of 4, a minimum of 50 takes 58 frames, and `Exactly 80f` takes 88.

### Terms

Open a block to give it any of these together. No term gives a card less than the minimum or its reading load, or lets it cover a caption. A block with no names is left out with its terms, even mistaken ones.

- **A hold** is **At least** or **Exactly** a time, and there's none while that time is blank. On a single card it applies to each name's card. A list with a hold is one still card of its own, even in a roll, and is never cut. "At least" raises the card's need, and so its share of the spare frames, and "Exactly" takes none of them.
- **Equal time** gives all the single cards that have it the same number of frames. Each counts as needing the most that any of them needs. They get their share rounded down, as far as captions and terms allow, and an exact hold on one sets them all. If a start or a caption puts them at different paces, they all get the smallest of their shares, so that no other card is hurried for them.
- **Starts at** is the In of the block's first cue, where any fade up begins, on the day nearest the credits' start. So the block begins a new card or roll, which later blocks may join. It's a timecode, or a count of the programme's frames such as `900150f`, and never seconds or a clock. The layout is chosen afresh from each start to the next, so a tight spot doesn't hurry the rest.

The fit is stopped by a hold of zero, a start before the credits', an exact hold that's less than its card or an equal one needs, or equal cards with different exact holds.

**Limits**

- With terms, 1,500 names and 720 captions refit in 0.1 to 0.9 seconds in Chromium. The slowest project that was tried took a second, with 100 held lists that fill the picture and an equal card before each.

### When the credits don't fit

The page gives the first of these answers that applies, and offers another arrangement of format and columns if one fits.

1. A longer slot would do, and it asks for the least extra time.
2. A shorter one would, and it offers the longest.
3. No slot would help, and it names the first block whose terms can't be kept with those before it. It says how many frames too early that block starts if those before it can't be over by then, and it could start as soon as they are. If a later equal card makes an earlier one too long for a start between them, it names the block with the start.

Each slot has its own depth of caption area, so a shorter one may be offered because it leaves out a tall caption. If no number of columns fits, Auto prefers the earliest answer, and then the fewest frames off. Between two that no slot would help, it prefers a start that's only too early, and then the later block.

**Limits**

- The extra time is the least among the builder's layouts, and not among all that a person might devise.
- A block with no terms can be the one that's named, if it takes the credits into a caption that's too tall for an earlier block's terms.
- A roll is judged whole, and is named by its first block.

### The caption area

The area is a strip along the bottom or the top. It's two lines deep unless you change that, and it grows as far as four if the captions in the slot need it. That one depth holds for both edges and the whole slot. More than four lines at once stop the fit, even after the slot.

A caption breaks at 42 characters to a line, and a longer word is cut to that. A WebVTT caption with `size:N%` breaks at 0.7 × N characters, rounded down, and from 1 to 42. Its row says so, and it keeps that length when you edit its words.

A line of only no-break spaces counts as one line, however they're written. A line that's empty or has only other spaces doesn't count. Marks of direction take no room, so a line with nothing else is empty.

Captions that are shown at one edge in the same frame are stacked, even for one frame. One that comes in partway through a frame has its area from that frame and its words from the next, unless it's gone by then. So two that only meet aren't stacked.

**Limits**

- A player may break a narrow caption into more lines than this, or give a line to spaces or marks that aren't counted here.
- A line has 42 characters in Chinese or Japanese too, though it's then wider than the picture.

### The captions' clock

The captions' clock runs in real time. "Caption time ___ is timecode ___" says what it reads at one frame of the programme, and both begin at zero. If a file counts from a programme that begins at ten hours, set **Caption time** `0` **is timecode** `10:00:00:00`. The first has to be a clock or seconds, and the second has to come to a whole frame, or the fit is stopped.

The setting moves every caption time that's written as a clock or in seconds, and never one in timecode or frames. The times stay as they were written. An import leaves the setting alone, and says how many of its captions play during the credits. If none does, it points to this setting.

A caption is taken on the day that puts its in time's frame nearest the credits' start, or the later day on a tie. But one that's up when the credits start keeps its room, even if it's been up for twelve hours. An out time that's over twelve hours before its in time is the next day's. A day is 24 hours of timecode, except that a caption time that's over twelve hours before the one that's set is a real day later, since its own clock has passed midnight.

A caption of no length is over if it's at or before the start of the credits' first frame. A later one stops the fit, as does any caption that goes out before it comes in. That goes by its times before they're rounded.

**Limits**

- The page can't tell that the setting is wrong, and gives no warning if any caption plays. One that should play may then be left out as over.
- At 23.976 fps, real time and timecode drift apart by 3.6 seconds an hour from the moment that's set.
- At 23.976, 29.97 and 59.94 fps the two kinds of day differ, by up to 86 seconds. So if a file's own clock starts again at midnight, set a caption time from shortly before then.
- Credits that run for over twelve hours leave no room for captions after that.

### Caption files

An SRT or WebVTT file can have up to 2 MB. It's read as UTF-8, or as UTF-16 if it begins with a byte order mark, in either order.

**A damaged timing refuses the file,** by its line number. That's a line that can't be read as a timing, and that:

1. has `-->` in it, or opens with one of two exact times such as `00:14.000`, wherever it is;
2. begins with digits and a colon where a timing belongs;
3. or opens with an exact time, after any other blank line or SRT number.

In WebVTT, a timing belongs after an empty line, or after a label there that isn't `NOTE`. A label that has a timing under it may begin with a time. In SRT, a timing belongs after a number that's the next in order, or that has a blank line above it and none below. It also belongs after a blank line, if the file has no numbers.

In an SRT file that has numbers, the one before a sound timing is that caption's own if it has a blank line above it or none below. Otherwise it's one of the earlier caption's words.

**Escapes** are each read once, as their character, in SRT too. They're the numbered ones, such as `&#39;` and `&#x27;`, and `&amp;`, `&lt;`, `&gt;`, `&quot;`, `&apos;`, `&nbsp;`, `&lrm;` and `&rlm;`. Anything else stays as it's written, as does a number that's no character's.

**A caption is imported with no edge** if its file places it by a region, by coordinates (`X1:`, `\pos`, `\move`), by a code for mid-screen, or on a line that's more than 25% and less than 75% of the way down. Unless it's over before the credits start, it stops the fit until you choose Top or Bottom, even if it comes after the slot.

**Limits**

- Some damage can't be seen, so check the number of captions that the import reports.
  - A file that's cut between captions, in a caption's words, or before a timing's first colon, passes for a shorter file.
  - A timing that has gone, or has lost both its arrow and its opening digits or colon, loses its caption. So can a damaged one that has also lost the blank line or the number above it. What's left may become words of the caption before.
  - A slip that leaves another time, as `00:16` for `00:16.500`, is read as that time.
  - WebVTT words that come after an empty line belong to no caption, as in a player.
- Words that look like a timing, as `EXIT --> this way` does, refuse a sound file with "a time that can't be read".
- A file in UTF-16 with no mark "has no SRT or WebVTT captions in it". One in an older encoding gives its times, and loses its accents.
- Choosing an edge doesn't change the file, so you have to move the caption there too.
- A caption that's within a quarter of an edge gets that edge's area, though it may play further in and be covered, as at `line:75%`. A WebVTT line number is taken as one of 16 rows, and vertical text is treated like any other.

### The picture and its letters

The picture is 1920 by 1080, and is set in Arial or a font with the same widths. A name that's wider than the picture stops the fit. So does a block whose longest role and longest name can't go side by side.

Widths come from a table, so that a project fits in the same way on every machine. ASCII has Arial's, and an accented letter has about its plain letter's. The Latin, Greek and Cyrillic letters that are wider than a square, such as `Ǆ`, have been measured.

**Limits**

- Every other character is taken to be square. Most letters are narrower, so `Заместитель директора | Александра Константинова` is refused as too wide, though it would fit. Some characters are wider, and can run out of the safe area: emoji, signs such as `№` and `‱`, and letters of other scripts, such as Arabic, Indian scripts and Canadian syllabics.
- A combining mark is taken to have no width, though some have, as do many Indian vowel signs.
- A letter that the font lacks is drawn in another, which may be wider. That can add a fifth to an accented letter past U+017F, as in Vietnamese. The wide letters that Arial lacks were measured in DejaVu Sans.
- A name that's too wide for a single card's large letters is set at 46 pixels in place of 96, with no warning.

### The preview, the reports and the export

Opening a block, or choosing a cue or a name in a report, goes to its card's first frame at full strength. **Next cue** and **Previous cue** go to the In. The cue sheet's last column has the fade's frames for a still card, and is empty for a roll.

**Limits**

- If you lower **Rows per page** and the list then becomes short, the pager goes while some rows are still on a later page. Going to the other report and back shows them. The export has them all.
- In the export, a line of a cue's text that begins with `@`, `-` or `=` gets an apostrophe, as a guard against formulas.
- A roll is one cell of the export, and one of 1,000 names with roles can pass the 32,767 characters that Excel's cells hold.

### Saving and undoing

The project is saved in the browser, and you can save it to a file. You can undo the last 200 changes, until the page is reloaded. The keys for Undo and Redo act on the project wherever the focus is, so they never undo what's typed in the search box.

**Limits**

- The browser keeps one project, and nothing asks before it's replaced. One that's been replaced is gone after a reload, or a change in another tab, unless you saved it to a file.
- A stored project that can't be read gives way to the sample without a word, though its text is kept in the browser's storage as `project.unread`. A browser that's killed can lose its last minute.
- Undo in the browser's own menus is still the browser's, and takes back a key from the last field that you typed in.
- A release from before terms, fades or caption sizes would drop those from a saved project.
- Captions that an earlier release imported stay as they were until you import them again. They may have a guessed edge, or lack their sizes, escapes and no-break spaces.

## The code

    stet test       # needs Chromium
    stet prove
    stet release    # writes the site to site/dist

site/src/rules has the rules, with no page in them. A project goes through its files in this order:

1. `project` holds what was typed. `subtitles` imports captions into it, with `subtitle_lines` to tell a file's lines apart, `placement` for edges and sizes, and `markup` for tags and escapes.
2. `reading` makes a `job` of it, or finds a mistake. `cells` divides a line, `entries` finds a block's people and doubts, and `characters` says what's visible. `typed_time` and `timecode` read times. `caption_clock` finds a caption's frames, `caption_text` breaks and places its lines, and `depth` works out the area that they need.
3. `pieces` lists the possible cards and rolls for each `stage`, which is a part of the picture that captions leave clear. `typeset` sets each on a `sheet`, with `lettering` for widths and `screen` for the picture's geometry. `needs` says how long each has to last, with `roll` for a roll.
4. `route` finds a way through the pieces, keeping its sets of times in `moments`. `lengths` searches for the equal cards' one length, and `timing` shares the spare frames.
5. `fit` tries each arrangement and builds each `cue`, and `obstacle` finds the block to blame. `plan` checks the result in `approve`, with `notes` for its roles and headings and `terms` for its terms.
6. `outcome` runs all of that for the page, and `cue_sheet` makes the rows and the export.

In site/src, `desk`, `player`, `files` and `commands` hold the page's state, and site/src/views draws it. There, `fields` has the id of each field that a mistake can be in.

A file's tests are beside it, under the same name. They share rules/helpers.tests and page_helpers.tests. The spec functions, the check under `approve`, the slow model in slow_fit.tests and the generated projects in drafts.tests repeat the code on purpose, so never merge one with what it checks. The test of letters' widths needs Liberation Sans and DejaVu Sans.

The page uses Stet's look, sortable list, data table, undo, tabs, menus, dialog, toasts, tooltips, shortcuts, file button and icons. It leaves out these parts:

- It doesn't use extra/panes, since the editor and the preview have to stack on a phone, and the preview takes its size from the window.
- It doesn't use extra/data_table for the captions, which are a form of several lines to a row, in a narrow column.
- It doesn't use extra/zoomable, since the preview is there to show the whole frame.
- It doesn't use uploads' queue and drop zone, since nothing is sent, and the whole page takes a dropped file.
