# Reviews

## 2027-01-09, after card fades (10814d5)

**Tried.** I drove the built page in Chromium with real keys, clicks and dropped files: fades as they play, the export, undo, two tabs, full storage, replacing a project and getting it back, odd pasted text, caption files that were cut short, doubled or in other encodings, and a slot of nearly 100 hours. I also fitted 40,000 generated projects with terms, fades and captions at both edges. None failed the plan's check, every offer fitted, and no nearer slot that I tried did. Another 400, of up to 50 blocks and 1,800 captions, each refitted on the page in under 0.2 seconds. I found no fault in the fades, and no proved rule broken.

### Bugs, worst first

Unless it says otherwise, each is at 25 fps, with a slot of 20 s, a minimum of 2 s and cards in one column.

**1. A timing with no readable out time can lose its caption, and the credits then cover it.**

- Input: a single card for Ann Lee, then a cast list of `Role 1 | Name 1` to `Role 14 | Name 14`, with no headings. Import this file, which is cut short:

      WEBVTT

      00:01.000 --> 00:03.000
      Hello

      00:14.000 --

- Right answer: the file is refused, with the line's number. README.md says "A timing that can't be read refuses the whole file."
- It did: "Imported 1 caption. 1 plays during the credits.", as a success. All 14 names are on one card from 00:00:07:05 to the end, down into the caption area. The whole file gives two cards of seven.
- The same happens to `00:14.000 -> 00:16` with words under it, and to an SRT cue whose timing is only `00:00:14,000`. In an SRT file, the lost cue's number, time and words also become lines of the caption before it.

**2. The reports can hide rows, with no way to page to them.**

- Input: a slot of 300 s, and two single-card blocks, of 20 names and 10. In the cue sheet, set **Rows per page** to 10. Remove the block of 10.
- Right answer: all 20 cues, or a pager that reaches them. The rows have to add up to the slot.
- It did: it shows cues 1 to 10, which are half the slot, under "20 cues, 20 names, 7,500 frames in all". The pager and **Rows per page** have gone.
- **Time per name** does it too. In the sample, choose 10 rows, and remove Art department, Camera and lighting, Sound and Editing. Only 10 of the 19 names are listed. Going to the other report and back brings the rest back.

**3. A line with only an invisible character is credited as a person.** Text that's copied from a web page can have a zero-width space (U+200B) on its blank lines.

- Input: the ticket's four blocks, with its fade of `4f`. In "Produced by", paste `Bo Wu` and a second line that's only U+200B.
- Right answer: four cues of 125 frames, since that line has no name.
- It did: five cues of 100. The fourth is a card that says PRODUCED BY and names nobody. A slot of 10 s, which fitted, is now refused with "Needs 1.60 s more".
- In a list, `Cook | ` with U+200B after it counts as a name, and isn't reported as a role that has none.

**4. A sound caption file is refused, with a reason that isn't true.** Nothing is changed in either case.

- Input: an ordinary SRT file, saved as UTF-16 with its byte order mark, as Windows tools offer. It should be imported, or refused for its encoding. The page says that it "has no SRT or WebVTT captions in it", so the operator may go on with none.
- Input: an SRT file with a caption whose words are `EXIT --> this way`. It should be imported, since every timing is sound. The page says that this line "has a time that can't be read".

**5. A role that's only a combining mark fails the builder's own check.** This is rare, but deleting an emoji can leave one.

- Input: a cast list whose one line is U+FE0F and then ` | Al`.
- Right answer: a fit, or a message that points to the line.
- It did: "This fit failed its final check. That's a fault in the builder.", as cards and as a roll, with nothing to show which line it is.

### For the owner to decide

I saw each of these. README.md gives all but the last as a limit or a choice, but they could hurt.

- **A caption near an edge can be covered.** A WebVTT caption at `line:75%` is taken as at the bottom, with no warning. Its file puts it 810 pixels down, and a heading and 11 roles were set down to 851. At `line:25%`, or 270 pixels, the credits began at 239. Vertical text is also taken as at the bottom. Should these ask for an edge, as mid-screen captions do?
- **Names in other alphabets are refused when they'd fit.** `Заместитель директора | Александра Константинова` is "too wide for the picture", since each letter counts as a square. Chromium measures it at 1,046 of the 1,728 pixels.
- **It can ask for more time than is needed.** Eight names of 27 letters and eight of 2 are asked for 158 frames. Cards of four and twelve would take 116.
- **A wrong captions' clock passes if any caption plays.** At 23.976 fps, with credits at 01:00:00:00 and the clock left at zero, an SRT caption from 01:00:00,000 to 01:00:03,000 was left out as over. One ten seconds later was kept, so there was no warning.
- **A promised card can be shared.** `Ann Lee & Bo Wu` on one line is one name. In a list, two columns of people become roles and names, and a column of roles with nothing beside it becomes people.
- **Work can be lost.** After **Start a new project** and a reload, the old one can't be brought back, and nothing asked first. A stored project that can't be read gives way to the sample without a word.
- **A spreadsheet cell with a line break in it becomes two credits.** It's pasted in quotes, so the role "Nurse / and Cook" for Eve Eng credits a person called `"Nurse`, and gives Eve the role `and Cook"`. Should such a line be in doubt?

## 2027-01-09, a second look at the same code (6c3f62a)

**Tried.** I looked where the review above didn't, in the built page in Chromium: the keys inside fields, WebVTT's escapes and settings beside Chromium's own rendering of them, bars and empty cells, reordering and editing during play, a list of 1,520 captions, saving and reopening odd text, and a phone's width. I also scrubbed every frame of 28 generated projects, at all seven rates and across midnight, and measured the drawn text against the imported captions and the export. No proved rule was broken. Projects of 10,000 names, 300 departments, 300 equal cards or 25,000 captions each refitted in under a second. I didn't try the bugs above again.

### Bugs, worst first

Each is at 25 fps, with a slot of 20 s, a minimum of 2 s and cards in one column, unless it says otherwise.

**1. A caption that's lifted by blank lines is covered by the credits.** Lines of `&nbsp;` are one way to raise a caption.

- Input: a cast list "Cast" of `Role 1 | Name 1` to `Role 11 | Name 11`, and this file:

      WEBVTT

      00:00.000 --> 00:20.000
      Hello there,
      old friend.
      &nbsp;
      &nbsp;

- Right answer: an area of four lines, and so cards of six names and five, as when those two lines are `x`. Or else it should ask for an edge. Chromium plays this caption four lines deep, with its words from about 830 pixels down, and the spec keeps text clear of captions.
- It did: it kept two lines clear, and exported one card from 78 to 858 pixels, with no warning. The preview draws the words two lines lower than they play, so it looks clear.
- A caption that's made narrow does the same. With `size:30%` after the timing, Chromium breaks two lines of about 40 characters into four, and the page keeps two clear. README.md gives neither as a limit.

**2. Ctrl+Z, just after adding something, changes the slot instead.**

- Input: the ticket's four blocks. Type `120` over the slot, click **Department** to add one, and press Ctrl+Z, which Help lists as Undo.
- Right answer: the new block goes, as it does with the Undo button, and the slot stays at 120.
- It did: the block stayed, and the slot became `12`. That fits, so there's a cue sheet of 300 frames where 3,000 were asked for. The focus moves to the slot, but nothing else says so.
- **Add at playhead** does it too, as does Ctrl+Z in the empty search box of **Time per name**. In the sample, each turned a slot of `40` into `4`.

**3. WebVTT's escapes are counted and shown as words, so a slot that fits is refused.**

- Input: a slot of 3 s, the same 11 roles with no heading, and this file. `&lrm;` is WebVTT's mark for the direction of text, and has no width.

      WEBVTT

      00:00.000 --> 00:03.000
      &lrm;I never thought that we would see it end.
      &lrm;But here we are, at the very end of it.

- Right answer: one card of 75 frames, as without the marks. The lines have 41 and 39 characters.
- It did: "Needs 1.00 s more". It breaks the caption into four lines, and with a longer slot the preview shows `&lrm;I never thought that we would see it`. It also shows `It&#39;s &quot;fine&quot;` just as that's written.

**4. A spare bar is credited as a person, or as part of a name.**

- Input: a cast list of `Cook | Al Ng |` and `Maid | |`, as from a table whose last column is empty.
- Right answer: Al Ng as Cook, and "“Maid” has no name yet", or else a line in doubt. README.md says that bars divide a line into cells, and an empty cell after a tab is dropped.
- It did: it fitted two names, `Al Ng |` and `|`, with no warning. Both are in the preview and the export.
- `Nurse || Eve` credits `| Eve`. In a single card, `Ann Lee |` keeps its bar, and a line that's only `|` gets a card of its own.

### For the owner to decide

I saw each of these. README.md doesn't warn of them.

- **A role can become a person if the paste has an empty first column.** In `<tab>Cook<tab>Al Ng` and `<tab>Maid<tab>`, Maid is credited as a name. Without the first tabs, that line is in doubt. Should it be with them?
- **Credits start at takes a clock as real time.** At 23.976 fps, `01:00:00` starts the cue sheet at 00:59:56:09, with no warning. A block's start refuses a clock. Should this too?
- **The export can change a name.** Each line of a cue's text that begins with `@`, `-` or `=` gets an apostrophe, as a guard against formulas, even in the middle of the cell. So `@ann` is exported as `'@ann`.
- **A long roll is one cell of the export.** 1,000 names with roles made a cell of 39,889 characters, and Excel's cells hold 32,767. I had no Excel to try it in.
- **Headings are always put in capitals,** in the export too. `Music by McFly` becomes `MUSIC BY MCFLY`, and the Turkish `Çeviri` becomes `ÇEVIRI`, where it should be `ÇEVİRİ`.
- **A long name on a promised card is less than half the size of the others.** `Maria del Carmen Fernandez de la Vega` is set at 46 pixels, and with one letter less at 96. Nothing says so, and a contract may promise equal size.
