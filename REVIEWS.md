# Reviews

Five of these findings have since been mended: the no-break space, the long paste, captures that end at different ticks (and so a player who leaves), two files dropped together, and a second paste. The roughest patches' bug and the crash after a download are still open.

## 2027-01-08, of 57df499

### What was tried

All of it was on the built page, in headless Chromium.

- About 160 random logs of two to eight players, with losses, duplicates, excerpts and rates from 1 to 1000, each with three choices of window, delay, player and selection. The totals, both tables, the advice, the overruns and the inspector **all agreed** with a model that was written separately, from README.md's rules.
- About 60 odd logs: quotes, comments, byte order marks, joined logs, strange names, and times at the limits. Most of those that opened were downloaded and opened again, as were the four generated matches, and none changed.
- Opening a match during playback or with a player chosen, getting a pasted log back, bad files, bad windows, keys in dialogs, a drag off the strips, touch, and a phone's width.
- The largest log, of six million lines, which opens as a file in 34 s. Logs that arrive backwards or in one burst stay quick.

### Bugs, worst first

**1. A quoted note changes a name or button that has a no-break space, which invents rewinds and players.** Below, `␣` stands for U+00A0, as in text that's copied from a web page.

    rate 50
    tick,from,to,buttons,arrival_ms,note
    0,Bo,Ana,Light␣Punch,0,
    1,Bo,Ana,Light␣Punch,100,"wifi, weak"
    2,Bo,Ana,Light␣Punch,120,

- *Right:* no wrong guesses and no rewinds. Bo's button is written the same way on every line, and a late input causes a rewind only if it differs from its guess. The page does answer that if the note is `wifi weak`.
- *Seen:* 2 guessed wrong, 2 rewinds and 8 ticks replayed, with no warning. The inspector says "There Bo held Light Punch, but it had guessed Light Punch."
- With `Player␣2` as the sender, `A` as the button, and times of 0, 20 and 40, every input is on time. The page shows two players called "Player 2", "3 inputs never arrived" and "No tick is confirmed."
- The first input followed by its duplicate, `0,Bo,Ana,Light␣Punch,100,"resent, late"`, is refused: "Line 3 gives Bo other buttons for tick 0." A duplicate should change nothing.

**2. Pasting a long log holds up the page for minutes, and so does each later click on Paste a log.** Paste ten minutes of eight players: 2,016,000 lines such as `0,Ana,Bo,A+Left,53.21`, or 54 MB.

- *Right:* about 20 s, by README.md's ten seconds for each million lines. The same log opens as a file in 10 s. The dialog does say that a file is faster.
- *Seen:* the paste took 150 s, and **Rebuild the match** 53 s more. Clicking **Paste a log** again, which is also the only way to open a file, took 77 s.
- Ten minutes of four players, 432,000 lines, took 31 s, 13 s and 21 s, and a key pressed in the box took 8 s.

**3. The list of roughest patches can stop short while a deep rewind is in none of them.**

    rate 50
    0 Bo Ana - 0
    20 Bo Ana A 580
    150 Bo Ana - 3200
    499 Bo Ana - 9980

- *Right:* two patches, since the machine rewinds 9 ticks to tick 20, and 10 ticks to tick 150. README.md says that the list stops short only if all that's left is calm.
- *Seen:* just "ticks 51–150". The rewind to tick 20 is in no patch, though the list has room for four more. A log with a line for every tick does the same.

### For the owner to decide

Each of these was seen. They follow README.md's rules, or it's silent on them, but they could mislead a user.

- **Captures that end at different ticks look like a loss.** If Ana's lines run to tick 109 and Bo's to 99, and each takes 30 ms at rate 50, the page has 10 inputs that never arrived and an overrun. It says "No delay keeps these ticks within the window". An excerpt's start is forgiven in this way, but not its end.
- **A time that's long before its tick counts as on time, with no warning.** So `1 Bo Ana A -1`, from a logger that writes -1 for a lost packet, hides the loss. In a joined excerpt, a machine whose times count from the start of its capture looks perfect.
- **A line can be dropped as a comment.** With a note as the first column, `# spike,1,Bo,Ana,A,100` is skipped, and its input is said never to have arrived.
- **Masks are text.** `0x0a` followed by a late `0x0A` causes a rewind, and so does a late `0b0000` where nothing was held. A late press of a button named `0` or `+` causes none.
- **A match whose ticks count from 1 is an excerpt.** `1 Bo Ana A 200` and `2 Bo Ana A 200` have no rewind, where the same lines from tick 0 have one of 12 ticks. The page does say what it assumed.
- **A quoted note with a line break is refused,** though it's good CSV. So is a comment that a spreadsheet has quoted, `"# Monday, office",,,,`, which gets "A player's name is missing."
- **A reload loses a pasted log,** with any edits.

## 2027-01-08, a second look, of 8e34ff1

The code is as it was in the review above, whose three bugs are still open and aren't repeated here.

### What was tried

All of it was on the built page, in headless Chromium.

- The drawings. About 1,000 random keys, clicks, drags, turns of the wheel, pinches, resizes and delays, over 28 logs of 1 to 400 ticks. Nothing panicked, and wherever the ruler could be read, the arcs, the recorded arcs and the cells **all agreed** with a separately written model.
- One match written 420 ways by a CSV library, with commas or tabs, three styles of quoting, shuffled columns, and awkward names and notes. None gave wrong totals or players. Eight were refused, as README.md's rules say.
- Logs of 200,000 lines that are quoted, wide, not ASCII, or end their lines in CR, and logs whose clock is up to five minutes off. All stay quick.
- Working with the largest log once it's open: delays, players, drags, the window, downloading it and opening it again.
- A spreadsheet's kind of clipboard, with a picture beside the text. A second paste, two files at once, a folder, a file cut short, and a file that's edited and opened again.
- Shortcuts while a menu or a field has the focus, the browser's Back, the speed of playback, and eight players on a small phone.

### Bugs

**1. After the largest log is downloaded, the second long log that's opened crashes the tab.** Take half an hour of eight players: 6,042,400 lines such as `0,Ana,Bo,A+Left,53.21`, over 107,900 ticks. Open it as a file, choose **Download this match's log**, and then open the file twice more.

- *Right:* it opens each time, since it's within README.md's limits. Without the download, it opened five times in a row.
- *Seen:* the tab crashed on the last opening, in four runs out of four, which loses the match and any pasted log. Chromium gave the page a heap of 4.4 GB.
- After the download, the page still holds 1.7 GB once "A tiny example" is open and garbage has been collected. For a log of a million lines that's 295 MB, against 4 MB without a download, but no crash was seen at that size.

### For the owner to decide

Each of these was seen. They follow README.md's rules, or it's silent on them, but they could mislead a user.

- **Of two files that are dropped together, the second is ignored with no warning.** Drop ana.csv (`rate 50`, `0,Bo,Ana,-,0`, `1,Bo,Ana,-,20`) with bo.csv (`rate 50`, `0,Ana,Bo,-,0`, `1,Ana,Bo,A,300`). The page is titled ana.csv, and says "No machine ever had to rewind." Joined in one file, they have a rewind of 14 ticks and an overrun.
- **A second paste is added to the first, so a slower run of the same inputs doesn't show.** The box reopens with the old log in it, and the caret at its end. After 500 ticks that each take 30 ms, pasting the same ticks at 300 ms still gives 100 ticks replayed and no overrun, since they count as duplicates. Alone, they give 750 and an overrun of 506 ticks.
- **A rate or a header that follows `# ` is ignored, and the page never says which rate it used.** Under `# rate 120`, ten seconds of inputs that each take 100 ms give 2 rewinds and no overrun, where `rate 120` gives 120 rewinds and an overrun. Under `# tick to from buttons arrival_ms`, the lateness is put on the opposite link.
- **A spectator, or a player who leaves, looks like a loss that no delay can mend.** If Ana and Bo send each other 100 ticks on time, and send them to Cam too, both are over the window for 92 ticks: "No tick is confirmed. Waiting for tick 0 from Cam." A third player whose lines stop at tick 49 puts all three over.
- **A `lost` line's buttons are believed,** though a receiver can't know them. `1 Bo Ana - lost` and then the resent `1 Bo Ana A 100` get the log refused. An excerpt that starts `100 Bo Ana ? lost` guesses `?`, and so rewinds for a late tick 101.
- **A stick's signed values are read as buttons.** At rate 50, `0 Bo Ana +1+0 0`, `1 Bo Ana +0+1 100` and `2 Bo Ana +1+1 120` all hold "1", so nothing is guessed wrong.
- **A file that's cut inside its last time opens.** At rate 50, `1 Bo Ana A 100` cut to `1 Bo Ana A 10` is on time, and its rewind is gone.
- **A line between tabs is refused if its commas happen to give the right number of fields.** The buttons `0,0,0,1` open, but `0,0,0,0,1` get "“0 Bo Ana 0” isn't a tick." A note can do the same.
