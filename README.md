# Rollback Tick Viewer

In many online games, each machine guesses the other players' buttons, and rewinds when a guess proves wrong. This page is for the engineer who wants to know where that happened in a match, and why. You give it a log of inputs and their arrival times. It draws each machine's rewinds, marks where the game would have frozen, and shows what more input delay would change.

The page runs in your browser and sends nothing anywhere. It's written in Stet, whose pages are experimental, and it has only been tried in Chromium.

## Running it

You need Stet, and Node 22.15 or later. Run `stet run --watch` in this folder, and open the address that it prints. The page starts with a generated match, and its menu has others. To put it on a web server, run `stet release`, which writes the site to site/dist.

## A first log

Choose **Paste a log**, paste these lines, and choose **Rebuild the match**.

```
rate 50
tick  from  to   buttons  arrival_ms
0     Bo    Ana  -        0
1     Bo    Ana  -        40
2     Bo    Ana  A        100
3     Bo    Ana  A        100
```

Each line is one of Bo's inputs reaching Ana's machine, and a tick lasts 20 ms. Tick 1 comes late, but the machine had rightly guessed that Bo still held nothing. Bo presses A on tick 2, and the machine doesn't hear of it until tick 5.

So the page counts 3 late inputs, 2 guessed wrong, 1 rewind and 3 ticks replayed. At tick 5 it says, "Rewinds 3 ticks, to 2. There Bo held A, but it had guessed none. 1 other guess was wrong." Under the delay table it says, "Removing every rewind here would take 3 ticks (60 ms) of delay."

## Finding your way around

1. The **heat strips** show the whole match. Drag across them to select a patch of ticks, or pick one of the roughest.
2. The **timeline** pans and zooms. Each arc goes from the tick on which a machine rewound to the tick that it went back to. Up close, the cells show the real buttons and the wrong guesses.
3. The **inspector** shows what each machine has confirmed, guessed and just corrected, up to 200 ticks back. Click a tick, step or play to move it.
4. The **delay table** says what each added delay would save. Pick a row, and the match is redrawn with that delay, over its recorded arcs.
5. The **rollback window** is how far your game can rewind. Set it, and pick one of the longest overruns. The **table of links** shows whose inputs held the machine up.

Press `?` to see the keys.

## The rules

### Writing a log

- A line has the five fields above, and lines may come in any order. The header is optional, and can reorder the columns and add others. It applies until the next one, so that two machines' logs can be joined.
- The rate is in ticks a second, and is 60 if it's left out. Empty fields after it are ignored, as in `rate,30,,,` or `rate 30,,,,`.
- An arrival is in milliseconds since the receiver ran tick 0, rounded down to three decimals, or else is `lost`.
- `A+B` is the same as `B+A`. Nothing is held for `-`, `none` or a mask of zeros, such as `0` or `0x00`, so a button that's named `0` is never held. Other buttons, masks and names are compared as text. So `0x10` differs from `0x0010`, and `0b0000` is a held button, since `0b00` may be hex.
- A line is split at its commas, or if it has none at its tabs, or else at its spaces. But an input is read at its tabs when only they give the right number of fields. Any field may be in double quotes, as in CSV. A comma splits a space-separated line even inside quotes.
- Spaces of any kind around a field are dropped, and those inside it are kept, so it reads the same quoted or not. A no-break space in a field differs from a plain one. On a space-separated line it separates fields too, unless it's in quotes.
- A line is skipped if it's blank, or if all its fields are empty, however many there are, as in `,,,,` or `""`.
- A line that starts with `#` is a comment. If it could also be an input, as from a player called `#1`, the log is refused unless a space follows the `#`.
- If two lines give a player different buttons for one tick, the log is refused, and the message names both.
- A log can have 8 players, and cover 108,000 ticks up to its last arrival.

### Pasting, and files

- A draft that was refused or canceled stays in the box, and a paste is added to it.
- Once a draft has been rebuilt, the box reopens empty. **Bring back the last log** puts it back for editing, even after another match has opened. That works only while the box is empty, so that no draft is lost.
- A draft of more than 5,000 lines or 250,000 bytes is shown as just its count of lines, with **Clear the log**. A further paste is added to its end, on a new line.
- Several files at once are refused, and the match and the draft stay as they were. To see several machines together, join their logs into one.
- A reload keeps nothing, so a pasted log is lost unless it was downloaded.

### Guesses and rewinds

- Everyone whom the log names is a player. A player has a machine if another has sent them a line.
- A machine reads the network just before each tick, so it rewinds at most once in a tick. An input is in hand from the first tick that starts at or after its earliest copy arrives. **Duplicates change nothing.**
- A guess repeats the nearest earlier input that has arrived. Before any has, it's that nothing is held, except in an excerpt.
- **A late input causes a rewind only if it differs from what was guessed,** and every one that differs is corrected on the tick that it arrives.
- **A rewind goes back to exactly the earliest wrong tick,** whichever player's that is.
- **A tick is confirmed just when it has run and every player's inputs up to it have arrived.** No later rewind reaches it.
- The inspector names the oldest tick that a machine is waiting for, and everyone who holds it up. That may be well past the last tick that it has confirmed.
- Ticks run on until the last input arrives. Those past the log's last tick count as replayed, but no machine waits for them. A machine's "Unconfirmed" area counts them until it has confirmed the log's last tick, and then drops to nothing.

### Where a link begins and ends

A link is one player's lines to another's machine, so a player's lines to themselves aren't one. A log whose first tick is above 0 is an excerpt, and the page then says what it assumed.

- A link ends at the highest tick that it has a line for. In an excerpt it begins at the lowest, and otherwise at tick 0. A `lost` line counts for both. A link with no lines covers the whole log.
- Within a link, an input with no line, or only `lost` ones, never arrives. Its machine confirms nothing from there on.
- No machine waits for a tick that's outside its link. Nobody is blamed for it, and it counts in no total of inputs.
- Earlier ticks are drawn as "Before the log", with no buttons. They're taken to have arrived in time, so they hold up no confirmation.
- In an excerpt, a link's first guess is its first line's buttons. So that line may be late, but never causes a rewind.
- Later ticks, up to the log's last, are drawn as "After the log". They're still guessed and never confirmed, so the "Unconfirmed" area grows over them. Where a link ends changes no guess, rewind or confirmed tick.
- If any link ends before the log's last tick, the page names the earliest.

Wherever the page ranks links or their lost inputs, ties go by the sender's name and then by the machine's.

### Patches and heat

- A rewind belongs to the patch that has the tick it goes back to. If a patch has none of its own, as recorded or with the added delay, but a recorded rewind replays some of it, the page says so.
- The roughest patches are up to five of one size, from the match as recorded. Each is the one whose rewinds replay the most ticks, of those that don't overlap the ones before it.
- A heat strip has a stripe over every tick that was replayed. Every stripe has such a tick, though it may cover calm ones too, and none overlaps another or is wider than its share of the match. Its level is how often its ticks were replayed on average, rounded up to a quarter, as far as the top of the scale.
- The timeline leaves out an arc that's in view only for another that starts in the same pixel and is at least as deep.
- The strips' axis is in minutes and seconds since tick 0, at the log's rate. Its steps are 1, 2, 5, 10, 15 or 30 seconds, or whole minutes.
- Counts have commas, as in 7,185. The numbers of ticks and lines don't, so that they can be found in the log.

### The rollback window

- The window is a whole number of ticks from 1 to 60. Anything else is refused, and the one before it stays. It starts at 8, and stays when another match opens.
- The window changes no guess, rewind or confirmation. A real game would freeze beyond it, but here a machine never pauses, and may rewind further.
- A machine is **over** on tick N if it's still waiting for tick N − window or an earlier one, whatever the buttons. Every player with such an input missing is to **blame**.
- An **overrun** is an unbroken run of such ticks on one machine. An input that never arrives keeps it going to the timeline's end. Its mark is at least four pixels wide, so at a distance it covers more than its ticks, and close ones merge.
- The five longest overruns are listed, with ties by first tick and then by the machine's name. Picking one selects from a window before its first tick through its last, and inspects its first tick.

### Added delay

- Added delay makes inputs arrive that many ticks sooner, on every machine. The page assumes that everyone presses the same buttons at the same times. Ticks keep their recorded numbers, and links keep their beginnings and ends.
- The totals, the strips, the timeline, the overruns, the inspector and the table of links all follow the added delay.
- **Delay for** offers Everyone, and then each player by name, even one with no machine or no lines. It starts at Everyone, and goes back there when another match opens. Changing it keeps the added ticks and the selection.
- With one player chosen, only their inputs come sooner. Everyone else's arrivals, and the guesses about them, stay as they were, so that player's own machine is as recorded.
- One player's delay can add rewinds, since two players' wrong guesses that were corrected together may then take two. The new one may go back into a patch that had none, and the page then gives the figures, as in "rewinds go from 0 to 1". It says what would remove every rewind only for Everyone.

### The two tables

Both are for the selected ticks, or for the whole match if there's no selection.

- The delay table has a row for each delay up to eight ticks, for whoever is chosen. **Rewinds**, **Replayed** and **Deepest** describe the rewinds that would go back into those ticks. **Over** counts the ticks on which a machine would be over, summed across machines.
- The advice below it is the least delay that leaves none over. That's counted from the match as recorded, and may be more than eight ticks.
- If no delay for everyone would do, the page names the earliest input that never arrives, even from before the selection. If none for one player would, because an input never arrives or another player keeps a machine over, it says just that none would.
- The table of links has a row for each machine and each other player, with the most blamed first. A tick that several players hold up counts for each of them.
- An input's **lateness** is the ticks from its own until it's in hand, or 0 if it's on time. Inputs that never arrive, or are outside their link, are left out, and a dash means that none are left. A percentile is the least lateness that at least that share of the inputs don't exceed.

## What's proved, and what's only tested

`stet prove` proves the claims, and `stet test` runs the tests, many of them in Chromium.

The proofs start from a log that has been read, and end at the values that the page is given to show. They hold for any number of players. These are the rules above that they cover, with their files in site/src/rules.

| What's proved | Where |
|-|-|
| When a machine rewinds, how far it goes and what it has confirmed, with or without added delay. Each input is rightly marked as on time, guessed right, guessed wrong, missing, or before or after the log. | machine.stet, remote.stet |
| A rewind replays every past tick that the machine has changed its mind about, and the first tick that it replays is one of those. | rewinds.stet |
| Which machines there are, that each has just the inputs that its lines bring it, where each link begins and ends, and which link's end is named. The match lists each machine's rewinds once, all within the timeline. | links.stet, game.stet, stops.stet |
| The whole match is the same with its lines in any order, and with any copies that are lost or come no sooner. That relies on the lines agreeing about buttons, and the reader is proved to accept no log in which they don't. An excerpt's first lines cause no rewind, and nobody is waited for or blamed outside their link. | whole_log.stet |
| The inspector's rewind, the input that it blames, the guesses that proved wrong or right, and what's confirmed and awaited. Its history has the buttons that the machine believes, with the old ones just where those have changed, and marks the ticks that are before or after the log. | snapshot.stet |
| Which rewinds a patch has, whether it was replayed, the order of the roughest, the stripes, and the list of arcs. The list of roughest patches is empty only if there are no rewinds, and stops short only if every whole patch that's left is calm. | patches.stet, heat.stet, ../drawing/arcs.stet |
| When a machine is over, who's to blame, the overruns and their order. No machine rewinds further than the window unless it was over on the tick before. | window.stet, overruns.stet |
| What added delay moves and leaves alone. Each row of the delay table is that of the match rebuilt with its delay. The advice is right, and the lost input that it names does hold up a selected tick. | machine.stet, cost.stet, trial.stet, advice.stet |
| The rows of the table of links, their order and their five figures. | link_figures.stet, lateness.stet |

The proofs have these limits:

- They're about calls that return. Judging inputs and finding rewinds are proved to end and never to panic, and `stet prove` lists as assumed that `snapshot_of` returns. That the rest doesn't overflow or panic within a log's limits is only tested. Nothing is proved about time or memory.
- What a machine guesses is a definition, `belief` in feed.stet, which the claims share. Tests compare it with machines that really keep and replay their guesses.
- Indexes, arithmetic and the `require` lines of functions that run are checked at run time, wherever they aren't proved. A view has to pass `stripes` and `rough_patches` a length that fits its rewinds, for instance.

These are only tested:

- **Reading a log's text,** so a line that's misread can still give a wrong answer. That includes quotes, spellings, the rounding of times, the limits, and that a duplicate never gets a log refused.
- **The dialog:** what's in its box, which files it takes, and that the same text gives the same match, pasted or as a file.
- **All that's worded, drawn or clicked,** and that each view asks about the right match, machine, patch, window, delay, player and tick. That includes pixels, which ticks are in view, colors, the overruns' marks, the ticks that picking one selects, and the height of the unconfirmed area.
- **Some smaller jobs:** adding up the totals of inputs and of ticks over the window, turning ticks into an excerpt's own numbers or into times, the order of names and of patches that tie, and generating matches.

Page tests read the figures and drawings back, and compare them with matches of two to four players that were worked out by hand. Generated logs of two to five players, with losses, duplicates, each choice of delay, and links that begin late or end early, are compared tick by tick with a plain machine that plays their lines (model.tests). So are their overruns, advice and links.

## Known limits

A log can't tell the page everything:

- **An excerpt can hide trouble at the start of a link.** If the buttons changed on a late first line, its rewind isn't shown. If earlier inputs were late, or were lost and left no line, the real machine may have guessed otherwise, rewound further and confirmed later. So start a capture a little before the ticks that matter. A match whose ticks count from 1 is an excerpt too.
- **An outage that lasts to the end looks like a capture that stopped,** unless it has `lost` lines.
- **No freeze is simulated.** A real game would stop, and send its own inputs later. So all that follows an overrun's first tick could have gone otherwise, on every machine.
- **A spectator counts as a player whose inputs never arrive.**

Some logs aren't read as their writer meant:

- A negative time, such as -1, is on time, and isn't a loss. Any other time that's long before its tick is on time too, as from a clock that started with the capture.
- Any line that starts with `#` and a space is a comment, even `# rate 120`, and the page doesn't show its rate.
- A `lost` line's buttons are believed, though the receiver can't have known them.
- `+` always joins buttons, so a stick's `+1+0` and `+0+1` are the same.
- A quoted field can't span lines, and a comment that a spreadsheet has quoted isn't a comment.
- A line between tabs is read at its commas if they happen to give the right number of fields.
- A file that's cut inside its last time still opens, with the shorter time.

The page itself has these:

- A rewind can be left out of the roughest patches, if it's in a stretch that's too short for a whole patch.
- Opening a log holds up the page for three to five seconds for each million lines, pasted or as a file. The largest, of six million lines, has been measured at 17 to 30 s. To time it, run `stet build && slow/pasting.py`, which isn't part of the tests.
- A download keeps its memory. One review saw the tab crash when the largest log was downloaded and then opened twice more, which hasn't been reproduced since.

## The code

In site/src, logs/ reads and generates logs, rules/ rebuilds a match, state/ holds what the views share, drawing/ works out shapes, and views/ has the markup. To learn the rules, start with the claims in rules/machine.stet.

Of Stet's parts, the page uses the look, data_table, code_view, gestures, uploads, icons, dialog, menus, tooltips and shortcuts. It leaves these:

- **zoomable** scales a picture both ways. The timeline zooms along time alone, and changes its detail as it does, so it's built on gestures.
- **range_slider** moves one end at a time, where a patch is swept out in one drag. From the keyboard, `i` and `o` put its ends at the inspected tick.
- **menus' Select** is for options that need markup, and **combobox** for picking by typing. Delay for has at most nine plain names, so it's the browser's own select.
- **panes** fill a parent of fixed size, and this page grows with the number of players.
- **tabs** would hide panels that are read together, and **toasts** would take away an error that should stay beside its log.
