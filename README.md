# Rollback Tick Viewer

In a game with rollback, each machine guesses the other players' buttons, and rewinds when a guess proves wrong. This page rebuilds those guesses from a log of inputs and arrival times, draws the rewinds as arcs, marks where a game would run out of rollback window, and shows what input delay would change. It runs in the browser, sends nothing anywhere, and keeps nothing after a reload.

It's written in Stet, whose pages are experimental. It has only been tried in Chromium.

    stet run --watch    # serves it, and needs Node 22.15 or later
    stet prove          # proves the claims
    stet test           # runs the tests, many of them in Chromium
    stet release        # writes the site to site/dist

## Using it

1. Open a generated match from the menu, or choose **Paste a log**.
2. Drag across the **heat strips** to select a rough patch, or pick one from the list below them.
3. Pan and zoom the **timeline**. Each arc goes from the tick on which a machine rewound to the tick that it went back to. Up close, the cells show the real buttons and the wrong guesses.
4. Click a tick, step or play, to see what each machine has **confirmed, guessed and just corrected**, up to 200 ticks back.
5. Pick a row of the **delay table**. The match is redrawn with that delay, over its recorded arcs. **Delay for** tries it on one player alone.
6. Set the game's **rollback window**, and pick one of the longest overruns. The **table of links** shows whose inputs held the machine up.

Press `?` for the keys.

## The log

    # One line for each input that reaches a machine.
    rate 60
    tick  from  to   buttons  arrival_ms
    0     Ana   Bo   -        31.5
    1     Ana   Bo   A+Right  88
    0     Bo    Ana  -        30
    1     Bo    Ana  B        lost

- A line that starts with `#` is a comment. If it could also be an input, as from a player called `#1`, the log is refused unless a space follows the `#`.
- A line is split at its commas, or if it has none at its tabs, or else at its spaces. But an input is read at its tabs when its commas give the wrong number of fields and its tabs give the right one. Any field may be in double quotes, as in CSV.
- Spaces of any kind around a field are dropped, and those inside it are kept, so a name or button reads the same quoted or not. A no-break space in one differs from a plain space. On a line that's split at its spaces, it splits too, unless it's in quotes.
- A blank line is skipped, and so is a spreadsheet's blank row, whose fields are all empty.
- The rate is optional, and is 60 without it. Empty fields after it are ignored, as in `rate,30,,,` or `rate 30,,,,`.
- The header is optional too, and can reorder the columns and add others. It applies until the next one, so two machines' logs can be joined.
- Times are milliseconds since the receiver ran tick 0, and are rounded down to three decimals. Inputs may be listed in any order, and a log may start at any tick.
- `A+B` is the same as `B+A`. `-`, `none` and a mask of zeros, such as `0` or `0x00`, mean that nothing is held. Other buttons, masks and names are compared as they're written.
- A log can have 8 players and cover 108,000 ticks, up to its last arrival. Opening one holds up the page for about ten seconds for each million lines.

## Pasting, and files

- Once a pasted log has been rebuilt, the box reopens empty. **Bring back the last log** puts that log in it for editing, even after another match has opened. It only does so while the box is empty, so that no draft is lost.
- A draft that was refused or canceled stays in the box, and a paste is added to it.
- A draft of **more than 5,000 lines or 250,000 bytes** is too long to edit smoothly. It's shown as just its count of lines, with **Clear the log**, and a further paste is added to its end, on a new line. It opens about as fast as its file would.
- Several files at once are refused, and the match and the draft stay as they were. To see several machines together, join their logs into one.

## Excerpts

A log whose first tick is above 0 is an excerpt, and the page then says what it assumed. A link is one sender's lines to one machine.

- In an excerpt, each link begins at the lowest tick that it has a line for, even a `lost` one.
- A link's earlier ticks are taken to have arrived in time. They hold up no confirmation, count in no total, show no buttons, and are drawn as "Before the log".
- Where no earlier input of the link has arrived, the guess is its first line's buttons. So that line may be late, but is never guessed wrong.
- A link with no lines never arrives, and nor does an input that's missing between its link's beginning and end.

**The limit of this rule:** a log can't say what came before it, so an excerpt can hide real trouble at the start of a link. If the buttons changed on a late first line, its rewind isn't shown. If earlier inputs were late, or were lost and left no line, the real machine may have guessed otherwise, rewound further and confirmed later. So start a capture a little before the ticks that matter.

## Where a link ends

Two machines never stop logging together. So in any log, each link ends at the highest tick that it has a line for, even a `lost` one.

- A link's later ticks, up to the log's last, are drawn as "After the log". No machine waits for them, nobody is blamed for them, and they don't count as never arrived. They're still guessed, as the inspector shows, and never confirmed, so the "Unconfirmed" area grows over them.
- Inputs up to a link's end are waited for as usual. The inspector names the oldest tick that a machine is still waiting for, which may be well past the last that it has confirmed.
- A link with no lines still never arrives, up to the log's last tick.
- If any link ends before the log's last tick, the page names the earliest, with ties by sender and then machine. A player's lines to themselves aren't a link.

**The limit of this rule:** a log can't say why its lines stop. An outage that lasts to the end looks the same as a capture that stopped, unless it has `lost` lines.

## The rollback window

A real game can only rewind so far, and freezes beyond that. The window is from 1 to 60 ticks. It starts at 8, and stays when another match opens. It changes no guess, rewind or confirmation.

- A machine is **over** on tick N if it's still waiting for tick N − window or an earlier one, whatever the buttons. Every player with such an input missing is to **blame**. No machine waits for a tick that's before its link begins, or after it ends.
- An **overrun** is an unbroken run of such ticks on one machine. An input that never arrives keeps it going to the timeline's end.
- The totals, the marks on the strips and the timeline, the five longest overruns and the inspector all follow the added delay. Overruns that are as long as each other are listed by their first tick, and then by the machine's name.
- Picking an overrun selects from a window before its first tick through its last, and inspects its first tick.
- The delay table's **Over** is the selected ticks on which a machine would be over with that delay, summed across machines. Below it is the least delay that leaves none, counted from the match as recorded, which may be more than eight ticks. If no delay for everyone would do, the page names the earliest input that never arrives, with ties by sender and then machine. That input may be from before the selection.
- The **table of links** has a row for each machine and each other player, with the added delay. The most blamed comes first, with ties by sender and then machine. A tick that several players hold up counts for each of them.
- An input's **lateness** is the ticks from its own until it's in hand, or 0 if it's on time. Inputs that never arrive, or are before or after the log, are left out, and a dash means that none are left. A percentile is the least lateness that at least that share of the inputs don't exceed.
- With no selection, both tables are for the whole match.

**The limit of this rule:** a log can't say what would follow a freeze, so none is simulated. The machine runs on, and may rewind further than its window. A real game would stop, and send its own inputs later, so all that follows an overrun's first tick could have gone otherwise, on every machine.

## Delay for one player

**Delay for** offers Everyone, and then each player by name, even one with no machine or no lines. It starts at Everyone, and goes back there when another match opens. Changing it keeps the added ticks and the selection. With one player chosen, say Bo:

- **The page assumes that each input keeps its tick, and only Bo's arrive that many ticks sooner, on every machine.** Nothing changes about when another player's inputs arrive, or what's guessed for them. So Bo's own machine stays as recorded.
- Whatever follows the added delay follows this choice, and so does each row of the delay table.
- The window's advice is the least delay for Bo alone. If none would do, because an input never arrives or another player keeps a machine over, the page says just that none would.
- The page doesn't say what it would take to remove every rewind.
- Rewinds can go up. Two players' wrong guesses that were corrected in one rewind may take two, once Bo's inputs come sooner. The new one may go back into a patch that had none, and the page then gives the figures, as in "rewinds go from 0 to 1".

## The rules, and what's proved

The proofs start from a log that has been read, and end at the values that the page is given to show. **Reading the log's text and drawing those values are only tested,** so a line that's misread can still give a wrong answer. The proofs hold for any number of players. The files named here are in site/src/rules, unless they have a folder.

**Every machine keeps these, with or without added delay** (machine.stet):

- **A late input causes a rewind only if it differs from what was guessed,** and every one that differs is corrected on the tick that it arrives.
- **A rewind goes back to exactly the earliest wrong tick,** whichever player's that is. It replays every past tick that the machine has changed its mind about, and the first tick that it replays is one of those (rewinds.stet).
- **A tick is confirmed just when it has run and every player's inputs up to it have arrived,** counting from where each link begins. No later rewind reaches it.
- Each input is rightly marked as on time, guessed right, guessed wrong, missing, before the log or after it.
- **Where a link ends changes no guess, rewind or confirmed tick.**

**The match is the one in the log** (links.stet, game.stet and whole_log.stet):

- There's one machine for each player whom another has sent a line. It has just the inputs that the other players' lines bring it. Each is in hand from the first tick that starts at or after its earliest copy arrives.
- In an excerpt, each link begins at its first line, and **that line never causes a rewind.** In a log from tick 0, every link begins there, with a guess that nothing is held.
- Each link ends at its last line, or with the log if it has none. The link that the page names is the earliest to end before the log does, and there's none just if no link does (stops.stet).
- **Duplicates change nothing,** in an excerpt too. Add any copies of a log's lines that are lost or come no sooner, and put the lines in any order, and the whole match is the same. That relies on the lines agreeing about each input's buttons, and the reader accepts no log in which they don't.
- Added delay moves every arrival from everyone, or from the one player who's chosen, that much earlier on every machine. It changes neither the buttons nor where a link begins or ends. **Delaying one player leaves everyone else's arrivals, and the guesses about them, as they were** (machine.stet).
- The match's list of rewinds has every machine's, each once. None is past the end of the timeline.

**The figures follow from those:**

- **The inspector** (snapshot.stet) gets the tick's rewind, the guesses that have just proved wrong, and how many proved right. The input that it blames is on the tick that the rewind goes back to. It also gets how far the machine has confirmed, the oldest tick that it's waiting for, and all the players who hold up that tick. **That's never a tick after their last line** (whole_log.stet). Its history has the buttons that the machine believes for each tick, with the old ones just where those have changed, and none before the log.
- **A patch** (patches.stet) has just the rewinds that go back into it, and counts as replayed just if some rewind replays one of its ticks.
- **The roughest patches** (patches.stet) are all one size, and are those of the match as recorded. Each is the one whose rewinds replay the most ticks, of the patches that don't overlap those before it. The list is empty only if there are no rewinds. It should stop short of five only if all that's left is calm, but that's proved only of stretches that are long enough for a whole patch. **A rewind in a shorter stretch can be left out** (REVIEWS.md).
- **The delay table's** Rewinds, Replayed and Deepest (cost.stet) add up the rewinds that would go back into the selected ticks if the match were rebuilt with each delay, for everyone (machine.stet) or for one player (trial.stet).
- **A heat strip** (heat.stet) has a stripe over every tick that was replayed, and every stripe has such a tick, though it may cover calm ones too. No stripe overlaps another or is wider than its share of the match. Its level is how often its ticks were replayed on average, rounded up to a quarter, as far as the top of the scale.
- **The timeline's list of arcs** (drawing/arcs.stet) has only real rewinds. It leaves out one that's in view only for another that starts in the same pixel and is at least as deep. Working out the pixels, and which ticks are in view, is only tested.

**The rollback window's figures are proved too,** and none of them can change a match:

- **A machine is over just when the tick that it's waiting for is at least a window old** (window.stet). So **it never rewinds further than the window unless it was over on the tick before.** The inspector blames just the players whose lines have yet to bring an input that old, up to where their link ends (whole_log.stet).
- **The overruns** (overruns.stet) are whole runs of ticks that are over, each listed once. They leave out no tick that's over, and their lengths add up to the number of those. The longest are in the order given above, and none that's left out should come before one of them.
- **The advised delay is the least that leaves no selected tick over** (advice.stet), for everyone or for one player. The page is told that no delay will do just when that's so. If the delay is for everyone, it's also given the earliest input that never arrives, which does hold up a selected tick.
- **Each row's Over** counts the selected ticks on which each machine would be over with that delay, whoever it's for. Those are the very ticks on which it's over once it's rebuilt with the delay.
- **The table of links** (link_figures.stet and lateness.stet) has a row for each machine and each other player, in the order given above, and each of its five figures is as defined there.

**Where the proofs stop:**

- They're about calls that return. `find_rewinds` is proved to end and never to panic. `stet prove` lists as assumed that `snapshot_of` returns. That it and the rest don't overflow or panic within a log's limits is only tested, and nothing is proved about time or memory.
- What a machine guesses is a definition, `belief` in feed.stet, which the claims share. Tests compare it with machines that really keep and replay their guesses.
- Indexes, arithmetic and the `require` lines of functions that run are checked at run time, wherever they aren't proved. A view has to pass `stripes` and `rough_patches` a length that fits its rewinds, for instance.

**These are only tested:**

- Turning text into a log, which includes quotes, the spellings of names and buttons, the rounding of times, the limits, and that a duplicate never gets a log refused.
- The dialog: what's in its box, which files it takes, and that the same text gives the same match, pasted or as a file.
- That each view asks about the right match, machine, patch, window, delay, player and tick, and everything that's worded, drawn or clicked. That includes the marks over overruns, which of the inspector's ticks are drawn as after the log, and the ticks that picking one selects.
- Adding up the totals of late, wrong and missing inputs and of ticks over the window, turning ticks into an excerpt's own numbers, milliseconds or the axis's times, each level's color, the height of the unconfirmed area, the order of names and of patches that tie, and the generator.

`slow/pasting.py` times ten minutes of four players, and the largest log, pasted and as files. The gate doesn't run it.

Page tests read the figures and drawings back, and compare them with matches of two to four players that were worked out by hand. Generated logs of two to five players, with losses, duplicates, delay for everyone and for each player, and links that begin late or end early, are compared tick by tick with a plain machine that plays their lines (model.tests), and so are their overruns, advice and links.

## Where the brief was silent

- A guess repeats the nearest earlier input that has arrived. Before any has, it's that nothing is held, unless the log is an excerpt.
- A machine reads the network just before each tick, so it rewinds at most once in a tick. It never pauses for a slow player, even when it's over the window.
- Everyone whom the log names is a player. A machine is drawn only if the log has packets sent to it by another.
- An input with no line, or only `lost` ones, never arrives, unless it's before its link begins or after it ends. That machine confirms nothing from there on.
- Ticks run on until the last input arrives. Those past the log's last tick count as replayed, but no machine waits for them. Its "Unconfirmed" area counts them until it has confirmed the log's last tick, and then drops to nothing.
- Two lines that give a player different buttons for one tick aren't duplicates. The log is refused, and the message names both lines.
- A rewind belongs to the patch that has the tick it goes back to. If a patch has none of its own, as recorded or with the added delay, but a recorded rewind replays some of it, the page says so.
- With added delay, every player is assumed to press the same buttons at the same times. Ticks keep their recorded numbers.
- The heat strips' time axis is in minutes and seconds since tick 0, at the log's rate. Its steps are 1, 2, 5, 10, 15 or 30 seconds, or whole minutes.
- Counts have commas, as in 7,185. The numbers of ticks and lines don't, so that they can be found in the log.
- The delay table stops at eight ticks, even where a patch would need more.
- A spreadsheet's blank row may have any number of fields, so a line of just `""` is one.
- A window that isn't a whole number from 1 to 60 is refused, and the one before it stays.
- An overrun's mark is at least four pixels wide, so at a distance it covers more than its ticks, and close ones merge.
- Masks are compared as text. So `0x10` differs from `0x0010`, and `0b0000` is a held button, since `0b00` may be hex. A button that's named `0` is never held.
- A reload keeps nothing. A pasted log is lost, with any edits, unless it was downloaded.

## Stet's parts

The page uses the look, data_table, code_view, gestures, uploads, icons, dialog, menus, tooltips and shortcuts. It leaves these:

- **zoomable** scales a picture both ways. The timeline zooms along time alone, and changes its detail as it does, so it's built on gestures.
- **range_slider** moves one end at a time, where a patch is swept out in one drag over the strips. From the keyboard, `i` and `o` put its ends at the inspected tick.
- **menus' Select** is for options that need markup, and **combobox** for picking by typing. Delay for has at most nine plain names, so it's the browser's own select.
- **panes** fill a parent of fixed size, and this page grows with the number of players.
- **tabs** would hide panels that are read together, and **toasts** would take away an error that should stay beside its log.
