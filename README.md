# Rollback Tick Viewer

In a game with rollback, each machine guesses the other players' buttons, and rewinds when a guess proves wrong. This page rebuilds those guesses from a log of inputs and arrival times, draws the rewinds as arcs, and shows what input delay would change. It runs in the browser, sends nothing anywhere, and keeps nothing after a reload.

It's written in Stet, whose pages are experimental. It has only been tried in Chromium.

    stet run --watch    # serves it, and needs Node 22.15 or later
    stet prove          # proves the claims
    stet test           # runs the tests, many of them in Chromium
    stet release        # writes the site to site/dist

## Using it

1. Open a generated match from the menu, or choose **Paste a log**.
2. Drag across the **heat strips** to select a rough patch, or pick one from the list below them.
3. Pan and zoom the **timeline**. Each arc goes from the tick on which a machine rewound to the tick that it went back to. Up close, the cells show the real buttons and the wrong guesses.
4. Click a tick, step or play, to see what each machine has **confirmed, guessed and just corrected**.
5. Pick a row of the **delay table**. The match is redrawn with that delay, over its recorded arcs.

Press `?` for the keys.

## The log

    # One line for each input that reaches a machine.
    rate 60
    tick  from  to   buttons  arrival_ms
    0     Ana   Bo   -        31.5
    1     Ana   Bo   A+Right  88
    0     Bo    Ana  -        30
    1     Bo    Ana  B        lost

- Fields are split by commas, tabs or spaces. The rate is optional, and is 60 without it. So is the header, which can reorder the columns and add others.
- Times are milliseconds since the receiver ran tick 0. Inputs may be listed in any order, and a log may start at any tick.
- `A+B` is the same as `B+A`. `-`, `none` and a mask of zeros mean that nothing is held. Other buttons, masks and names are compared as they're written.
- A log can have 8 players and cover 108,000 ticks.

## The rules, and what's proved

These are proved for any inputs and arrival ticks that a machine is given. The code is in site/src/rules.

- **A late input causes a rewind only if it differs from what was guessed,** and every one that differs is corrected on the tick that it arrives.
- **A rewind goes back to exactly the earliest wrong tick.** It never leaves out a past tick that the machine has changed its mind about, and never starts from one that hasn't changed.
- **A tick is confirmed just when it has run and every player's inputs up to it have arrived.** No later rewind reaches it.
- **Duplicates change nothing.** The copy that arrives first counts, wherever it's listed.
- For a given set of rewinds, the delay table's counts of rewinds and replayed ticks come from taking the delay off each one's depth. Doing that to a machine's rewinds gives just those that it would make if every input arrived that much earlier.
- The count behind the heat strips is the number of rewinds that replayed each tick.
- A time in microseconds becomes the first tick that starts at or after it.

The rest is only tested: reading a log, handing its packets to the right machines, finding patches and the rewinds in them, the deepest rewind, the strips' colors, the inspector, the generator, and everything that's drawn or clicked. Page tests read the figures and drawings back, and compare them with a small match that was worked out by hand. The rewinds are also compared with those of a plain machine that plays random inputs tick by tick.

## Where the brief was silent

- A guess repeats the nearest earlier input that has arrived. Before any has, it's that nothing is held.
- A machine reads the network just before each tick, so it rewinds at most once in a tick. It never pauses for a slow player, though many real games do after about eight ticks.
- Everyone whom the log names is a player. A machine is drawn only if the log has packets sent to it by another.
- An input with no line, or only `lost` ones, never arrives. That machine confirms nothing from there on.
- Two lines that give a player different buttons for one tick aren't duplicates. The log is refused, and the message names both lines.
- A rewind belongs to the patch that has the tick it goes back to.
- Added delay applies to every player, who is assumed to press the same buttons at the same times. Ticks keep their recorded numbers.

## Stet's parts

The page uses the look, data_table, code_view, gestures, uploads, icons, dialog, menus, tooltips and shortcuts. It leaves these:

- **zoomable** scales a picture both ways. The timeline zooms along time alone, and changes its detail as it does, so it's built on gestures.
- **range_slider** moves one end at a time, where a patch is swept out in one drag over the strips. From the keyboard, there are the roughest patches and "Use ticks in view".
- **panes** fill a parent of fixed size, and this page grows with the number of players.
- **tabs** would hide panels that are read together, and **toasts** would take away an error that should stay beside its log.
