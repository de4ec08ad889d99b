# Drum Grid With Limbs

A step sequencer that's performed by a drawn drummer with two hands and two feet. It works out which limb plays each hit, shows what can't be played and why, and finds the top playable tempo. It synthesizes its own sound. It's written in Stet, whose pages are experimental, and it has only been tried in Chromium.

    stet run --watch    # serves the page, and prints its address
    stet test           # runs the tests
    stet prove          # proves the claims

## Using it

- **Write a beat** by clicking or dragging in the grid, or start from one under Grooves. The arrow keys and Enter work too.
- **Press Play,** or Space. Each hit has the letter and color of its limb, and the left side sounds a little lower and darker.
- **A red ✕ is silent,** since no limb can get to it. **Amber is awkward:** a rushed move, crossed arms or a full stretch. The drummer explains each one, and the button under a remark freezes the stage at that moment.
- **To fix it,** change the beat, lower the tempo, drag the kit closer together, add a double pedal or hire a better drummer.

The song is saved in the browser, and Copy link shares it. Ctrl+Z or ⌘Z undoes a change, and Escape calls off a drag.

## The rules

Between two strokes, a limb needs a fixed time to recover and more for each centimeter that it travels. These are **proved** of the sticking, for every beat, kit, tempo and skill:

- Each hit that's played was written, and belongs to exactly one limb, which can reach it. Feet play only the pedals, and hands only the rest.
- No limb strikes twice at once.
- A limb has its travel time between any two of its strokes, across the seam and over any number of loops.
- A hit is left without a limb only if none could fit it in among the hits that it has been given.
- Each step of the performance has only strokes that the sticking put on that step.

The proofs take the reach and the travel time as they're defined. Those definitions are **only tested,** against figures worked out by hand, and so is all of this:

- The search prefers short travel and uncrossed arms. On small beats it plays as many hits as trying every sticking does, once those that no tempo can save are set aside. On a long beat that's above its top tempo, it may leave out more than it has to.
- The top tempo is the highest at which all but those set-aside hits are played.
- The speaker is sent every assigned hit, in time, and no other. Travel time also holds across an edit that's made while the loop plays.
- Silent hits are marked, awkward passages are amber, and the drawn limbs land where the sticking says.
- Dragging, Undo, saving and links.

The speeds and distances are plausible guesses, and weren't measured on a real drummer.

## The code

| In site/src | |
|-|-|
| rules/ | Plain types and functions. Start with song.stet, sticking.stet and search.stet |
| sound/ | The synthesizer, each limb's tone, and Web Audio behind a port |
| studio.stet, player.stet | The song with its history, and the playhead |
| views/ | The grid, the stage and the panels, with their styles and page tests |

It uses Stet's look, icons, menus, toasts, tooltips, shortcuts and undo. It leaves out extra/data_table and its grid, which are for records that people sort, filter and type into, where the drum grid is a fixed field of switches to paint on. It leaves out extra/gestures, which pans and zooms a whole picture, where here one piece moves.
