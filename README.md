# Drum Grid With Limbs

A step sequencer that's performed by a drawn drummer with two hands and two feet. It works out which limb plays each hit, shows what can't be played and why, and finds the top playable tempo. It synthesizes its own sound. It's written in Stet, whose pages are experimental, and it has only been tried in Chromium.

    stet run --watch    # serves the page, and prints its address
    stet test           # runs the tests, and with --scripts measures the audio too
    stet prove          # proves the claims

## Using it

- **Write a beat** by clicking or dragging in the grid, or start from one under Grooves. The arrow keys and Enter work too.
- **Press Play,** or Space. Each hit has the letter and color of its limb, and the left side sounds a little lower and darker.
- **A red ✕ is silent,** since no limb can get to it. **Amber is awkward:** a rushed move, crossed arms or a full stretch. The drummer explains each one, and the button under a remark freezes the stage at that moment. So does the count above any step.
- **To fix it,** change the beat, lower the tempo, drag the kit closer together, add a double pedal or hire a better drummer. The arrow keys move a piece by 4 cm, or by 1 cm with Shift.

The song is saved in the browser, and Copy link shares it. If a groove, Clear or another song replaces yours, it's kept under Earlier songs, which has the latest 20. Ctrl+Z or ⌘Z undoes a change, and Escape calls off a drag.

## The rules

Between two strokes, a limb needs a fixed time to recover and more for each centimeter that it travels.

**Proved of the sticking,** for every beat, kit, tempo and skill (sticking.stet, search.stet and review.stet):

- Each hit that's played was written, and belongs to exactly one limb, which can reach it. Feet play only the pedals, and hands only the rest.
- No limb strikes twice at once.
- A limb has its travel time between any two of its strokes, across the seam and over any number of loops.
- A hit is left without a limb only if none could fit it in among the hits that it has been given.
- The drummer's findings call just those hits silent.

**Proved of what's sounded,** from Play to Stop, however the beat, kit, tempo or skill changes meanwhile (transport.stet, performer.stet, audio_clock.stet and app.stet):

- Each tone is for one hit, on its own step, by the limb that the sticking gave it, and has that side's pitch. No hit sounds twice on a step.
- Any two strokes of a limb are at least 85 ms apart.
- Before each stroke, a limb has its travel time from the place where it last struck.
- The steps go round in order, and a hit that has a limb is skipped only if that limb can't get there. That never happens while the song is left alone. After a change, it stops happening to a limb once that limb has struck. Just the skipped hits are reported as missed.
- Matching the page's clock to the audio's never brings a step closer to those before it, or puts it in the audio's past.
- The only other tone is the preview of a hit that's just been written, which is silent if the hit has no limb. The compiler refuses any other call of `Speaker.play`, and any audio outside speaker.stet.

**Proved of the pedals** (placing.stet and layouts.stet):

- A pedal that's moved lands with its middle at least 16 cm from the others, counting the second kick pedal while it's on. All three are that far apart once it's switched on, and on each ready-made kit.
- The switch moves only the one pedal that's in the way, and a foot that could play it still can. That a free place is found is checked on every call.

**Proved of the list of earlier songs** (earlier.stet):

- A replaced song is chosen for the list unless a groove or Clear replaced it, its beat is empty or a groove's, and its kit and drummer stay. An ordinary edit chooses none.
- A song that's added goes to the top, and is there once. Each other goes down by one place at most, and stays until it would be 21st. The list has 20 at most, apart from the entry of the song that took the top one's place, which stays.

**Where the proofs stop.** They take the reach, the travel time and the place where a limb strikes as they're defined. They end at the call of `Speaker.play`, apart from the sums that match the clocks. That the player waits as those say is only tested, and so is the code that reads the clocks and calls Web Audio. Travel time doesn't cover previews, or the gap from a Stop to the next Play. No claim says what's drawn, or that the player keeps sending steps, with the sticking that the grid shows. None rules out a panic: indexes and ranges that the compiler can't prove are **checked at run time.**

**Only tested,** against a slow model with its own copy of the rules (rules/model.tests), on generated songs and dragged kits:

- Reach and travel time, which are also checked against figures worked out by hand.
- Which hits are set aside because no tempo can save them.
- The top tempo is the highest at which all the other hits are played. Above it, each of those that's silent has a remark about time.
- Up to the top tempo, no sticking of a small beat is less work than the search's, counting travel, hurry, crossed arms and stretches.
- Above it, the search plays as many of a small beat's hits as trying every sticking does, then as important ones, and then as many on the beat. There it may not find the least work, and on a long, dense beat it may leave out more than it has to.
- Which strokes are rushed, crossed or a stretch.

**Only tested,** mostly on the page:

- Each written hit is either marked and silent, or sounded in time by the side that the grid shows. One that's missed after a change is marked too.
- The order in which hits were written doesn't change the sticking.
- A preview isn't heard while the loop plays.
- Awkward passages are amber, and the drawn limbs land where the sticking says, without jumping.
- The page tells an edit from a replacement, lists the song before saving over it, and brings it back whole after a reload and in another tab. The browser has no lock on its storage, so if two tabs save within a few milliseconds, one change may be lost.
- A piece goes where it's dragged if there's room, and the switch always finds a pedal a place close by.
- Dragging, the keys, Undo, saving, links and second tabs, and that codes which have been shared keep their meaning.

**Only tested, in the audio** that the built page renders in Chromium (test/sound.mjs): two snare strokes are both heard, at their times, and the left hand's is lower. That's rendered offline on a steady clock, so no test hears a real device, drifting clocks, a tone's pan or brightness, or what Stop cancels.

The speeds and distances are plausible guesses, and weren't measured on a real drummer.

## The code

| In site/src | |
|-|-|
| rules/ | Plain types and functions. Start with song.stet, sticking.stet and search.stet |
| sound/ | The synthesizer, each limb's tone, the performer that sends the tones, the audio's clock, and Web Audio behind a port |
| studio.stet, player.stet | The song with its history and the earlier songs, and the playhead |
| views/ | The grid, the stage and the panels, with their styles and page tests |

It uses Stet's look, icons, menus, toasts, tooltips, shortcuts and undo. It leaves out extra/data_table and its grid, which are for records that people sort, filter and type into, where the drum grid is a fixed field of switches to paint on. It leaves out extra/gestures, which pans and zooms a whole picture, where here one piece moves. It leaves out widgets/relative_time, since "2 days ago" wouldn't tell one evening's songs apart.
