# Drum Grid With Limbs

Songwriters often program beats that their drummer can't play. This web page tells you whether two hands and two feet can play yours. You write a beat in a grid, and a drawn drummer works out which limb plays each hit, which is called the *sticking*. The drummer performs it, explains what's awkward or impossible, and gives the top playable tempo.

The page synthesizes its own sound and has no server. Its speeds and distances are plausible guesses, and weren't measured on a real drummer. It's written in Stet, whose pages are experimental, and it has only been tried in Chromium.

## Start it and check a beat

Run this in the project's folder, and open the address that it prints.

    stet run --watch

A first visit shows a demo, played by the Gigging drummer on the Standard kit. Try this from there.

1. **Write a beat.** Press Clear, type 120 in the box beside "bpm", and press Enter. Then click the first three squares of the Kick row. The page calls them 1.1, 1.1e and 1.1&, by their bar, beat and sixteenth.
2. **Read what the page says.** The squares show `R ✕ R`, so the right foot plays two kicks and the middle one is silent. The top playable tempo is 111 bpm, and the drummer says:

   > My right foot needs 135 ms between strokes, and has only 125. That would be a third stroke in a row.

3. **Fix it.** Switch on "Double kick pedal". The squares show `R L R`, and the drummer says:

   > That sits well. I could play it all night.

Press Play, or Space, to hear it. Each hit has the letter and color of its limb, and the left side sounds a little lower and darker.

A red ✕ is silent, since no limb can get to it. An amber frame is played but awkward, because of a rushed move, crossed arms or a full stretch. The button under a remark freezes the stage at that moment, and so does the count above any step. To fix either, you can change the beat, lower the tempo or the swing, drag the kit closer together, or choose a better drummer. With My own, you enter your own drummer's speeds, which the panel says how to measure.

You can also drag across the grid, move through it with the arrow keys, or start from a beat under Grooves. Ctrl+Z or ⌘Z undoes a change, and Escape calls off a drag. The song is saved in the browser, and Copy link shares it.

## What's proved, and what's only tested

In short, it's proved that the drummer never plays anything that the rules for reach and time forbid. That the sticking is a good one, and that the top tempo and the amber marks are right, is only tested.

### Proved

These hold for every beat, kit, tempo, swing and drummer.

- **The sticking is playable.** Each hit that's played was written, and belongs to exactly one limb, which can reach it. Feet play only the pedals, and hands only the rest. No limb strikes twice at once. A limb has its full time between any two strokes, over any number of loops, unless they're a double. Then they have the double's time, and the gaps on either side have their full time.
- **A hit is silent only if no limb could add it** to the hits that the limb already has. The drummer reports just those hits as silent.
- **What's sounded follows the sticking.** Each tone is for one hit, on its own step, by its limb and with that side's pitch. No hit sounds twice on a step, the steps go round in order, and while the song is left alone, every hit that has a limb is sounded. The only other tone is the preview of a new hit, which is silent if the hit has no limb. The compiler refuses any other sound.
- **No change during play makes a limb do the impossible.** Its strokes are at least 60 ms apart. Each has its full time from the place of the last, unless it ends a double, which has a double's time and longer gaps on both sides. So no limb is short of its full time twice running. A hit is skipped only if its limb would be short of time, and that limb skips no more once it has made a stroke with its full time. Just the skipped hits are reported as missed.
- **Swing delays only the "e"s and the "a"s,** and nothing in triplets. Each comes after the swing's share of its eighth, in slow motion too, and before the next step. The times that are planned for the beats and the "&"s, and so the loop's length, don't depend on the swing or on any change to it.
- **Keeping in step with the audio's clock can only delay a step.** It never brings one closer to those before it, or plans it for a time that has passed.
- **My own keeps its figures.** It starts with the pace and shown speeds of the drummer that was playing. Choosing another drummer keeps its figures and the grip. Setting a limb's speeds or the pace changes no other figure. A speed is refused just when it's outside 40 to 250 or is a double below its run, and a run that's raised above its double takes the double with it. A limb recovers in a sixteenth at its run speed, and doubles in one at its double speed. No drummer's double takes longer than its recovery.
- **The pedals stay 16 cm apart** on each ready-made kit and once the double pedal is switched on, and a pedal that's moved lands that far from the others. The switch moves only the pedal that's in the way, and a foot that could play it still can. That a free place is found is checked on every call.
- **The right songs are picked for Earlier songs.** Those are any that a link's song or an earlier song replaces, and any that a groove or Clear replaces if a beat of one's own, a kit or a drummer would be lost. No other is picked. A song that's added goes to the top and is there once. Each other goes down one place at most, and stays until it would be 21st. Only the song that's just been opened can stay as a 21st.

The proofs take the code's word for what a limb can reach, where it strikes, and how long a move or a double takes. They cover one run from Play to Stop, and their travel times leave out previews. They begin when the loop is handed a sticking, which they trust the browser to bring back from its worker unchanged. They end where a tone is handed to `Speaker.play`, with its time rounded down to a microsecond. They don't say that the loop keeps going or keeps time, and they don't rule out a panic, since indexes and ranges that aren't proved are checked at run time.

### Only tested

**The drummer's judgment is compared with a slow model** that has its own copy of the rules, on generated songs and dragged kits. Those tests cover:

- reach and the times of moves and doubles, which are also checked against figures worked out by hand;
- which strokes are amber, and which hits no tempo can save;
- the top tempo, and that above it each lost hit has a remark about time;
- the rules below for rolls, stretches and the grip, and that no sticking of a small beat that those rules allow is less work;
- that above the top tempo, a small beat keeps as many hits as it can, then as important ones, and then as many on the beat.

**The page is tested by examples and generated runs.** Those cover the drummer's reasons, what's drawn, that what's heard is what the grid shows, how soon a change is heard, dragging, touch, the keys, meters, Undo, saving, storing Earlier songs, links and second tabs. They also check that old links keep their meaning, and that the order of writing doesn't change the sticking.

**The built page is measured in Chromium.** test/sound.mjs renders two snare strokes offline, and checks their times and that the left hand's is lower. test/timing.mjs changes the song as it plays in real time. It checks that every tone keeps to the beat within half a millisecond, and that a new swing on a dense beat is heard within a second.

No test uses a real speaker, a real phone or drifting clocks, and none hears a tone's pan or brightness, or what Stop cancels. Colors have only been checked by eye.

## Rules that must always hold

- Each sounded hit belongs to exactly one limb, and no limb strikes twice at once.
- A limb gets less than its full time between two strokes only within a double, never less than the double's time, and never twice running. That holds across the loop's seam, and across any change during play.
- A hit that has no limb is marked and silent, even at the moment that it's written.
- The sticking depends only on the song, and not on the order in which it was written.
- The top tempo is the highest at which every hit that it counts is played. The grip never changes it.
- If the hands could play all their hits with nothing amber, they take no stretch, and no other amber in its place. If they can't avoid all amber, they may take more stretches than they have to.
- Sparing a stretch never silences a hit, changes the top tempo or moves the beat during play.
- Crossed never takes more stretches than Open-handed, unless it plays more hits or more important ones for them.
- Each tone is heard, at its time, with its side's pitch.
- Changing the swing, the squares, the kit or the drummer during play never moves the beat.
- Whatever the swing is, and however it changes during play, the beats and the "&"s sound when they would at 50, and the loop takes just as long. At 50, every step is even.
- No move and no switch puts one pedal on another. Their middles stay at least 16 cm apart, counting the second kick pedal while it's on.
- Trying other meters and coming back, with no other change between, gives the beat back exactly.
- A song that has been saved or shared can still be opened, and its drummer and swing come back exactly. One whose code has no swing opens at 50. One whose code names only a skill opens with that skill, open-handed, and its top tempo is no lower than it would be without doubles.
- A song of one's own that's replaced can be brought back whole, after a reload and from any tab, until 20 later ones have pushed it out.

## Other rules

### Tempo, swing and meter

- The tempo is from 40 to 300 quarter notes a minute, and the loop is one or two bars. A new bar copies the first.
- Swing is the share of each eighth that its first sixteenth lasts, as a whole percent from 50 to 75. It starts at 50, and any other entry is refused. In 4/4 triplets the field is disabled and the steps are even, but the song keeps its figure. The playhead and the drummer follow the swing, and the grid's squares don't.
- Every gap is measured as it's swung, and the top tempo is for the song's own swing. So each short gap in a swung run can be a double's, and swing can raise the top tempo as well as lower it. It can also silence a hit that's on the beat, as a swing of 75 does to a hi-hat in "Ghost-note funk".
- A new meter moves each hit to the nearest step, and drops those beyond the bar's end. Meters that are chosen in a row each start from the beat as it was before the first, and each is a step for Undo. Any other change to the song ends that, and so do Undo, Redo, a reload and a change from another tab. The next meter then starts from the beat that shows.

### What a limb can do

- A limb's *full time* between two strokes is a fixed time to recover, and more for each centimeter that it travels. Accents and ghost notes change the sound and the stick's height, but not that time.
- A *double* is two strokes in a row by one limb on one piece, where that limb's gaps just before and just after are both longer. It needs only a sixteenth at the limb's double speed. Hands and feet double at 120 and 95 bpm for Beginner, 180 and 150 for Gigging, and 230 and 190 for Virtuoso.
- Each limb of My own has a run speed and a double speed, in whole bpm of sixteenths from 40 to 250, and recovers in exactly a sixteenth at its run speed. A run that's raised above its double takes the double with it, and any other bad entry is refused. My own travels at the pace of one of the other three. When first chosen in a song, it copies the pace and the shown speeds of the one that was playing, and its figures then stay with the song.
- A foot plays only the pedals on its own side. The double pedal mirrors the kick's, and is used only where it saves a rushed or silent hit, or much hurrying.
- Three things are amber. A move is *rushed* if it takes over 85% of the time that there is, rounded down to a whole percent, and a double is rushed if it takes over 85% at all. Arms are *crossed* if a hand plays over 20 cm beyond where the other played in the last 320 ms. A hit is a *stretch* if only the piece's edge is in reach.

### Which hand plays

The hands' *usual sticking* is the least work that the rules for rolls and the grip allow. Sparing a stretch can then override both.

- **Rolls.** Equal hands take turns in an even roll wherever they can, even if it's swung, and even if that's rushed and doubles wouldn't be. A slow roll that's well to one side may be left to the nearer hand, and a fill may break its turns to keep the arms uncrossed. If the hands have just one piece, on every step or on an even number of evenly spaced ones, equal hands take strict turns or leave it all to one. They share it another way only if some hit would otherwise be silent.
- **The grip.** The drummer plays open-handed by default, with the left hand on the hi-hat. With Crossed, the hand on the kick's side plays the hi-hat, unless that would mean another stretch for either hand, or another rushed or silent hit. That hand on the hi-hat with the other on the snare isn't awkward, and its arm is drawn on top.
  - A quick double within a roll counts as a rush here, so where that hand can't manage a roll on the hi-hat alone, the hands take turns. The page doesn't show such a double in amber, so Crossed can have a rushed hit where Open-handed has none. If swing makes a double of two of that hand's hi-hats, that's a rush only when it's amber.
  - Where Crossed would stretch for a piece and Open-handed's usual sticking doesn't, it plays as that does for less than a beat on either side of that piece's hits.
- **Sparing a stretch.** If the usual sticking has a stretch, the hands play the best of the stickings with nothing amber instead, even if they then don't take turns, or the crossing hand has fewer hi-hats. What the feet play doesn't count, and nor do hits that no tempo can save. The usual sticking stands if it has no stretch, even if it's rushed or crossed. It also stands if the hands can't avoid all amber, or have no time for some hit, even if fewer stretches would do. So with ride sixteenths and a crash on 1.1, nothing is amber at 117 bpm, and at 118 there are six stretches and four rushed hits.

### Silent hits and the top tempo

- No tempo can save a hit that's out of reach, or one of too many at once. A beat that has such hits gets the top tempo of the rest, with the number that aren't counted.
- Of too many hits at once, the drummer keeps the snare, and then the crash, the toms from high to low, the ride and the hi-hat. The kick comes before the hat pedal. When time is short, playing more hits comes before that order, so one snare may go to save two hi-hats. Among equals, a hit off the beat goes first, and toms on different steps are equals.
- Above the top tempo, a hit that was one too many may stand in for another, if there's no time for that one or if it saves a third. So the number of silent hits needn't rise. The remark on the lost hit names the move that's too slow. A stand-in changes the beat, so it doesn't raise the top tempo, and still counts as a hit that no tempo can save.
- Above the top tempo, the sticking may not be the least work. On a long, dense beat it may leave out more hits than it has to, and now and then a different number with each grip.
- The sticking is the same each time round, so a bar with an odd number of hits may top out lower than the same bar written twice.

### Moving the kit

- A dragged piece slides round the stool and the other pieces. Cymbals may overhang, and pedals may go under drums. The arrow keys move a piece by 4 cm, or by 1 cm with Shift. With the double pedal, the kick stops 8 cm from the middle, so a drag can take it across but the arrow keys can't.
- Switching the double pedal on moves the kick if it overlaps its own mirror, or else the hat pedal if that's in the way. It goes to the nearest free place on its own side, and stays in reach if it was. Of places that are as near, it takes the outermost. Switching off moves nothing.
- A song that was saved or shared with overlapping pedals opens as it was written. A pedal that's then moved lands clear of the others.

### Playing, and changes during play

- Play starts from the top. While the loop is stopped, a hit that's clicked in is previewed if it has a limb. A preview needs no travel time, and nor does a limb's first stroke after Play.
- Tones are sent 150 ms ahead and aren't taken back, so a change doesn't affect the steps that start within that time, even if it marks one of their hits silent. A swung step is sent when it would be at 50, so that much further ahead.
- If a change asks a limb to be somewhere too soon, the strokes that it can't get to aren't sounded until the next time round. They're marked for a second as they pass, and have no remark, since the loop itself is playable. The limb sets out from where it struck, even if that piece has been moved since, which adds travel to a double too, and it goes at the new drummer's pace. The strokes on either side of a change can make a double, and then the one that would be a third is skipped.
- A beat is *dense* if it has over 80 hits, or if its sticking takes a long search, as a busy beat's can above its top tempo. Sparing a stretch doesn't make a beat dense. Of the grooves at their own tempos, with a ready-made drummer and kit, only "Written for an octopus" is.
- **On a dense beat, a change is heard up to a second late.** The loop goes on as it was while the new sticking is worked out in the background, and then the grid, the remarks and the top tempo change together. Its tones are sent 300 ms ahead, and a change waits one more step if it would otherwise cost every stroke of a beat or an "&".
- Those times were measured on a four-core computer, where a change takes at most about 0.8 s on a dense beat, and sparing a stretch added up to 30 ms on the hardest ordinary beats that could be found. A much slower device can take longer to catch up, or make the loop wait.
- If something else stalls the page, or the audio is interrupted, the loop waits and then goes on from where it was. If the audio hasn't started within a second of Play, the drummer goes on without it.

### Keys and touch

- Space always plays or stops, except in a field, a menu or the switch. Enter presses a button, or writes a hit in the grid.
- In the Swing field, Ctrl+Z undoes the typing and not the song, and leaving the field then makes that a new change. The Undo button always undoes the song.
- A touch on the tempo slider that's cancelled, or that turns into a scroll, leaves the tempo as it was, and is no step for Undo. On a narrow phone, the Swing field is just below the tempo.

### Grooves and Earlier songs

- A groove replaces the beat and the tempo, sets the swing to 50, and keeps the kit and the drummer, with its figures, pace and grip. Clear keeps the swing.
- When a groove, Clear, a link's song or an earlier song replaces the saved song, that goes to the top of Earlier songs. Redo of such a step lists it too. Ordinary edits and Undo list nothing, and nor does a first visit, where nothing is saved yet. A new meter is an ordinary edit, so after a reload the hits that it moved can't be brought back.
- A groove or Clear doesn't list a song whose beat is empty or an unchanged groove, unless its kit or drummer would be lost too, as they can be while a link's song is showing. A groove at another tempo or swing counts as unchanged.
- The list has the latest 20 songs, each once. Choosing the last of them keeps its entry, so there are 21 until another is listed. An entry doesn't show the swing, so two songs that differ only in that can read alike.

### Saving, links and tabs

- Opening a link doesn't replace the saved song until something is changed. A notice then says so, and names Earlier songs if one's own was listed. Undo goes back to one's own too, until the page is reloaded or another tab makes a change.
- A change in one tab shows in the others, and clears their Undo. A tab that's showing a link's song keeps it, and its Undo goes to the newly saved one. The browser has no lock on its storage, so if two tabs save within a few milliseconds, one change may be lost.
- If the browser has no room to list the saved song, it isn't saved over. The page goes on, says that changes couldn't be saved, and tries again at each one.
- A saved song that can't be read gives way to the demo, and is kept in the browser's storage as "song.unread". A list of earlier songs that can't be read starts afresh, and is kept as "earlier-songs.unread".

## The code

    stet test           # runs the tests, and with --scripts measures the audio and its timing too
    stet prove          # proves the claims

| In site/src | What it has |
|-|-|
| rules/ | Plain types and functions, with most of the claims. Start with song.stet, drummer.stet and sticking.stet |
| rules/planner.stet | Works out the sticking, from the three searches in search.stet and the prices in costs.stet |
| rules/review.stet | Says what's silent or awkward, by amber.stet and doubles.stet |
| rules/transport.stet | Turns a sticking into timed strokes |
| studio.stet | The song that's being edited, and each way of changing it |
| saving.stet | The browser's storage, Earlier songs and links |
| shown.stet | The verdict that's shown and played, and when a view reads its song instead of the studio's |
| player.stet, sound/ | The loop and its playhead, the synthesizer, and Web Audio behind a port |
| views/ | The grid, the stage and the panels, with their styles |

Tests are in the .tests file beside their code, or in one that's named for their subject, such as rules/grip.tests or links.tests. They build songs with rules/helpers.tests, and use the page through views/acting.tests and views/reading.tests. The slow model in rules/model.tests and the `spec` functions repeat the rules on purpose, so don't merge them with the code that they check.

The page uses Stet's look, icons, menus, toasts, tooltips, shortcuts and undo. It leaves out extra/data_table, which is for records that people sort, filter and type into, since the drum grid is a fixed field of switches and My own's speeds are a form. It leaves out extra/gestures, which pans and zooms a whole picture, since here one piece moves. It leaves out widgets/relative_time, since "2 days ago" wouldn't tell one evening's songs apart.
