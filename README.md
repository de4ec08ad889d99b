# Drum Grid With Limbs

A step sequencer that's performed by a drawn drummer with two hands and two feet. It works out which limb plays each hit, shows what can't be played and why, and finds the top playable tempo. It synthesizes its own sound. It's written in Stet, whose pages are experimental, and it has only been tried in Chromium.

    stet run --watch    # serves the page, and prints its address
    stet test           # runs the tests, and with --scripts measures the audio and its timing too
    stet prove          # proves the claims

## Using it

- **Write a beat** by clicking or dragging in the grid, or start from one under Grooves. The arrow keys and Enter work too.
- **Set Swing** above 50 to make every "e" and "a" come late.
- **Press Play,** or Space. Each hit has the letter and color of its limb, and the left side sounds a little lower and darker.
- **A red ✕ is silent,** since no limb can get to it. **An amber frame is awkward:** a rushed move, crossed arms or a full stretch. The drummer explains each one, and the button under a remark freezes the stage at that moment. So does the count above any step.
- **Choose a drummer,** open-handed or crossed. With My own, give each limb's run and double speeds, which the panel says how to measure.
- **To fix it,** change the beat, lower the tempo or the swing, drag the kit closer together, add a double pedal or hire a better drummer. The arrow keys move a piece by 4 cm, or by 1 cm with Shift.

The song is saved in the browser, and Copy link shares it. If a groove, Clear or another song replaces yours, it's kept under Earlier songs, which has the latest 20. Ctrl+Z or ⌘Z undoes a change, and Escape calls off a drag.

## Rules that must always hold

- Each sounded hit belongs to exactly one limb, and no limb strikes twice at once.
- A limb gets less than its full time between two strokes only within a double, never less than the double's time, and never twice running. That holds across the loop's seam, and across any change during play.
- The top tempo is the highest at which every hit that it counts is played. The grip never changes it.
- If the hands could play all their hits with nothing amber, they take no stretch, and no other amber in its place. If they can't avoid all amber, they may take more stretches than they have to.
- Sparing a stretch never silences a hit, changes the top tempo or moves the beat during play.
- Crossed never takes more stretches than Open-handed, unless it plays more hits or more important ones for them.
- A hit that has no limb is marked and silent, even at the moment that it's written.
- Each tone is heard, at its time, with its side's pitch.
- Changing the swing, the squares, the kit or the drummer during play never moves the beat.
- Whatever the swing is, and however it changes during play, the beats and the "&"s sound when they would at 50, and the loop takes just as long. At 50, everything is as it was before there was swing.
- A song that has been saved or shared can still be opened, and its drummer and swing come back exactly. One from before there was swing opens at 50. One from before there were doubles opens with its skill, open-handed, and its top tempo is no lower.
- Trying other meters and coming back, with no other change between, gives the beat back exactly.
- A song of one's own that's replaced can be brought back whole, after a reload and from any tab, until 20 later ones have pushed it out.
- No move and no switch puts one pedal on another. Their middles stay at least 16 cm apart, counting the second kick pedal while it's on.
- The sticking depends only on the song, and not on the order in which it was written.

## Other rules

- A limb's full time between two strokes is a fixed time to recover, and more for each centimeter that it travels.
- A double is two strokes in a row by one limb on one piece, where that limb's gaps just before and just after are both longer. It needs only a sixteenth at the limb's double speed. Hands and feet double at 120 and 95 bpm for Beginner, 180 and 150 for Gigging, and 230 and 190 for Virtuoso.
- The hands' usual sticking is the least work that the rules for rolls and the grip allow. If it has a stretch, they play the best of the stickings with nothing amber instead, and that comes before taking turns. What the feet play doesn't count, and nor do hits that no tempo can save, which are those out of reach or too many at once.
- The usual sticking stands if it has no stretch, even if it's rushed or crossed. It also stands if the hands can't avoid all amber, or have no time for some hit, even if fewer stretches would do. So with ride sixteenths and a crash on 1.1, nothing is amber at 117 bpm, and at 118 there are six stretches and four rushed hits.
- Equal hands take turns in an even roll wherever they can, even if that's rushed and doubles wouldn't be, and even if it's swung. A slow roll that's well to one side may be left to the nearer hand, and a fill may break its turns to keep the arms uncrossed.
- When equal hands have just one piece to play, they take strict turns on it or leave it all to one, if it's on every step, or on an even number of evenly spaced ones. They share it another way only if some hit would otherwise be silent.
- The sticking is the same each time round, which can lower the top tempo. So a bar with an odd number of hits may top out lower than the same bar written twice.
- Each limb of My own has a run speed and a double speed, in whole bpm of sixteenths from 40 to 250, and recovers in exactly a sixteenth at its run speed. A run that's raised above its double takes the double with it, and any other bad entry is refused.
- My own travels at the pace of one of the other three. When first chosen in a song, it copies the pace and the shown speeds of the one that was playing, and its figures then stay with the song.
- The tempo is from 40 to 300 quarter notes a minute, and the loop is one or two bars.
- A touch on the tempo slider that's cancelled, or that turns into a scroll, leaves the tempo as it was, and is no step for Undo.
- Swing is the share of each eighth that its first sixteenth lasts, as a whole percent from 50 to 75. It starts at 50, and any other entry is refused. In 4/4 triplets the field is disabled and the steps are even, but the song keeps its figure. The playhead and the drummer follow the swing, and the grid's squares don't. On a narrow phone, the field is just below the tempo.
- Every gap is measured as it's swung, and the top tempo is for the song's own swing. So in a run of swung sixteenths, each short gap can be a double's, and swing can raise the top tempo as well as lower it.
- The drummer plays open-handed by default, with the left hand on the hi-hat.
- With Crossed, the hand on the kick's side plays the hi-hat, unless that would mean another stretch for either hand, or another rushed or silent hit. A quick double within a roll counts as a rush here, so where that hand can't manage a roll on the hi-hat alone, the hands take turns. But if swing makes a double of two of its hi-hats, that's a rush only when it's amber. That hand on the hi-hat with the other on the snare isn't awkward, and its arm is drawn on top.
- Where Crossed would have stretched for a piece and Open-handed's usual sticking doesn't, it plays as that does for less than a beat on either side of that piece's hits. That's Crossed's usual sticking, and a stretch that's left in it is spared like any other, even if the crossing hand then has fewer hi-hats.
- Of too many hits at once, the drummer keeps the snare, and then the crash, the toms from high to low, the ride and the hi-hat. The kick comes before the hat pedal.
- When time is short, playing more hits comes before that order, so one snare may go to save two hi-hats. Among equals, a hit off the beat goes first. Toms on different steps are equals.
- Above the top tempo, a hit that was one too many may stand in for another, if there's no time for that one or if it saves a third. So the number of silent hits needn't rise. The remark on the lost hit names the move that's too slow.
- A beat that no tempo makes playable gets the top tempo of the rest, with the number of hits that aren't counted.
- A stand-in doesn't raise the top tempo, since the beat that's heard has changed. It counts as a hit that no tempo can save.
- A move is rushed if it takes over 85% of the time that there is, rounded down to a whole percent, so it's amber from 86%. A double is rushed if its own time is over 85% at all. Arms are crossed if a hand plays over 20 cm beyond where the other played in the last 320 ms. A hit is a stretch if only the piece's edge is in reach.
- A foot plays only the pedals on its own side. The double pedal mirrors the kick's, and is used only where it saves a rushed or silent hit, or much hurrying.
- Accents and ghost notes change the sound and the stick's height, but not the time that a stroke needs.
- A dragged piece slides round the stool and the other pieces. Cymbals may overhang, and pedals may go under drums. With the double pedal, the kick stops 8 cm from the middle, so a drag can take it across but the arrow keys can't.
- Switching the double pedal on moves the kick if it overlaps its own mirror, or else the hat pedal if that's in the way. It goes to the nearest free place on its own side, and stays in reach if it was. Of places that are as near, it takes the outermost. Switching off moves nothing.
- A song that was saved or shared with overlapping pedals opens as it was written. A pedal that's then moved lands clear of the others.
- If a change during play asks a limb to be somewhere too soon after its last stroke, the strokes that it can't get to aren't sounded until the next time round. They're marked for a second as they pass, and have no remark, since the loop itself is playable. The limb sets out from where it struck, even if that piece has been moved since, which adds travel to a double too, and goes at the new drummer's pace. The strokes on either side of a change can make a double, and then the one that would be a third is skipped.
- Tones are sent 150 ms ahead and aren't taken back, so a change during play doesn't affect the steps that start within that time, even if it marks one of their hits silent. A swung step is sent when it would be at 50, so that much further ahead.
- **On a dense beat, a change during play is heard up to a second late.** The loop goes on as it was while the new sticking is worked out in the background, and the grid, the remarks and the top tempo change together when that's done. Its tones are sent 300 ms ahead, and a change waits one more step if it would otherwise cost every stroke of a beat or an "&". The second was measured on a four-core computer, where one change takes at most about 0.8 s. A much slower device can take longer to catch up.
- A beat is dense if it has over 80 hits, or if its sticking takes a long search, as a busy beat's can above its top tempo. Of the grooves at their own tempos, with a ready-made drummer and kit, only "Written for an octopus" is.
- If something else stalls the page, or the audio is interrupted, the loop waits and then goes on from where it was. If the audio hasn't started within a second of Play, the drummer goes on without it.
- While the loop is stopped, a hit that's clicked in is previewed if it has a limb. A preview isn't part of the performance, and needs no travel time. Nor does a limb's first stroke after Play.
- Space always plays or stops, except in a field, a menu or the switch. Enter presses a button. Play starts from the top.
- A groove replaces the beat and the tempo, sets the swing to 50, and keeps the kit and the drummer, with its figures, pace and grip. Clear keeps the swing. A new bar copies the first. A new meter moves each hit to the nearest step, and drops those beyond the bar's end.
- Meters that are chosen one after another each start from the beat as it was before the first, and each is a step for Undo. Any other change to the song ends that, and so do Undo, Redo, a reload and a change from another tab. The next meter then starts from the beat that shows.
- When a groove, Clear, a link's song or an earlier song replaces the saved song, that goes to the top of Earlier songs, where each is listed once. Redo of such a step lists it too. Ordinary edits and Undo list nothing, and nor does a first visit, where nothing is saved yet.
- A groove or Clear doesn't list a song whose beat is empty or an unchanged groove, unless its kit or drummer would be lost too, as they can be while a link's song is showing. A groove at another tempo or swing counts as unchanged.
- Choosing the last of 20 earlier songs keeps its entry, so the list has 21 until another song is listed.
- If the browser has no room to list the saved song, it isn't saved over. The page goes on, says that changes couldn't be saved, and tries again at each one.
- Opening a link doesn't replace the saved song until something is changed. A notice then says so, and names Earlier songs if one's own was listed. Undo goes back to one's own too, until the page is reloaded or another tab makes a change.
- A change in one tab shows in the others, and clears their Undo. A tab that's showing a link's song keeps it, and its Undo goes to the newly saved one.
- A saved song that can't be read gives way to the demo, and is kept in the browser's storage as "song.unread". A list of earlier songs that can't be read starts afresh, and is kept as "earlier-songs.unread".

## What's proved and tested

**Proved of the sticking,** for every beat, kit, tempo, swing and drummer (sticking.stet, search.stet and review.stet):

- Each hit that's played was written, and belongs to exactly one limb, which can reach it. Feet play only the pedals, and hands only the rest.
- No limb strikes twice at once.
- A limb has its full time between any two of its strokes, across the seam and over any number of loops, unless they're a double. Then they have the double's time, and the gaps on either side have their full time.
- A hit is left silent only if no limb could add it to the hits that the limb already has. That the hits are shared out well is only tested.
- The drummer reports every hit that has no limb as silent, and no other. The reason that's given is only tested.

**Proved of what's sounded,** from Play to Stop, however the beat, kit, tempo, swing or drummer changes meanwhile (transport.stet, performer.stet, audio_clock.stet and app.stet):

- Each tone is for one hit, on its own step, by the limb that the sticking gave it, and has that side's pitch. No hit sounds twice on a step.
- Swing delays only the "e"s and the "a"s, and nothing in triplets. Each comes after the swing's share of its eighth, in slow motion too, and before the next step.
- The times that are planned for the beats and the "&"s, and so the loop's length, don't depend on the swing or on any change to it. This doesn't say that their hits still sound, since swing can leave a limb no time for one.
- Any two strokes of a limb are at least 60 ms apart.
- Before each stroke, a limb has its full time from the place where it last struck, unless the stroke ends a double. Then it has the double's time, and the gaps just before and after are longer. No limb is short of its full time twice running.
- The steps go round in order. While the song is left alone, every hit that has a limb is sounded.
- After a change, a hit is skipped only if sounding it would leave its limb short of time. Once that limb has made a stroke with its full time, it skips no more. The skipped hits, and no others, are reported as missed.
- Keeping in step with the audio's clock may delay a step. It never brings one closer to those before it, or plans it for a time that has passed.
- The only other tone is the preview of a hit that's just been written, which is silent if the hit has no limb. The compiler refuses any other call of `Speaker.play`, and any audio outside speaker.stet.

**Proved of My own** (drummer.stet):

- My own starts with the pace and shown speeds of the drummer that was playing. Choosing another drummer keeps My own's figures, and the grip. Setting a limb's speeds or the pace changes no other figure.
- A speed is refused if it's outside 40 to 250, or is a double below its run, and is accepted otherwise. A run that's raised above its double takes the double with it.
- A limb recovers in a sixteenth at its run speed, and doubles in one at its double speed, to the nanosecond. No drummer's double takes longer than its recovery.

**Proved of the pedals** (placing.stet and layouts.stet):

- A pedal that's moved lands with its middle at least 16 cm from the others, counting the second kick pedal while it's on. All three are that far apart once the double pedal is switched on, and on each ready-made kit.
- The switch moves only the one pedal that's in the way, and a foot that could play it still can. That a free place is found is checked on every call.

**Proved of the list of earlier songs** (earlier.stet):

- A song that a link's song or an earlier song replaces is picked for the list. So is one that a groove or Clear replaces, if it has a beat of one's own, or its kit or drummer would be lost. No other is picked. Storing the list is only tested.
- A song that's added goes to the top, and is there once. Each other goes down by one place at most, and stays until it would be 21st.
- The list has 20 songs at most, but for one case: the song that's just been opened keeps its entry, even as a 21st.

**Where the proofs stop:**

- They don't say that the loop keeps going, or keeps time. It waits if the page is busy for longer than its tones were sent ahead. That a change during play doesn't make it wait is only tested.
- They take the code's word for what a limb can reach, where it strikes, and how long a move or a double takes.
- They end where a tone is handed to `Speaker.play`, with its time rounded down to a microsecond. Reading the clocks, waiting for the audio and calling Web Audio are only tested.
- Travel time doesn't cover previews, or the gap from a Stop to the next Play.
- They don't cover which limb is preferred, what's amber, the top tempo or what's drawn, or that the sticking that's heard is the one in the grid. They trust the browser to bring a sticking back from the worker unchanged.
- For them, a change begins when the loop is handed the new sticking. How soon that happens is only tested.
- They don't rule out a panic. Indexes and ranges that the compiler can't prove are **checked at run time.**

**Only tested,** against a slow model with its own copy of the rules (rules/model.tests), on generated songs, straight and swung, and dragged kits:

- Reach, full times and doubles' times, which are also checked against figures worked out by hand.
- Which hits are set aside because no tempo can save them.
- The top tempo is the highest at which all the other hits are played. The grip doesn't change it. Above it, each of those that's silent has a remark about time.
- Up to the top tempo, no sticking of a small beat is less work than the search's, counting travel, hurry, crossed arms and stretches. With Crossed, none has less strain, or as little with more hi-hats in the crossing hand, unless it takes a stretch that Open-handed doesn't. A roll is compared only with the stickings that its rules allow, and a beat that's spared a stretch only with those that have nothing amber.
- If the hands could play a beat with nothing amber, they play it all with no stretch. Only a sticking with a stretch is changed for that, and only to the least work with nothing amber.
- A roll on one piece follows those rules, and Crossed takes no more stretches than Open-handed.
- Above the top tempo, the search plays as many of a small beat's hits as trying every sticking does, then as important ones, and then as many on the beat. There it may not find the least work, and on a long, dense beat it may leave out more than it has to, and so now and then a different number with each grip.
- Which strokes are rushed, crossed or a stretch.

**Only tested,** mostly on the page:

- Each written hit is either marked and silent, or sounded in time by the side that the grid shows. One that's missed after a change is marked too.
- The order in which hits were written doesn't change the sticking.
- Equal hands take turns in a roll, swung or not, and a remark tells a double from a third stroke in a row.
- The swing, and the drummer's figures, pace and grip, come back exactly from a reload, a link, another tab and Earlier songs. Older codes open at 50.
- The Swing field refuses bad entries and fits a phone. The playhead, the sticks and the ripples keep with a swung sound, and a beat with no "e" or "a" has the same sticking at any swing.
- Sparing a stretch doesn't make a beat dense.
- A preview isn't heard while the loop plays.
- Meters that are chosen in a row start from one beat, until another change ends that.
- After a touch that's cancelled or scrolls, what shows is what's saved. Touches were emulated, and no real phone was tried.
- A change is heard from 150 ms on, or 300 on a dense beat, and the page catches up with whatever is done while the worker is busy. A new swing on a full grid or the octopus leaves no gap over an eighth, whichever step it lands on.
- Awkward passages are amber, and the drawn limbs land where the sticking says, without jumping. The crossing arm is on top. Colors have only been checked by eye.
- The page tells an edit from a replacement, lists the song before saving over it, and brings it back whole after a reload and in another tab. The browser has no lock on its storage, so if two tabs save within a few milliseconds, one change may be lost.
- A piece goes where it's dragged if there's room, and the switch always finds a pedal a place close by.
- Dragging, the keys, Undo, saving, links and second tabs, and that codes which have been shared keep their meaning.

**Only tested, in the audio** that the built page renders in Chromium (test/sound.mjs): two snare strokes are both heard, at their times, straight and swung, and the left hand's is lower. That's rendered offline on a steady clock, so no test hears a real device, drifting clocks, a tone's pan or brightness, or what Stop cancels.

**Only tested, in real time** in Chromium (test/timing.mjs): through changes of swing, squares, kit and drummer, on beats from sparse to full and on one that's spared a stretch, every tone keeps to the beat within half a millisecond. A new swing on a full grid or the octopus is heard within a second. That depends on the machine, since an ordinary beat is still worked out, and any beat drawn, between two tones. A device that's several times slower could still make the loop wait. Sparing a stretch takes a second search, which added 15 to 30 ms to a change on the hardest ordinary beats that could be found. That was measured by hand.

The speeds and distances are plausible guesses, and weren't measured on a real drummer.

## The code

| In site/src | |
|-|-|
| rules/ | Plain types and functions. Start with song.stet, drummer.stet, sticking.stet and search.stet |
| sound/ | The synthesizer, each limb's tone, the performer that sends the tones, the audio's clock, and Web Audio behind a port |
| studio.stet, player.stet | The song with its history, its verdict and the earlier songs, and the playhead |
| views/ | The grid, the stage and the panels, with their styles and page tests |

It uses Stet's look, icons, menus, toasts, tooltips, shortcuts and undo. It leaves out extra/data_table and its grid, which are for records that people sort, filter and type into, where the drum grid is a fixed field of switches to paint on, and My own's speeds are eight fields of a form. It leaves out extra/gestures, which pans and zooms a whole picture, where here one piece moves. It leaves out widgets/relative_time, since "2 days ago" wouldn't tell one evening's songs apart.
