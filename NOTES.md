# Notes

## Open questions

- What gives when the last of 20 earlier songs is chosen? The song that it replaces is listed, the entry stays, and no song may go before 20 later ones have pushed it out. So the list has 21 until another song is listed. It could drop the chosen entry instead.
- Is a groove at another tempo still unchanged? Here it is, since only its beat is compared, so the next groove or Clear doesn't list it.

## Rules that must always hold

- Each sounded hit belongs to exactly one limb, and no limb strikes twice at once.
- A limb has its travel time between any two strokes, across the loop's seam too. It has it from one stroke to the next across a change during play as well.
- A hit that has no limb is marked and silent, even at the moment that it's written.
- Each tone is heard, at its time, with its side's pitch.
- A song that has been saved or shared can still be opened.
- A song of one's own that's replaced can be brought back whole, after a reload and from any tab, until 20 later ones have pushed it out.
- No move and no switch puts one pedal on another. Their middles stay at least 16 cm apart, counting the second kick pedal while it's on.
- The sticking depends only on the song, and not on the order in which it was written.

## Other rules

- The tempo is from 40 to 300 quarter notes a minute, and the loop is one or two bars.
- The drummer plays open-handed by default, with the left hand on the hi-hat.
- Of too many hits at once, the drummer keeps the snare, and then the crash, the toms from high to low, the ride and the hi-hat. The kick comes before the hat pedal.
- When time is short, playing more hits comes before that order, so one snare may go to save two hi-hats. Among equals, a hit off the beat goes first. Toms on different steps are equals.
- Above the top tempo, a hit that was one too many may stand in for another, if there's no time for that one or if it saves a third. So the number of silent hits needn't rise. The remark on the lost hit names the move that's too slow.
- A beat that no tempo makes playable gets the top tempo of the rest, with the number of hits that aren't counted.
- A stand-in doesn't raise the top tempo, since the beat that's heard has changed. It counts as a hit that no tempo can save.
- A move is rushed if it takes over 85% of the time that there is. Arms are crossed if a hand plays over 20 cm beyond where the other played in the last 320 ms. A hit is a stretch if only the piece's edge is in reach.
- A foot plays only the pedals on its own side. The double pedal mirrors the kick's, and is used only where it saves a rushed or silent hit, or much hurrying.
- Accents and ghost notes change the sound and the stick's height, but not the time that a stroke needs.
- A dragged piece slides round the stool and the other pieces. Cymbals may overhang, and pedals may go under drums. With the double pedal, the kick stops 8 cm from the middle, so a drag can take it across but the arrow keys can't.
- Switching the double pedal on moves the kick if it overlaps its own mirror, or else the hat pedal if that's in the way. It goes to the nearest free place on its own side, and stays in reach if it was. Of places that are as near, it takes the outermost. Switching off moves nothing.
- A song that was saved or shared with overlapping pedals opens as it was written. A pedal that's then moved lands clear of the others.
- If a change during play asks a limb to be somewhere too soon after its last stroke, the strokes that it can't get to aren't sounded until the next time round. They're marked for a second as they pass, and have no remark, since the loop itself is playable. The limb sets out from where it struck, even if that piece has been moved since, and goes at the new drummer's pace.
- Tones are sent 150 ms ahead and aren't taken back, so a change during play doesn't affect the steps that start within that time, even if it marks one of their hits silent.
- If the page stalls or the audio is interrupted, the loop waits and then goes on from where it was. If the audio hasn't started within a second of Play, the drummer goes on without it.
- While the loop is stopped, a hit that's clicked in is previewed if it has a limb. A preview isn't part of the performance, and needs no travel time. Nor does a limb's first stroke after Play.
- Space always plays or stops, except in a field, a menu or the switch. Enter presses a button. Play starts from the top.
- A groove replaces the beat and the tempo, and keeps the kit and the drummer. A new bar copies the first. A new meter moves each hit to the nearest step, and drops those beyond the bar's end.
- When a groove, Clear, a link's song or an earlier song replaces the saved song, that goes to the top of Earlier songs, where each is listed once. Redo of such a step lists it too. Ordinary edits and Undo list nothing, and nor does a first visit, where nothing is saved yet.
- A groove or Clear doesn't list a song whose beat is empty or an unchanged groove, unless its kit or drummer would be lost too, as they can be while a link's song is showing.
- If the browser has no room to list the saved song, it isn't saved over. The page goes on, says that changes couldn't be saved, and tries again at each one.
- Opening a link doesn't replace the saved song until something is changed. A notice then says so, and names Earlier songs if one's own was listed. Undo goes back to one's own too, until the page is reloaded or another tab makes a change.
- A change in one tab shows in the others, and clears their Undo. A tab that's showing a link's song keeps it, and its Undo goes to the newly saved one.
- A saved song that can't be read gives way to the demo, and is kept in the browser's storage as "song.unread". A list of earlier songs that can't be read starts afresh, and is kept as "earlier-songs.unread".
