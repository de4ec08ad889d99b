# Reviews

## 2027-01-08, at 64d2d4f

Two bugs were found, both seen in the built page in Chromium. Neither loses a song. Unless it says otherwise, a case has one bar of 4/4, the Standard kit and Gigging.

### Bugs

**1. With swing, Crossed takes a needless stretch, and turns an easy beat amber.**

- Input: Crossed, 90 bpm and a swing of 66, with the hi-hat on every sixteenth and the ride on each beat. As a link:

      /?song=90_66~four_four~1~................_x...x...x...x..._xxxxxxxxxxxxxxxx_................_................_................_................_................_................~-54.-84_66.-76_-62.-44_-17.-82_15.-85_-1.-45_58.-30_24.-55_-38.-45~single~crossed~gigging

- Right answer: the right hand on the ride and the left on the hi-hat, with nothing amber. README.md gives the hi-hat to the crossing hand "unless that would mean another stretch for either hand", as the owner has just confirmed, and the left hand reaches only the ride's edge. The page plays it that way with Crossed at 50, and with Open-handed at 66.
- What it did: the right hand took all 16 hi-hats, and the left stretched across it to the ride four times. 12 of the 20 hits were amber, for crossed arms. It's the same at 80 bpm and 66, at 100 and 58, and at 110 and 54. Four hits are enough: at 121 bpm and 60, the hi-hat on 1.1, 1.1e and 1.1&, and the ride on 1.1&.

**2. On a busy beat, changing the swing during play holds up the loop.**

- Input: pick "Written for an octopus", press Play, and after two seconds enter a swing of 66. Or fill two bars completely, play them at 120 bpm, and enter 75.
- Right answer: the beats and the "&"s keep their times. The ticket and README.md both say that this must hold, README.md adding "however it changes during play", and the ticket's case 8 says that the loop doesn't stop. README.md does let the loop wait when the page stalls, but here nothing holds it up except the change itself.
- What it did: in four tries of four, the octopus paused, and every later beat was late, by 12, 49, 61 and 151 ms. At 75, that happened in two tries of four. The full grid fell silent for 654 to 760 ms in three tries of three, where its longest gap should be 188. These are the times given to Web Audio, on an idle machine with four cores. The octopus kept time when it was left alone, and so did the five other grooves that were tried with a change to 75.

### For the owner to decide

- **Should swing be able to silence a hit that's on the beat?** Set "Ghost-note funk" to 75. The hi-hat on 1.4 goes silent, and the swung ghost note just before it is kept. That follows the order in which hits are kept, and README.md's first open question. But if "the beats and the "&"s sound when they would at 50" also means that they still sound, this breaks it. Dropping the "e" or the "a" first would favor the beat.
- **Should Crossed be able to add a rushed hit?** At 124 bpm and 50, write the hi-hat on every eighth and on 1.1e, and the mid tom on 1.1a. Open-handed has nothing amber, and Crossed rushes the tom. README.md allows this by counting a double within a roll as a rush, though the page doesn't show that double as one.
- **Should Ctrl+Z in the Swing field undo the song?** Enter 58 and then 66, and press it without leaving the field. The field shows 58, but the song stays at 66 until the field is left, which then makes a new change. The Undo button does as the ticket says.
- **Should Earlier songs show the swing?** Two songs that differ only in it, cleared in the same minute, have entries that read exactly alike.
- **Is the search good enough on dense beats?** README.md says that it may leave out more than it has to. On 23 of 300 random two-bar beats, with 15% to 54% of the squares filled, a wider search played one or two more hits.

### What else was tried, and held

- In Chromium: the ticket's times in 4/4, in 7/8, in slow motion and through a change in play. Bad and odd Swing entries, Undo, reloads, two tabs, Back after a link, and links that were cut short or escaped. Full storage, a saved song that was cut short, and phones of 320 and 390 px.
- The proved rules, through 507 random changes during play, with 1,071 tones. No limb struck twice within 70 ms, no tone was sent late, no two pedals came within 16 cm, and nothing panicked. Earlier songs stopped at 20.
- The top tempo against the sticking, at the limit and just over it, on 1,500 random two-bar songs with swing, dragged kits and My own.
- The largest input: full and half-full grids with five drummers. No change took over 0.7 s.

No real speaker, phone or other browser was tried.

## 2027-01-08, a second look, at f3a5de3

This one left swing mostly alone, and looked at rolls away from the snare, at touch and the keys, and at tabs that aren't in front. Two more bugs were found, both seen in the built page in Chromium. Neither loses a beat. The code hasn't changed, so bugs 1 and 2 still stand. Unless it says otherwise, a case has one bar of 4/4, a swing of 50, the Standard kit and Gigging, open-handed.

### Bugs

**3. An even roll on the ride or the crash gets a lopsided sticking, and an easy beat turns amber.**

- Input: 90 bpm, with the ride on every sixteenth and nothing else. As a link:

      /?song=90~four_four~1~................_xxxxxxxxxxxxxxxx_................_................_................_................_................_................_................~-54.-84_66.-76_-62.-44_-17.-82_15.-85_-1.-45_58.-30_24.-55_-38.-45~single~gigging

- Right answer: the right hand plays it all, with nothing amber. It needs 110 ms of each 167, and the panel says that one hand goes up to 136 bpm. README.md allows an even roll just two stickings: equal hands take turns, or a slow roll that's well to one side is left to the nearer hand. So RLRL would meet README.md too, though with eight stretches.
- What it did: neither. It played `RRRL RRRL RRRL RRRL`, with four amber hits and "My left hand only just reaches its edge", and every fourth stroke had the left hand's lower tone. Add a snare on 2 and 4 and a kick on 1 and 3, and the right hand takes all 16 and the drummer says "That sits well". So the harder beat is called easy, and the easier one awkward.
- It's so from 86 to 99 bpm: `RRRR RLRR RRRR RRRL` at 86, and `RLRR LRRL RRLR RLRL` at 97. The crash at 90 is `RLLL` four times. The search gives such stickings to Beginner from about 60 to 68 bpm and to Virtuoso from 112 to 128, and on the Stadium kit's hi-hat and toms too.

**4. If a touch on the tempo slider is cancelled, the new tempo shows but isn't saved.**

- Input: on a phone's screen, write a hit, and slide the tempo from 104 to 190 with a finger. Have the system cancel the touch before the finger lifts, as a call or a switch of apps can. Then reload. The cancel was sent through Chromium's touch emulation, and not on a real phone.
- Right answer: the tempo that's showing is the one that's saved, whether that's 190 or 104. README.md says that the song is saved in the browser, and a drum whose drag is cancelled in the same way is saved where it was left.
- What it did: in three tries of three, the page went on showing 190 with no warning, and the reload gave 104.

### For the owner to decide

- **Should a change of meter be able to move the "&"s for good?** Pick "Plain backbeat", focus the Meter menu, and press ↓ twice to get to 3/4. That passes through triplets, so every "&" ends up on an "a", and the hi-hat's `x.x.` becomes `x..x`. Each step follows README.md's rule, and Undo takes both back. But the beat isn't listed under Earlier songs, so after a reload there's no way back.
- **Should one bar have a lower top tempo than the same bar twice?** In 7/8 with Beginner, put the snare on every eighth. One bar tops out at 240, and two bars at "300+", though they're the same beat. The sticking has to be the same each time round, where a drummer would swap hands on the repeat. README.md doesn't say so.
- **Do "equal hands take turns wherever they can" in a fill?** At 104 bpm, write four sixteenths each on the snare and the three toms. The page plays `LLRL RLRL RLRL RRRR`, to keep the arms from crossing at the seam. A test asks for just that, but README.md gives no such exception.
- **Should scrolling a phone be able to change the tempo?** A swipe up the page that began on the slider's track scrolled it, and also set and saved a tempo of 283.

### What else was tried, and held

- Space and Ctrl+Z after a square, a groove, Clear, the slider and "Go to", and Ctrl+Z in the menus and the switch. Escape and Ctrl+Z in the middle of a slider's drag. A tempo that's typed and then left for a square, the slider, Undo, a groove or Play.
- Painting at nine window sizes, where the grid never moved under the pointer. Two fingers on the kit, and a drum dragged off the stage.
- A tab that was frozen, or left and returned to by Back, while another tab changed the song. Both caught up, and saved over nothing. Then 160 random actions in two tabs, with and without play: they agreed after each one, and after a reload.
- The loop kept time for 45 s in a hidden tab, and went on after the audio was suspended. Four grooves kept time through drags, edits and changes of drummer and kit. The octopus slipped during a drag and those changes, as it does in bug 2.
- Through tests that aren't committed: 2,500 ordinary beats had as many silent hits and the same top tempo when started two beats later. None had more silent hits when doubled to two bars, mirrored, slowed, or given a double pedal or a better drummer. On 4,000, Crossed added no stretch and no silent hit.
- Every groove with each ready-made kit, drummer and grip, at every tenth tempo, against its top tempo. The times and reasons in the remarks on 1,500 random songs.
- Sparse two-bar beats with very unequal hands, up to 300 bpm. No change took over 0.3 s.

No real speaker, phone or other browser was tried.
