# Reviews

## 2027-01-08, at 64d2d4f

Two bugs were found, both seen in the built page in Chromium. Neither loses a song. Unless it says otherwise, a case has one bar of 4/4, the Standard kit and Gigging.

### Bugs

**1. With swing, Crossed takes a needless stretch, and turns an easy beat amber.**

- Input: Crossed, 90 bpm and a swing of 66, with the hi-hat on every sixteenth and the ride on each beat. As a link:

      /?song=90_66~four_four~1~................_x...x...x...x..._xxxxxxxxxxxxxxxx_................_................_................_................_................_................~-54.-84_66.-76_-62.-44_-17.-82_15.-85_-1.-45_58.-30_24.-55_-38.-45~single~crossed~gigging

- Right answer: the right hand on the ride and the left on the hi-hat, with nothing amber. README.md gives the hi-hat to the crossing hand "unless that would mean another stretch for either hand", as the owner has just confirmed, and the left hand reaches only the ride's edge. The page plays it that way with Crossed at 50, and with Open-handed at 66.
- What it did: the right hand took all 16 hi-hats, and the left stretched across it to the ride four times. 12 of the 20 hits were amber, for crossed arms. It's the same at 80 bpm and 66, at 100 and 58, and at 110 and 54. Four hits are enough: at 121 bpm and 60, the hi-hat on 1.1, 1.1e and 1.1&, and the ride on 1.1&.

**2. On a busy beat, changing the swing during play holds up the loop.**

- Input: pick "Written for an octopus", press Play, and after two seconds enter a swing of 66. Or fill two bars completely, play them at 120 bpm, and enter 75.
- Right answer: the beats and the "&"s keep their times. The ticket and README.md both say that this must hold, README.md adding "however it changes during play", and the ticket's case 8 says that the loop doesn't stop. README.md does let the loop wait when the page stalls, but here nothing holds it up except the change itself.
- What it did: in four tries of four, the octopus paused, and every later beat was late, by 12, 49, 61 and 151 ms. At 75, that happened in two tries of four. The full grid fell silent for 654 to 760 ms in three tries of three, where its longest gap should be 188. These are the times given to Web Audio, on an idle machine with four cores. The octopus kept time when it was left alone, and so did the five other grooves that were tried with a change to 75.

### For the owner to decide

- **Should swing be able to silence a hit that's on the beat?** Set "Ghost-note funk" to 75. The hi-hat on 1.4 goes silent, and the swung ghost note just before it is kept. That follows the order in which hits are kept, and README.md's first open question. But if "the beats and the "&"s sound when they would at 50" also means that they still sound, this breaks it. Dropping the "e" or the "a" first would favor the beat.
- **Should Crossed be able to add a rushed hit?** At 124 bpm and 50, write the hi-hat on every eighth and on 1.1e, and the mid tom on 1.1a. Open-handed has nothing amber, and Crossed rushes the tom. README.md allows this by counting a double within a roll as a rush, though the page doesn't show that double as one.
- **Should Ctrl+Z in the Swing field undo the song?** Enter 58 and then 66, and press it without leaving the field. The field shows 58, but the song stays at 66 until the field is left, which then makes a new change. The Undo button does as the ticket says.
- **Should Earlier songs show the swing?** Two songs that differ only in it, cleared in the same minute, have entries that read exactly alike.
- **Is the search good enough on dense beats?** README.md says that it may leave out more than it has to. On 23 of 300 random two-bar beats, with 15% to 54% of the squares filled, a wider search played one or two more hits.

### What else was tried, and held

- In Chromium: the ticket's times in 4/4, in 7/8, in slow motion and through a change in play. Bad and odd Swing entries, Undo, reloads, two tabs, Back after a link, and links that were cut short or escaped. Full storage, a saved song that was cut short, and phones of 320 and 390 px.
- The proved rules, through 507 random changes during play, with 1,071 tones. No limb struck twice within 70 ms, no tone was sent late, no two pedals came within 16 cm, and nothing panicked. Earlier songs stopped at 20.
- The top tempo against the sticking, at the limit and just over it, on 1,500 random two-bar songs with swing, dragged kits and My own.
- The largest input: full and half-full grids with five drummers. No change took over 0.7 s.

No real speaker, phone or other browser was tried.
