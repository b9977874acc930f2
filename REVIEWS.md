# Reviews

## 2027-01-09, at a247225

One bug, of speed. I found no wrong event, wrong report or panic.

### What I tried
- About 150,000 generated scores of up to 40 notes on one to four channels, with slides, swells, essential voices, cuts and changing meters, against a checker written for this review. It checked pitch and volume at each tick, the report's bars and amounts, each silence's reason, essential voices against the same voices alone, the promise for `--keep 0`, and each line of `--reset` and its place. It also looked for cuts that would have saved a dropped note. The two that it found were its own mistake, since they cut an essential tail where an ordinary note starts.
- About 130,000 more, to see whether `--keep 0` cuts or drops anything in a score that drops no note without it. It never did.
- The given cases, odd pitches, characters and options, the same file twice, a folder, UTF-16, a name that isn't UTF-8, closed input and output, and the program piped into itself.
- The time taken with long tails, with and without `--keep`, essential voices and wide bends, up to 100,016 notes.

### Bug: with `--keep`, a part that's left to ring makes a short piece take minutes
A harp plays short notes with tails of 50 bars, under fifteen players who each have their own swell. No voice is essential. This is 100 bars, and 7,600 notes:

    awk -v bars=100 -v tail=96000 'BEGIN {
      print "voice harp tail", tail
      for (v = 0; v < 15; v++) print "voice v" v
      for (i = 0; i < 16 * bars; i++) print "note harp", 120 * i + 60, 60, 36 + i * 7 % 48
      for (i = 0; i < 4 * bars; i++) for (v = 0; v < 15; v++)
        print "note v" v, 480 * i, 480, 48 + v, "swell 0:" 40 + v, "480:" 100 + v
    }' > ringing.notes
    tmp/main --keep 0 --bend-range 48 ringing.notes > ringing.events

**The right answer** is seconds. README.md gives about twenty for 100,000 crowded notes with these options, and half a minute for 100,000 with tails of 50 bars. It says that time grows with the number of notes times the number that sound at once, so doubling the tail should at most double it.

**What it did:** it took two and a half minutes, and doubling the tail nearly quadruples the time. Every note was exported in the end, and with the default bend range the 100 bars had no harp tail cut.

| `bars` | `tail` | Notes | Bend range | Without `--keep` | With `--keep 0` |
|-|-|-|-|-|-|
| 100 | 96,000 | 7,600 | 48 | 2.6 s | 148 s |
| 1,316 | 96,000 | 100,016 | 2 | 13 s | 174 s |
| 200 | 7,680 | 15,200 | 2 | 0.4 s | 1 s |
| 200 | 48,000 | 15,200 | 2 | 1 s | 6 s |
| 200 | 96,000 | 15,200 | 2 | 1.6 s | 22 s |
| 200 | 192,000 | 15,200 | 2 | 2.5 s | 74 s |
| 200 | 1,000,000 | 15,200 | 2 | 3.5 s | 137 s |

It also happens where the ringing part's own tails are cut. Here a piano rings until an essential chord takes every channel. With `--keep 0`, 1,000 piano notes took 1 s, 2,000 took 10 s and 4,000 took 85 s:

    awk -v notes=4000 'BEGIN {
      print "voice piano tail 1000000\nvoice choir essential"
      for (i = 0; i < notes; i++) print "note piano", 120 * i, 120, 36 + i * 7 % 48
      for (c = 0; c < 16; c++) print "note choir", 120 * notes, 1920, 48 + c, "swell 0:" 60 + c
    }' > piano.notes

### For the owner to decide
These follow README.md and NOTES.md, so they aren't counted as bugs, but each could hurt a student.

1. **A part with no notes counts as a heading.** The flute sits out a movement, so its file is just `resolution 96` and `voice flute`. A cello file after it, written at the default of 480, then plays five times too slowly, with "Nothing was sacrificed." If the flute had one note, the score would be refused.
2. **Parts joined by `cat` go wrong in the same way,** even when the flute has notes, and again with no warning.
3. **A reset waits for a whole tail, even one that needn't be kept.** `voice h tail 4294967295 keep 0` is a natural way to say "let it ring". With `note h 0 480 C4+50`, `--reset` sends `bend 0` at tick 4,294,967,775, which is 52 days in at 120 beats a minute. Whoever stops the player before then leaves the channel bent, and the report doesn't mention it.
4. **One essential voice with long tails can hold the channels, whatever `--keep` says,** since its tails aren't cut for ordinary notes. Of 2,000 notes in four freely tuned voices that all ring on, one of them essential, 674 were dropped, and still 657 with `--keep 0`. No more than four were ever held. The report says only "no channel had room".

## 2027-01-09, at bbe6679

Two more bugs: one of speed, and a rare one that drops a note. I found no wrong pitch, volume or report, and no panic. The code hasn't changed since the review above, so its bug is still open.

### What I tried
- Notes with many points in their slides, at bend ranges of 2, 12 and 48.
- 40,000 short patterns on one to four channels, each repeated 300 or 1,500 times, to find one whose time grows faster than its length. None did.
- 4,000 generated scores of 40 to 250 notes on up to sixteen channels, with tolerances up to 120 cents, bend ranges up to 127, and pitches at both ends of the keyboard. A checker written for this review replayed each one, and checked the report and each silence's reason. Each score was also moved to the last tick allowed, and played with its essential voices alone.
- 100,000 such scores at bend ranges of 1 and 2, searching each dropped note for cuts that would have saved it. Three scores had one, which is bug 2. I didn't check that the cuts that were made lose the least.
- A list cut short at each byte, links, a named pipe, `-` twice, pipes that don't block, and more spellings of pitches and options.

### Bug 1: with a wide bend range, written-out vibrato makes a short piece take minutes
Sixteen players play half notes for 100 bars, each with their own vibrato of 20 cents, written with a point every 10 ticks. That's 3,200 notes, with the default tails, no `keep` and no essential voice:

    awk -v bars=100 -v gap=10 'BEGIN {
      for (v = 0; v < 16; v++) print "voice v" v
      for (i = 0; i < 2 * bars; i++) for (v = 0; v < 16; v++) {
        key = 40 + 2 * v + i % 5
        printf "note v%d %d 960 %d slide", v, 960 * i, key
        for (t = gap; t <= 960; t += gap)
          printf " %d:%.2f", t, key + 0.2 * sin(t * (0.03 + v / 1000))
        print ""
      }
    }' > vibrato.notes
    tmp/main --bend-range 48 vibrato.notes > vibrato.events

**The right answer** is seconds. README.md gives five for 100,000 notes at this bend range, or about twenty with `--keep 0`, and doesn't say that a slide's points count. The bend range is the synthesizer's setting, and 48 is a usual one.

**What it did:** it took two minutes, or three with `--keep 0`, which is README.md's advice for such a passage. That's over 20 times as long as at the default range, and it exported no more notes. These runs were made one at a time:

| `gap` | Options | Notes exported | Bend range 2 | Bend range 48 |
|-|-|-|-|-|
| 10 | | 1,600 | 4 s | 121 s |
| 10 | `--keep 0` | 3,200 | 7 s | 188 s |
| 40 | | 1,600 | 1 s | 25 s |

Twice the bars took twice the time. The first score in test/drones.sh, of 2,016 notes, shows it too: 2.6 s as it's tested, and 75 s with `--bend-range 48`.

### Bug 2: a note is dropped though one silence would save it
Run this with `--channels 1`:

    voice harp tail 960 keep 0
    voice flute essential
    note harp 0 120 G4
    note harp 0 120 C4 slide 120:C4+10
    note harp 120 120 D4
    note harp 240 120 F4 slide 120:F4+10
    note flute 360 480 C5+50

**The right answer** exports all five notes, with a silence at tick 120 as well as the one at 360. The C4 can share with the G4 while they're held. Both end at 120, their tails may be cut whole, and the D4 that starts there can't share with the C4's tail. That's step 4 of README.md's "How it chooses", and NOTES.md says that a dropped note is tried again with cuts once the others have been placed. The ticket for cuts said, "If they make room on any channel, it's played."

**What it did:** "harp C4 … was dropped: no channel had room", and "Exported 4 of 5 notes." Take the slide off the F4, which starts after the C4 is over, or make it `F4+11`, and the program saves the C4 with just that silence. The note is lost on sixteen channels too, when other notes hold fifteen of them.

It's rare. In the three generated scores, a slide or a swell stopped fitting its neighbor just at its note's last tick, as here.
