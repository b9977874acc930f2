# microscore

microscore turns a score with freely tuned notes, slides and swells into events for a synthesizer with sixteen channels. On such a synthesizer, bending the pitch or changing the volume affects every note on a channel, so notes can only share one if they want nearly the same bend and volume. The program chooses a channel, a key and a bend for each note, and tells you in which bars it had to sacrifice tuning, a fading tail or a whole note.

## A first score

You write a score as a *note list*. This one is examples/chord.notes. Its viola is 2 cents above G3, and its flute a quarter tone above E5.

    voice flute essential
    voice viola
    voice cello

    # The voice, the start, the length and the pitch. A quarter note is 480 ticks.
    note cello 0 960 C3
    note viola 0 960 G3+2
    note flute 480 480 E5+50

Build the program, and convert the list. This allows it only two channels, so that it has to compromise:

    stet build
    tmp/main --channels 2 examples/chord.notes > chord.events

The events go to standard output, which here is chord.events. After the first two lines, each gives a tick, a channel and what happens there:

    resolution 480
    bend-range 2
    0 2 bend 41
    0 2 volume 127
    0 2 on 48 80
    0 2 on 55 80
    480 1 bend 2048
    480 1 volume 127
    480 1 on 76 80
    960 2 off 48
    960 2 off 55
    960 1 off 76

The report goes to standard error, so you see it in the terminal:

    bar 1: cello C3 (examples/chord.notes:6) is up to 1.00 cents sharp
    bar 1: viola G3+2 (examples/chord.notes:7) is up to 1.00 cents flat
    Exported 3 of 3 notes.
    Tuning was sacrificed in bar 1.

The flute is essential, so it was served first, and has channel 1. The cello and the viola share channel 2, and meet in the middle. Without `--channels 2`, each has a channel of its own, and the report says that nothing was sacrificed.

## Note lists

A list declares its voices, and then gives their notes. This one has each kind of line:

    resolution 480    # ticks in a quarter note
    meter 3/4
    meter 7/8 bar 5
    voice flute essential
    voice harp tail 960
    note harp 0 960 C3 velocity 60
    note flute 0 960 E5-14 slide 480:E5-14 960:F5+50 swell 0:40 480:127 960:60

| Line | Meaning |
|-|-|
| `resolution TICKS` | Comes before the other lines. If it's left out, it's an earlier heading's, or else 480, as "Several files" says. |
| `meter BEATS/UNIT [bar N]` | From bar N on, or from bar 1. It's 4/4 if it's left out. |
| `voice NAME [essential] [tail TICKS] [keep TICKS]` | Comes before the voice's notes. The tail is how long a note goes on fading after its end, and is an eighth note if it's left out. Its first `keep` ticks have to be heard, and the rest may be cut. That's from 0 to the tail, and `--keep` serves if it's left out. A voice that's declared again gives the same `keep`, or none both times. |
| `note VOICE START LENGTH PITCH [velocity N] [slide OFFSET:PITCH ...] [swell OFFSET:LEVEL ...]` | Times are in ticks, and notes may come in any order. Velocity is 1 to 127, and 80 if it's left out. |

- A list is UTF-8, and its lines end with LF, CR LF or CR. Any other line break within a line is a mistake, even in a comment.
- A line's parts come in the order shown. A `#` at the start of a word begins a comment.
- A pitch is a name with optional cents (`C4`, `F#3+50`, `Bb2-13.69`), a key number (`60.5`) or a frequency (`440Hz`), from C-1 to G9. Middle C is `C4` and key 60.
- An offset counts ticks from the note's start, up to its length. Slides and swells run in straight lines between their points, and keep their last value through the tail. A slide begins at the note's pitch, and a swell at its first level. Levels are 0 to 127, and a note with no swell is at 127.

### Several files

A score has one resolution, and ticks are never rescaled, so files whose resolutions differ are refused. In these rules, blank lines and comments don't count as lines, and `-` is a file like the others.

- A *heading* is a file that begins with a `resolution` line and has no notes. A file that doesn't begin with a `resolution` line takes a heading's, if one comes anywhere before it. So one heading can serve many parts.
- With no heading before it, such a file is at 480, as it is alone, whether it has notes, voices or only meters. If the score's resolution is already something else, that's a mistake. The message gives the file, its first line and both resolutions. Mend it with a `resolution` line at its top, or a heading before it.
- A file with no lines is never refused, and sets nothing.

A part that has a `resolution` line and no notes, as when a player sits out a movement, is a heading too. A later part with no such line then takes its resolution, with no warning, and may play at the wrong speed. A `resolution` line in every part is the safe way.

Parts that were joined into one file before the command sees them, as by `cat flute.notes cello.notes | tmp/main`, can't be told apart. One with no `resolution` line then takes that of the part above it, with no warning, so give them as separate files.

## Events

After the lines `resolution TICKS` and `bend-range SEMITONES`, which the player has to be set to, each line is one of these, in the order to play them. Channels are 1 to 16.

    TICK CHANNEL off KEY
    TICK CHANNEL silence          stops all that sounds there, and leaves the bend and volume
    TICK CHANNEL bend AMOUNT      -8192 to 8191, where 8192 would be the whole bend range
    TICK CHANNEL volume LEVEL     0 to 127
    TICK CHANNEL on KEY VELOCITY

Within a tick, silences come after all the `off`s and before the rest, lowest channel first, so notes that start then are untouched. Then come the bends and volumes, those of `--reset` among them, with the lowest channel first and a channel's bend before its volume.

## Options

    tmp/main [OPTIONS] [FILE...]

Several files are read as one score, and `-` or no file means standard input.

| Option | Default | Meaning |
|-|-|-|
| `-t`, `--tolerance CENTS` | 5 | How far a note may be from its written pitch. It has to be at least one step of the bend. |
| `-b`, `--bend-range SEMITONES` | 2 | How far the synthesizer bends each way. A slide stays on one key, so it can span at most twice this. |
| `-c`, `--channels N` | 16 | Use only the first N channels. |
| `-k`, `--keep TICKS` | the whole tail | How much of each tail has to be heard, for every voice with no `keep` of its own. The rest may be cut to save a note. It's 0 to 4,294,967,295, and a shorter tail is kept whole. |
| `-r`, `--reset` | off | Put each channel back to bend 0 and volume 127 as soon as its last note is over. It takes no value. |

### Rescuing a crowded passage

A note goes on fading after its end, and that *tail* keeps its channel busy. With two channels, examples/trio.notes loses a note:

    $ tmp/main --channels 2 examples/trio.notes > trio.events
    bar 1: cello C3 (examples/trio.notes:8) is up to 1.00 cents sharp
    bar 1: viola G3+2 (examples/trio.notes:9) is up to 1.00 cents flat
    bar 2: viola Bb3-31 (examples/trio.notes:13) was dropped: no channel had room
    Exported 6 of 7 notes.
    Tuning was sacrificed in bar 1.
    Notes were dropped in bar 2.

That viola note was lost to a cello tail that had half faded. Say how much of a tail matters, and the rest is cut where that saves a note:

    $ tmp/main --channels 2 --keep 240 examples/trio.notes > trio.events
    bar 1: cello C3 (examples/trio.notes:8) is up to 1.00 cents sharp
    bar 1: viola G3+2 (examples/trio.notes:9) is up to 1.00 cents flat
    bar 2: cello C3 (examples/trio.notes:8) had its tail cut to 240 of 480 ticks
    Exported 7 of 7 notes.
    Tuning was sacrificed in bar 1.
    Tails were cut in bar 2.

To allow that for the cello alone, write `voice cello tail 480 keep 240` in the list. Try `--keep 0` to see how much cutting can save, and then give a `keep` to the voices whose tails matter. If any tail may be cut whole and no voice is essential, nothing is dropped for lack of room while no more notes are held than there are channels.

An essential voice that's left to ring holds its channels against the other voices, whatever `keep` says, since its tails are never cut for an ordinary note. A shorter tail frees them.

### Leaving the channels for the next piece

The playback system keeps each channel's bend and volume, so a later piece that doesn't set them plays out of tune. `--reset` adds the lines that put them back, and changes nothing else. The trio gains these two:

    2640 3 bend 0
    4080 1 bend 0

Each channel is put back once, when all its tails have faded or been cut, since a bend or a volume acts on a tail too. So the events may go on past the last `off`, and have to be played to their end. A bend that's already 0 or a volume that's already 127 isn't sent, and a channel that played no note gets nothing. A reset isn't a sacrifice, and isn't reported.

### Exit codes

It exits with 0 if it wrote the events and the report, even with sacrifices, 1 for a mistake in a note list, 2 for a wrong option or a file that can't be read, and 3 if the events or the report couldn't all be written. If the events go to a pipe that closes early, as with `| head`, it ends quietly with 141.

## How it chooses

All the essential voices are placed first, and then the others around them. A voice that isn't essential is called *ordinary*. Each note, in order of starts, takes the first of these that it can:

1. A channel whose notes want the same bend and volume, or else a free one.
2. The channel with the nearest bend, if everyone stays within the tolerance. Notes meet in the middle, except that an essential note never gives way to an ordinary one, which has to be within the tolerance of each essential note there.
3. A channel whose notes can move to others. No note is asked to move more than 32 times, which keeps a long drone from slowing the search.
4. A channel where cutting tails makes room, by a silence at the note's start, one that ends its own tail where an already placed note begins, or both. It takes the channel where the fewest further ticks of tail are lost, its own included, and the lowest of equals, unless that one counts on another note's being cut just at its end, as NOTES.md explains. An essential tail is never cut for an ordinary note.

The first three make no new cut. A silence comes only where a note starts that couldn't share the channel with one of the tails that it cuts.

If none of these works, the note is dropped whole. This is a greedy search, so a crowded passage may lose a note that some other arrangement would keep. An essential note keeps the channel that it would have alone, so with essential voices that can happen even where there are never more notes than channels. A higher tolerance, shorter tails, a shorter `keep` or fewer essential voices all make room.

## How far it can be trusted

Some of what the program promises is *proved*: Stet has checked that it holds for every score and every choice of options. The rest is *tested*, which means that it held for the scores that were tried. The proofs begin once the notes have been read, and end just before the events and the report are printed.

### What is proved

These hold for what you hear:
- Every exported note has one start and one end, at its written ticks, and nothing else is played. No other note takes its key while it's held.
- Every exported note stays within the tolerance, and less than one level from its swell, at every tick until its tail has faded or been cut. Its bend and volume are sent before it's struck.
- No silence stops a note that's held, or any part of a tail that has to be kept.
- With `--reset`, every channel that played a note has bend 0 and volume 127 from the tick at which its last tail has faded or been cut.
- `--reset` only adds bends and volumes, on channels that have played and will sound no more. The other events are the same and in the same order, and the same notes are dropped, cut or detuned.

The first three are also checked on every run. The program plays its events back against the score before it writes any, and would stop with no output if one of those were broken. It's proved that this check accepts just the events that keep them.

These hold for what is sacrificed:
- A note is only dropped if no channel has room for it and its whole tail, on any key that reaches its slide.
- Cutting tails is only considered for a note that has no room. Which tails end up cut, and whether each had to be, is only tested.
- If a channel is free for all of a note and its tail when it's placed, no other note is moved for it, and it only joins notes that want the same bend, to within half a step of the bend. A note that's placed later may still detune it.
- The findings that the report is written from have every dropped note. They also have every tail that was cut, with the ticks of it that were heard, and no other tail. Detuning is measured from the bends that are really played, but it's only tested that each detuned note is found.

A channel has *room* for a note if no silence there would stop it, and it could share with each note there, taken one at a time. Steady notes may share right up to the tolerance. NOTES.md gives the margin that slides and swells have to leave. Taking the notes one at a time is stricter than it need be in one case. An essential C4 and an essential E4+8 set their channel 4 cents sharp, which would suit an ordinary G4+8, but that has no room there, since it's 8 cents from the C4.

These hold for essential voices:
- An essential note is never dropped because an ordinary one is in its way, and placing the ordinary notes never moves, cuts or drops an essential one.
- While an essential note sounds, only the essential notes choose its channel's bend. If none of them slides, the bend is just what they'd have there without the ordinary notes. If one does, it differs by less than a step of the slide plus a step of the bend. This is proved for one channel at a time, and tested for whole scores.

Two more things are proved. Choosing the events always finishes and never crashes, given enough memory and stack. And no events are written once a mistake has been found in a note list, though finding the mistake is only tested.

### What is only tested

- Note lists and options are read as this page describes, each note gets the right `keep`, and the events and exit codes are as given above.
- A part with no heading before it keeps its speed or is refused, and the right file is named. Every order of up to four files is tried, out of fourteen kinds.
- `--reset` sends only what's needed, once, and in its place among a tick's bends and volumes.
- The report has the right words and bar numbers, and finds where a note is out of tune.
- Essential voices get the very channels, keys and cuts that they would alone, and a slide moves in steps of one cent.
- Cuts save a note whenever they could, and those that lose least are taken. Each silence has a reason, even after notes have moved. With `--keep 0` and no essential voice, a channel for each held note is enough.
- One crowded score of 96,000 notes may drop and detune no more than it does today. Nothing shows that the program's choice is the best one.
- The program is as fast as the next section says, and the shortcuts that it takes in looking for cuts change no answer.

Many of the tests make up scores, play their events tick by tick on a separate model of the synthesizer, and compare what it sounds with what was written and reported. The scores have up to sixteen channels, changing meters, pitches all over the keyboard and any bend range, and in some the notes leap at their last tick. Another model works out from the written notes whether a dropped one had room, whether a channel was free, and what each cut that's allowed would have lost.

To check all of this yourself, run `stet prove --thorough` and then `stet test --thorough --scripts`.

## Speed

A score of 100,000 notes takes about a second, or two to four if it's crowded and has `--keep 0`. The bend range makes little difference. Memory grows with the number of notes, points and events.

Time grows with the number of notes and points, times the number of notes that sound at once.
- Each point of a slide or a swell counts like a note, though it costs less. A vibrato with a point every 10 ticks, for sixteen players and 100 bars, is 300,000 points and takes about a second.
- Tails count at their written length, even if they're cut. So 100,000 notes with tails of 50 bars take up to half a minute. If every note rings to the end, twice the notes take four times as long, and 4,000 take about three seconds.

Two unusual things multiply that. A tolerance of a semitone or more lets notes share on several keys, and each that the bend reaches is tried, so with a tolerance of an octave a range of 48 can take ten times as long. And where tails may be cut, the dropped notes are all tried again for as long as that saves any, so a passage in which each rescue makes room for just the note before takes a round for each.
