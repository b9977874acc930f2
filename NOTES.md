# Notes

## Open questions
- Should a tie between cuts always go to the lowest channel? It doesn't where the lower one counts on another note's being cut just at its end, as "Other rules" says. Changing that would change the events of a few scores that lose nothing by it, and you asked that those stay as they are.

## Rules that must always hold
1. Every note that's exported starts once and ends once, at the ticks that I wrote. No other note takes its key while it's held.
2. No note is ever further from the pitch that I wrote than the tolerance, for as long as it can be heard: from its start until its tail has faded or been cut.
3. My note is always less than one level from the swell that I wrote, even while it fades, cut or not. So no other note changes a steady volume, and one can only change when a swell takes its steps.
4. My essential voices get the same channels, keys and cuts, and lose the same notes, as if the other voices weren't there. No other note pulls them out of tune: it can only change when a slide takes its one-cent steps. So while no essential note on a channel slides, their bend is just what it would be alone, and while one does, it differs by less than a cent plus a step of the bend.
5. No note is dropped if a channel has room for it beside each of the notes that are there, and no note goes out of tune to share a channel if one is free when it's placed.
6. Every note that was dropped, or detuned by more than a step of the bend, is reported with its bars. A note that slides may be a cent further out before it is.
7. With no heading before it, my part plays at the speed that it has alone, or the score is refused, whatever the order of the files.
8. A refused score writes no events, and tells me which file to mend.
9. A silence never stops a note that's held, or any part of a tail that I asked to keep. With no `keep`, that's the whole tail.
10. A silence comes only where a note starts that couldn't share the channel with one of the tails that it cuts, even after notes have been moved.
11. Every tail that was cut is reported, and no other is.
12. With `--reset`, every channel that played a note ends with bend 0 and volume 127.
13. `--reset` only adds lines. All the other events are the same as without it, in the same order.
14. A note isn't dropped for lack of room if the cuts that are allowed would make room for it.
15. Speed is never bought with a worse answer: no further note is dropped, detuned or cut to save time.
16. With any bend range, and with `--keep` or without, time grows no faster than README.md says.

From its silence on, a cut note no longer sounds, for every rule.

The owner has accepted the margins in rules 3, 5 and 6, as they're given here and below, and README.md's limit of 32 moves for a note. None of them may grow.

## Other rules
- The playback system is like MIDI: 128 keys, a 14-bit bend, 128 volume levels, and a key that can be struck again while its last note fades. All sixteen channels play one pitched sound, so there are no instruments and no drum channel.
- An essential note keeps the channel that it would have alone, even where that costs an ordinary note. In 32-bar ensembles with rests that never needed more than sixteen channels, that cost about one note in ten thousand. Such a drop is reported like any other.
- An ordinary note has to fit each essential note beside it, even where those meet in the middle. With one channel, an essential C4 and an essential E4+8 set it 4 cents sharp. That would suit an ordinary G4+8, but the note is dropped, since it's 8 cents from the C4.
- No note is saved by playing it beyond the tolerance, by bending an essential note for an ordinary one, or by compromising a volume. It's dropped instead.
- A tail is cut only to save a note that would be dropped, so a note goes out of tune, or moves others, before it cuts anything.
- "No new cut" means that no tail loses another tick, even to a silence that's already there. So an ordinary note goes out of tune on another channel before it lets such a silence cut it. The owner has confirmed that order.
- A note that's moved needs room for its whole tail. If that leaves a silence with no reason, the tails that it cut ring on, to their ends or to the next note that can't share with them. The move isn't made if that would stop a held note, or take more from any tail.
- In rule 10, the note that starts and the tail are compared at their written lengths.
- A note that's cut just at its end never takes the last step of its slide or swell, so it can share with a tail that it couldn't share with whole. That's used whenever it saves a note, or keeps a tail from losing more ticks. But of cuts that lose equally, one that doesn't count on it in another note comes first, even on a higher channel, and so does a move that doesn't.
- A new cut can leave a later silence with no reason too, and that's taken out in the same way. Ticks that a tail gets back aren't set against those that others lose.
- A dropped note is tried again, with and without cuts, once the other essential or ordinary notes have been placed.
- A slide's bend is sent again each time that it has moved a cent, or sooner if the tolerance needs it. Those steps aren't reported as sacrifices. Nor is an error of up to a step of the bend, even if sharing caused it. That's 0.02 cents by default, and 1.55 with the widest bend range. Any other detuning is, even in a tail.
- A dropped note is reported for the bars in which it would have been held, and not for its tail.
- Moving notes share only with a margin for rounding, of about one step of the bend, so two slides that are exactly at the tolerance's limit don't.
- If either of two notes swells, they share only while they stay a little less than a level apart, or half that if just one is essential. Otherwise their levels have to be equal.
- A note by itself takes the key nearest its first pitch that reaches its whole slide, and the lower of two that are equally near.
- Of ordinary notes that start together, or essential ones, the one written first is placed first.
- A channel's bend and volume are always sent before its first note, and only `--reset` puts them back at the end.
- For `--reset`, a note is over when its tail has faded or been cut, and not at its `off`, since rules 2 and 3 hold until then. A channel waits for whichever of its notes is heard longest, even at volume 0 or in a tail that needn't be kept.
- A voice, a meter or the resolution may be declared again, as each part's file might, but only if it agrees.
- A bar has to be a whole number of ticks. No note may end after tick 4,294,967,295, and no tail may be longer than that. An event in a tail, or a reset after one, may come later than that tick.
- Reading stops at the first mistake. So of two files whose resolutions differ, the later one is named, even if it's the earlier one that has no `resolution` line.
- Control characters in a file's name are shown as escapes in the report.
