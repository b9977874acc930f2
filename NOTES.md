# Notes

## Rules that must always hold
1. Every note that's exported starts once and ends once, at the ticks that I wrote. No other note takes its key while it's held.
2. No note is ever further from the pitch that I wrote than the tolerance, for as long as it can be heard: from its start until its tail has faded or been cut.
3. My note is always less than one level from the swell that I wrote, even while it fades, cut or not. So no other note changes a steady volume, and one can only change when a swell takes its steps.
4. My essential voices get the same channels, keys and cuts, and lose the same notes, as if the other voices weren't there. No other note pulls them out of tune: it can only change when a slide takes its one-cent steps. So while no essential note on a channel slides, their bend is just what it would be alone, and while one does, it differs by less than a cent plus a step of the bend.
5. No note is dropped if a channel has room for it beside each of the notes that are there, or if the cuts that are allowed would make that room. No note goes out of tune to share a channel if one is free when it's placed.
6. Every note that was dropped, or detuned by more than a step of the bend, is reported with its bars. A note that slides may be a cent further out before it is. Every tail that was cut is reported, and no other is.
7. With no heading before it, my part plays at the speed that it has alone, or the score is refused, whatever the order of the files.
8. A refused score writes no events, and tells me which file to mend.
9. A silence never stops a note that's held, or any part of a tail that I asked to keep. With no `keep`, that's the whole tail.
10. A silence comes only where a note starts that couldn't share the channel with one of the tails that it cuts, even after notes have been moved. The two are compared at their written lengths.
11. With `--reset`, every channel that played a note ends with bend 0 and volume 127. It only adds lines, so all the other events are the same as without it, in the same order.
12. With any bend range, and with `--keep` or without, time grows no faster than README.md says.

From its silence on, a cut note no longer sounds, for every rule.

The margins in rules 3, 5 and 6, as they're given here and below, may not grow. Nor may README.md's limit of 32 moves for a note.

## Other rules
- The playback system is like MIDI: 128 keys, a 14-bit bend, 128 volume levels, and a key that can be struck again while its last note fades. All sixteen channels play one pitched sound, so there are no instruments and no drum channel.
- "No new cut" means that no tail loses another tick, even to a silence that's already there. So an ordinary note goes out of tune on another channel before it lets such a silence cut it.
- A note that's moved needs room for its whole tail. If that leaves a silence with no reason, the tails that it cut ring on, to their ends or to the next note that can't share with them. The move isn't made if that would stop a held note, or take more from any tail.
- A note that's cut just at its end *stops dead*: it never takes the last step of its slide or swell, so it can share with a tail that it couldn't share with whole. That's counted on whenever it saves a note, or keeps a tail from losing more ticks.
- Of cuts that lose equally, one that doesn't count on another note's stopping dead comes first, even on a higher channel. So does a move that doesn't count on it.
- A new cut can leave a later silence with no reason too, and that's taken out in the same way. Ticks that a tail gets back aren't set against those that others lose.
- A dropped note is tried again, with and without cuts, once the other essential or ordinary notes have been placed.
- A slide's bend is sent again each time that it has moved a cent, or sooner if the tolerance needs it. Those steps aren't reported as sacrifices. Nor is an error of up to a step of the bend, even if sharing caused it. That's 0.02 cents by default, and 1.55 with the widest bend range. Any other detuning is, even in a tail.
- A dropped note is reported for the bars in which it would have been held, and not for its tail.
- Moving notes share only with a margin for rounding, of about one step of the bend, so two slides that are exactly at the tolerance's limit don't.
- If either of two notes swells, they share only while they stay a little less than a level apart, or half that if just one is essential. Otherwise their levels have to be equal.
- A note by itself takes the key nearest its first pitch that reaches its whole slide, and the lower of two that are equally near.
- Of ordinary notes that start together, or essential ones, the one written first is placed first.
- A channel's bend and volume are always sent before its first note, even if they're 0 and 127.
- For `--reset`, a channel waits for a tail even if it's at volume 0, or needn't be kept.
- A voice, a meter or the resolution may be declared again, as each part's file might, but only if it agrees.
- A bar has to be a whole number of ticks. No note may end after tick 4,294,967,295, and no tail may be longer than that. An event in a tail, or a reset after one, may come later than that tick.
- Reading stops at the first mistake. So of two files whose resolutions differ, the later one is named, even if it's the earlier one that has no `resolution` line.
- Control characters in a file's name are shown as escapes in the report.
